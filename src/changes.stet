// Finds the plays that the old and the new rules credit differently, and says why.
//
// It compares whole possessions, because the formula's terms often cancel within one. A miss, an
// offensive rebound and a basket each differ from the count, but together they agree with it.
import ./court { Lineup }
import ./credit { Count, Credit, Tally }
import ./games { Game, Play }
import ./possessions { Passage }

pub table Reason    | text: Str {
  lineup_at_foul    | "Free throws go to the lineup at the foul, not to the one that came on."
  in_stretch        | "Play without five known players per side is left out."
  missing_foul      | "A free throw has no foul in the log, so it's unassigned."
  free_throw_weight | "The formula took each free throw for 0.44 of a possession."
  technical         | "A technical free throw uses no possession."
  unseen_rebound    | "The team kept the ball after a miss, but no player has the rebound."
  stray_rebound     | "The formula subtracted a rebound of a dead ball."
  no_attempt        | "The possession ended with no shot or turnover for the formula to count."
  shared_possession | "The lineup changed during the possession, which counts for the last."
}

// `shifts` has the new credit minus the old, for each lineup where they differ.
pub data Change {
  game: Text,
  team: Text,
  plays: List<Play>,
  reasons: List<Reason>,
  shifts: Map<Lineup?, Tally>,
}

pub fn find(game: Game, count: Count, estimated: [Credit]) -> List<Change> {
  count.passages.filter_map(passage => {
    shifts = shifts_in(passage, count.credits, estimated)
    if shifts.is_empty() { return none }

    Change {
      game: game.name,
      team: game.team(game.plays[passage.positions[0]].side).name,
      plays: with_context(passage, game.plays),
      reasons: reasons_for(passage, game.plays, count.credits, estimated),
      shifts,
    }
  })
}

fn shifts_in(passage: Passage, counted: [Credit], estimated: [Credit]) -> Map<Lineup?, Tally> {
  var shifts = Map<Lineup?, Tally>()
  for at in passage.positions {
    edit gain = shifts.get_or_insert(counted[at].lineup, Tally {})
    gain = gain.plus(counted[at].tally)
    edit loss = shifts.get_or_insert(estimated[at].lineup, Tally {})
    loss = loss.minus(estimated[at].tally)
  }

  shifts.retain((_, shift) => shift != Tally {})
  shifts
}

// Returns a passage's plays, with the fouls behind them and the team's changes of players
// meanwhile.
fn with_context(passage: Passage, plays: [Play]) -> List<Play> {
  moments = passage.positions.filter_map(at => credit.earned_at(plays, at))
  shown = Set.of(passage.positions + moments)
  ordered = shown.keys().sorted()
  side = plays[passage.positions[0]].side

  var context = List<Play>()
  for at in ordered[0]..=ordered[ordered.size - 1] {
    play = plays[at]
    if shown.has(at) or (play.side == side and play.changes_players()) { context.push(play) }
  }

  context
}

fn reasons_for(
  passage: Passage,
  plays: [Play],
  counted: [Credit],
  estimated: [Credit],
) -> List<Reason> {
  var reasons = Set<Reason>()
  for step, at in passage.positions {
    next = passage.positions.get(step + 1)
    if credit.earned_at(plays, at) is none {
      reasons.add(:missing_foul)
    } else if counted[at].lineup != estimated[at].lineup {
      reasons.add(if counted[at].lineup is none { :in_stretch } else { :lineup_at_foul })
    }

    match plays[at].action {
      :free_throw(throw) =>
        reasons.add(if throw.foul is :technical { :technical } else { :free_throw_weight })
      :shot(shot) if not shot.is_made and next is some(after) => {
        // The formula counts a miss, and relies on the same lineup's rebound to take it back.
        if estimated[after].tally.possessions >= 0 {
          reasons.add(:unseen_rebound)
        } else if estimated[after].lineup != estimated[at].lineup {
          reasons.add(:shared_possession)
        }
      }
      :rebound => {
        if step == 0 and estimated[at].tally.possessions < 0 { reasons.add(:stray_rebound) }
        if passage.is_possession and next is none { reasons.add(:no_attempt) }
      }
      else => {}
    }
  }

  Reason.all.filter(reason => reasons.has(reason))
}
