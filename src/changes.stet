// Finds the plays that the old and the new rules credit differently, and says why.
//
// It compares whole possessions, because the formula's terms often cancel within one. A miss, an
// offensive rebound and a basket each differ from the count, but together they agree with it.
part proofs/changes

import ./court { Lineup }
import ./credit { Count, Credit, Measure, Tally }
import ./games { Game, Play, Side }
import ./possessions { Passage }

pub table Reason     | text: Str {
  lineup_at_foul     | "Free throws go to the lineup at the foul, not to the one that came on."
  in_stretch         | "Play without five known players per side is left out."
  missing_foul       | "A free throw has no foul in the log, so it's unassigned."
  free_throw_weight  | "The formula took each free throw for 0.44 of a possession."
  technical          | "A technical free throw uses no possession."
  unseen_rebound     | "The team kept the ball after a miss, but no player has the rebound."
  overlooked_rebound | "The formula didn't subtract a player's offensive rebound."
  stray_rebound      | "The formula subtracted a rebound of a dead ball."
  no_attempt         | "The possession ended with no shot or turnover for the formula to count."
  shared_possession  | "The lineup changed during the possession, which counts for the last."
}

// `shifts` has the new credit minus the old, for each lineup where they differ.
pub data Change {
  game: Text,
  team: Text,
  plays: List<Play>,
  reasons: List<Reason>,
  shifts: Map<Lineup?, Tally>,
}

// For each lineup, the shifts that are listed under its team add up to its new credit minus its
// old.
pub spec fn explain_all(
  listed: [Change],
  game: Game,
  counted: [Credit],
  estimated: [Credit],
) -> Bool {
  opaque
  every side: Side {
    every lineup: Lineup? {
      every measure: Measure {
        listed.sum(change => change.shift_for(game.team(side).name, lineup, measure))
          == credit.total(counted, side, lineup, measure)
            - credit.total(estimated, side, lineup, measure)
      }
    }
  }
}

pub spec fn Change.shift_for(self, team: Text, lineup: Lineup?, measure: Measure) -> Int {
  if @team == team { shift_of(@shifts, lineup, measure) } else { 0 }
}

spec fn shift_of(shifts: Map<Lineup?, Tally>, lineup: Lineup?, measure: Measure) -> Int {
  if shifts.get(lineup) is some(tally) { tally.amount(measure) } else { 0 }
}

spec fn are_for_plays(credits: [Credit], plays: [Play]) -> Bool {
  credits.size == plays.size and every at, given in credits { given.side == plays[at].side }
}

pub fn find(game: Game, count: Count, estimated: [Credit]) -> List<Change> {
  proved require possessions.is_partition(count.passages, game.plays.size)
  proved require every passage in count.passages {
    possessions.has_fitting_plays(game.plays, passage)
  }

  proved require are_for_plays(count.credits, game.plays) and are_for_plays(estimated, game.plays)
  claim if game.first.name != game.second.name {
    explain_all(result, game, count.credits, estimated)
  }

  var found = List<Change>()
  for index, passage in count.passages {
    invariant if game.first.name != game.second.name {
      explain_passages(found, game, count.passages[..index], count.credits, estimated)
    }

    shifts = shifts_in(passage, count.credits, estimated)
    if shifts.is_empty() { continue }

    found.push(Change {
      game: game.name,
      team: game.team(game.plays[passage.positions[0]].side).name,
      plays: with_context(passage, game.plays, count.earned_at),
      reasons: reasons_for(passage, game.plays, count, estimated),
      shifts,
    })
  }

  proof passages_explain_all(found, game, count.passages, count.credits, estimated)
  found
}

fn shifts_in(passage: Passage, counted: [Credit], estimated: [Credit]) -> Map<Lineup?, Tally> {
  claim are_shifts(result, passage.positions, counted, estimated)

  var shifts = Map<Lineup?, Tally>()
  for step, at in passage.positions {
    invariant are_shifts(shifts, passage.positions[..step], counted, estimated)

    edit gain = shifts.get_or_insert(counted[at].lineup, Tally {})
    gain = gain.plus(counted[at].tally)
    edit loss = shifts.get_or_insert(estimated[at].lineup, Tally {})
    loss = loss.minus(estimated[at].tally)
  }

  shifts.retain((_, shift) => shift != Tally {})
  shifts
}

// Returns a passage's plays, with the fouls behind them and the team's changes of players
// meanwhile.
fn with_context(passage: Passage, plays: [Play], earned_at: [Size?]) -> List<Play> {
  moments = passage.positions.filter_map(at => earned_at[at])
  shown = Set.of(passage.positions + moments)
  ordered = shown.keys().sorted()
  side = plays[passage.positions[0]].side

  var context = List<Play>()
  for at in ordered[0]..=ordered[ordered.size - 1] {
    play = plays[at]
    if shown.has(at) or (play.side == side and play.changes_players()) { context.push(play) }
  }

  context
}

fn reasons_for(passage: Passage, plays: [Play], count: Count, estimated: [Credit]) -> List<Reason> {
  var reasons = Set<Reason>()
  for step, at in passage.positions {
    next = passage.positions.get(step + 1)
    counted = count.credits[at]
    if count.earned_at[at] is none {
      reasons.add(:missing_foul)
    } else if counted.tally != Tally {} and counted.lineup != estimated[at].lineup {
      reasons.add(if counted.lineup is none { :in_stretch } else { :lineup_at_foul })
    }

    match plays[at].action {
      :free_throw(throw) =>
        reasons.add(if throw.foul is :technical { :technical } else { :free_throw_weight })
      :shot(shot) if not shot.is_made and next is some(after) => {
        // The formula counts a miss, and relies on the same lineup's rebound to take it back.
        if estimated[after].tally.possessions >= 0 {
          is_rebounded = plays[after].action is :rebound and not plays[after].player.is_empty()
          reasons.add(if is_rebounded { :overlooked_rebound } else { :unseen_rebound })
        } else if estimated[after].lineup != estimated[at].lineup {
          reasons.add(:shared_possession)
        }
      }
      :rebound => {
        if step == 0 and estimated[at].tally.possessions < 0 { reasons.add(:stray_rebound) }
        if passage.is_possession and next is none { reasons.add(:no_attempt) }
      }
      else => {}
    }
  }

  Reason.all.filter(reason => reasons.has(reason))
}
