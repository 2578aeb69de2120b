// Finds the stretches of a game without exactly five known players per side.
import ./court { Court, Floor }
import ./credit { Count }
import ./fouls
import ./games { Game, GameTime, Play, Side }
import ./minutes

// The positions from `start` up to `end`, where both sides are known again or the game is over.
data Span { start: Size, end: Size } where start < end

// True if it matters who is on court after this row, because the row is a play by them, or the
// clock runs before the next row, or the game ends. The clock is stopped between periods.
fn court_matters(plays: [Play], at: Size) -> Bool {
  if not plays[at].changes_players() { return true }
  at + 1 == plays.size or minutes.tenths_after(plays, at) > 0
}

// The court at this position has a play made on it, or stands while the clock runs or the game
// ends.
spec fn is_in_use(plays: [Play], at: Int) -> Bool {
  play = plays.get(at) else return false
  play.action is :shot(_) | :free_throw(_) | :rebound | :turnover | :foul(_)
    or minutes.time_run(plays, at) > 0
    or at == plays.size - 1
}

fn spans(plays: [Play], courts: [Court]) -> List<Span> {
  require courts.size == plays.size
  claim every at in 0..plays.size {
    if not courts[at].is_five_a_side() and is_in_use(plays, at) {
      any span in result { span.start <= at < span.end }
    }
  }

  claim every span in result {
    span.end <= plays.size and every at in span.start..span.end { not courts[at].is_five_a_side() }
  }

  claim every span in result { is_in_use(plays, span.start) }
  claim every span in result { span.end >= plays.size or courts[span.end].is_five_a_side() }
  claim every i in 1..result.size { result[i - 1].end < result[i].start }

  var found = List<Span>(), start: Size? = none
  for at, on_court in courts {
    invariant if start is some(open) {
      open < at
        and is_in_use(plays, open)
        and every done in open..at { not courts[done].is_five_a_side() }
    }

    invariant every span in found { span.end < (start else at) }
    invariant every done in 0..(start else at) {
      if not courts[done].is_five_a_side() and is_in_use(plays, done) {
        any span in found { span.start <= done < span.end }
      }
    }

    if on_court.is_five_a_side() {
      if start is some(open) { found.push(Span { start: open, end: at }) }
      start = none
    } else if start is none and court_matters(plays, at) {
      start = at
    }
  }

  if start is some(open) { found.push(Span { start: open, end: plays.size }) }
  found
}

// Why a side isn't five known players.
pub type Problem =
  | no_lineup
  | wrong_count(Size)
  | unknown_player
  | repeated_player
  | impossible_substitution(line: Size)
  | outsider(line: Size, player: Text)

fn problem_with(floor: Floor) -> Problem? {
  claim (result is none) == (floor is :listed(players) and court.are_five_known(players))

  if floor.lineup() is not none { return none }
  match floor {
    :unlisted => :no_lineup
    :listed(players) if players.size != 5 => :wrong_count(players.size)
    :listed(players) if players.any(player => player is none) => :unknown_player
    :listed(_) => :repeated_player
    :impossible_substitution(line) => :impossible_substitution(line)
    :outsider(line, player) => :outsider(line, player)
  }
}

// One team's part in a stretch.
pub data TeamStretch { team: Text, problems: List<Problem>, points: Int }

// `until` is the play that ends the stretch, or none if the game ends first.
pub data Stretch { game: Text, from: Play, until: Play?, teams: List<TeamStretch> }

// This is how a reader of the report tells what a stretch has in it.
spec fn Stretch.covers(self, play: Play) -> Bool {
  @from.line <= play.line and (@until is none or (@until is some(end) and play.line < end.line))
}

// The stretches cover each court that's in use without five a side, and no court that has five.
// Each begins at a court that's in use, so none warns of play left out when none was.
pub spec fn are_reported(game: Game, courts: [Court], reported: [Stretch]) -> Bool {
  opaque
  begin_in_use = every stretch in reported {
    any at, play in game.plays { play == stretch.from and is_in_use(game.plays, at) }
  }

  begin_in_use and courts.size == game.plays.size and every at, play in game.plays {
    is_covered = any stretch in reported { stretch.game == game.name and stretch.covers(play) }
    if courts[at].is_five_a_side() {
      not is_covered
    } else {
      is_covered or not is_in_use(game.plays, at)
    }
  }
}

pub fn find(game: Game, count: Count) -> List<Stretch> {
  claim every stretch in result { stretch.game == game.name }
  claim if game.has_rising_lines() { are_reported(game, count.courts, result) }

  earned = Side.all.map(side => points_earned(game.plays, count.earned_at, side))
  spans(game.plays, count.courts).map(span => Stretch {
    game: game.name,
    from: game.plays[span.start],
    until: game.plays.get(span.end),
    teams: Side.all.map(side => TeamStretch {
      team: game.team(side).name,
      problems: problems_in(span, game.plays, count.courts, side),
      points: earned[Int(side)][span.start..span.end].sum(),
    }),
  })
}

// A play that the report shows as left out counts for no lineup. A free throw goes by its foul.
pub proof fn nothing_left_out_is_rated(game: Game) {
  require game.has_rising_lines()
  claim if credit.count(game.plays) returns count {
    every stretch in find(game, count) {
      every at, play in game.plays {
        if count.credits[at].lineup is not none {
          if play.action is :free_throw(_) {
            any foul in 0..at {
              fouls.could_award(game.plays[foul], play) and not stretch.covers(game.plays[foul])
            }
          } else {
            not stretch.covers(play)
          }
        }
      }
    }
  }
}

fn problems_in(span: Span, plays: [Play], courts: [Court], side: Side) -> List<Problem> {
  claim every problem: Problem {
    result.has(problem) == any at in span.start..span.end {
      is_in_use(plays, at) and problem_with(courts[at].floor(side)) == problem
    }
  }

  var problems = Set<Problem>()
  for at in span.start..span.end {
    problem = problem_with(courts[at].floor(side)) else continue
    if court_matters(plays, at) { problems.add(problem) }
  }

  problems.keys()
}

// Returns the points that this side earned at each position. A free throw's are at its foul, if the
// log has one.
fn points_earned(plays: [Play], earned_at: [Size?], side: Side) -> List<Int> {
  var points = List.filled(plays.size, 0)
  for at, play in plays { points[earned_at[at] else at] += play.points_for(side) }
  points
}
