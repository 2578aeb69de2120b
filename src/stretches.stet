// Finds the stretches of a game without exactly five known players per side.
import ./court { Court, Floor }
import ./credit
import ./games { Game, GameTime, Play, Side }

// The positions from `start` up to `end`, where both sides are known again or the game is over.
data Span { start: Size, end: Size } where start < end

// A court doesn't matter if it only stands between two changes of players, with the clock stopped.
fn is_played_on(plays: [Play], at: Size) -> Bool {
  if not plays[at].changes_players() { return true }
  at + 1 == plays.size or plays[at + 1].time != plays[at].time
}

fn spans(plays: [Play], courts: [Court]) -> List<Span> {
  require courts.size == plays.size
  claim every at in 0..plays.size {
    if not courts[at].is_five_a_side() and is_played_on(plays, at) {
      any span in result { span.start <= at < span.end }
    }
  }

  claim every span in result {
    span.end <= plays.size and every at in span.start..span.end { not courts[at].is_five_a_side() }
  }

  var found = List<Span>(), start: Size? = none
  for at, on_court in courts {
    invariant if start is some(open) {
      open < at and every done in open..at { not courts[done].is_five_a_side() }
    }

    invariant every done in 0..(start else at) {
      if not courts[done].is_five_a_side() and is_played_on(plays, done) {
        any span in found { span.start <= done < span.end }
      }
    }

    if on_court.is_five_a_side() {
      if start is some(open) { found.push(Span { start: open, end: at }) }
      start = none
    } else if start is none and is_played_on(plays, at) {
      start = at
    }
  }

  if start is some(open) { found.push(Span { start: open, end: plays.size }) }
  found
}

// Why a side isn't five known players.
pub type Problem =
  | no_lineup
  | wrong_count(Size)
  | unknown_player
  | repeated_player
  | impossible_substitution(line: Size)

fn problem_with(floor: Floor) -> Problem? {
  if floor.lineup() is not none { return none }
  match floor {
    :unlisted => :no_lineup
    :listed(players) if players.size != 5 => :wrong_count(players.size)
    :listed(players) if players.any(player => player is none) => :unknown_player
    :listed(_) => :repeated_player
    :contradicted(line) => :impossible_substitution(line)
  }
}

// One team's part in a stretch.
pub data TeamStretch { team: Text, problems: List<Problem>, points: Int }

// `until` is the play that ends the stretch, or none if the game ends first.
pub data Stretch { game: Text, from: Play, until: Play?, teams: List<TeamStretch> }

pub fn find(game: Game, courts: [Court]) -> List<Stretch> {
  spans(game.plays, courts).map(span => Stretch {
    game: game.name,
    from: game.plays[span.start],
    until: game.plays.get(span.end),
    teams: Side.all.map(side => TeamStretch {
      team: game.team(side).name,
      problems: problems_in(span, game.plays, courts, side),
      points: points_earned_in(span, game.plays, side),
    }),
  })
}

fn problems_in(span: Span, plays: [Play], courts: [Court], side: Side) -> List<Problem> {
  var problems = List<Problem>()
  for at in span.start..span.end {
    problem = problem_with(courts[at].floor(side)) else continue
    if is_played_on(plays, at) { problems.push_unique(problem) }
  }

  problems
}

fn points_earned_in(span: Span, plays: [Play], side: Side) -> Int {
  var points = 0
  for at in span.start..plays.size {
    // Free throws for a foul in the stretch may follow it, while the clock is still stopped.
    if at >= span.end and plays[at].time != plays[span.end - 1].time { break }
    if credit.earned_at(plays, at) is some(moment) and span.start <= moment < span.end {
      points += plays[at].points_for(side)
    }
  }

  points
}
