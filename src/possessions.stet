// Divides a game into possessions, each of which is one team's turn with the ball.
part specs/possessions, proofs/possessions

import ./attempts { is_attempt, is_next_attempt, needs_ball }
import ./games { GameTime, Play, Side }
import ./rebounds { is_after_whistle, is_rebound_at_buzzer }

// Plays that are counted together, by their positions. It's a possession, or else a single play
// that's outside any, such as a substitution or a technical free throw.
pub data Passage { positions: List<Size>, is_possession: Bool }

// Puts each play in one passage.
pub fn divide(plays: [Play]) -> List<Passage> {
  claim is_partition(result, plays.size)
  claim every passage in result { has_fitting_plays(plays, passage) }
  claim joins_second_chances(plays, result)

  // A rebound is in a possession just if it counts.
  claim every passage in result {
    every at in passage.positions {
      if plays[at].action is :rebound { passage.is_possession == rebounds.find_counted(plays)[at] }
    }
  }

  // No possession goes on past a play that must have ended it.
  claim every passage in result {
    every from in passage.positions {
      every to in passage.positions {
        if from < to { can_go_on(plays, passage.positions[0], from, to) }
      }
    }
  }

  // None is split at a rebound, in the course of a stoppage's free throws, or after a flagrant
  // foul.
  claim every passage in result {
    every from in passage.positions {
      every next in from + 1..plays.size {
        if passage.is_possession and must_go_on(plays, passage.positions[0], from, next) {
          passage.positions.has(next)
        }
      }
    }
  }

  // None ends with a rebound at 0:00.
  claim every passage in result {
    every at in passage.positions {
      if passage.is_possession and is_rebound_at_buzzer(plays[at]) {
        any later in passage.positions { at < later }
      }
    }
  }

  grouped(starts(plays))
}

// Gathers the plays whose possessions began at the same position.
fn grouped(began: [Size?]) -> List<Passage> {
  claim is_partition(result, began.size)
  claim every passage in result {
    first = passage.positions[0]
    passage.is_possession == (began[first] is not none) and every at in 0..began.size {
      passage.positions.has(at) == ((began[at] else at) == (began[first] else first))
    }
  }

  var passages = Map<Size, Passage>()
  for at, start in began {
    invariant are_grouped_until(passages, began, at)

    empty = Passage { positions: [], is_possession: start is not none }
    passages.get_or_insert(start else at, empty).positions.push(at)
  }

  passages.values()
}

// For each play, returns the position at which its possession began, or none if it's outside any.
fn starts(plays: [Play]) -> List<Size?> {
  claim result.size == plays.size
  claim has_ball_plays(plays, result, rebounds.find_counted(plays))
  claim have_fitting_plays(plays, result)
  claim keep_second_chances(plays, result)
  claim end_when_they_must(plays, result)
  claim go_on_when_they_must(plays, result)
  claim outlast_buzzer_rebounds(plays, result)

  is_counted_rebound = rebounds.find_counted(plays)

  // The open possession runs from `start` to `latest`, and `flagrants` has the stoppages at which
  // it has had a flagrant foul's free throw. In a log only the current one matters, as the clock
  // never goes back. Keeping them all lets the claims hold without trusting the reader for that
  // order.
  var found = List<Size?>(), start: Size = 0, latest: Size? = none, flagrants = Set<GameTime>()
  for at, play in plays {
    invariant found.size == at and has_ball_plays(plays, found, is_counted_rebound)
    invariant is_open(plays, found, start, latest) and has_flagrants(flagrants, plays, start, at)
    invariant has_all_that_go_on(plays, found, start, latest)
    invariant keep_second_chances(plays, found) and end_when_they_must(plays, found)

    if not (is_attempt(play) or is_counted_rebound[at]) {
      found.push(none)
      continue
    }

    if not (latest is some(last) and goes_on(plays[last], play, flagrants)) {
      start = at
      flagrants.clear()
    }

    if play.action is :free_throw(throw) and throw.foul is :flagrant { flagrants.add(play.time) }
    found.push(start)
    latest = at
  }

  found
}

// Returns whether `next` is in the same possession as `last`. Each is an attempt or a rebound that
// counts, and there's no other between them.
fn goes_on(last: Play, next: Play, flagrants: Set<GameTime>) -> Bool {
  if next.side != last.side or next.time.period != last.time.period { return false }
  match ball_after(last, flagrants) {
    :kept => true
    // It can still have a bonus, or another trip to the line.
    :scored => next.action is :free_throw(_) and next.time == last.time
    :lost => false
  }
}

// Where a team's play leaves the ball. After a miss it's kept, until the other team has a play.
type Ball = kept | scored | lost

fn ball_after(play: Play, flagrants: Set<GameTime>) -> Ball {
  match play.action {
    :shot(shot) if shot.is_made => :scored
    :free_throw(throw) if throw.is_made and throw.is_last_personal() => {
      // After a flagrant foul's free throws, the team keeps the ball, even if it then makes a
      // personal foul's.
      if flagrants.has(play.time) { :kept } else { :scored }
    }
    :turnover => :lost
    else => :kept
  }
}
