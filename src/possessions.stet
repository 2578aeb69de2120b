// Divides a game into possessions, each of which is one team's turn with the ball.
part specs/possessions

import ./attempts { is_attempt, is_next_attempt, needs_ball }
import ./games { GameTime, Play, Side }
import ./rebounds { is_after_whistle, is_rebound_at_buzzer }

// Plays that are counted together, by their positions. It's a possession, or else a single play
// that's outside any, such as a substitution or a technical free throw.
pub data Passage { positions: List<Size>, is_possession: Bool }

// Puts each play in one passage.
pub fn divide(plays: [Play]) -> List<Passage> {
  claim is_partition(result, plays.size)
  claim every passage in result { has_fitting_plays(plays, passage) }
  claim joins_second_chances(plays, result)

  // No possession goes on past a play that must have ended it.
  claim every passage in result {
    every from in passage.positions {
      every to in passage.positions {
        if from < to { can_go_on(plays, passage.positions[0], from, to) }
      }
    }
  }

  // None is split at a rebound, in the course of a stoppage's free throws, or after a flagrant
  // foul.
  claim every passage in result {
    every from in passage.positions {
      every next in from + 1..plays.size {
        if passage.is_possession and must_go_on(plays, passage.positions[0], from, next) {
          passage.positions.has(next)
        }
      }
    }
  }

  // None ends with a rebound at 0:00.
  claim every passage in result {
    every at in passage.positions {
      if passage.is_possession and is_rebound_at_buzzer(plays[at]) {
        any later in passage.positions { at < later }
      }
    }
  }

  grouped(starts(plays))
}

// Gathers the plays whose possessions began at the same position.
fn grouped(began: [Size?]) -> List<Passage> {
  claim is_partition(result, began.size)
  claim every passage in result {
    first = passage.positions[0]
    passage.is_possession == (began[first] is not none) and every at in 0..began.size {
      passage.positions.has(at) == ((began[at] else at) == (began[first] else first))
    }
  }

  var passages = Map<Size, Passage>()
  for at, start in began {
    invariant every done in 0..at { passages.has(began[done] else done) }
    invariant every _, passage in passages { is_ascending_below(passage.positions, at) }
    invariant every _, passage in passages {
      passage.is_possession == (began[passage.positions[0]] is not none)
    }

    invariant every key, passage in passages {
      every done in passage.positions { (began[done] else done) == key }
    }

    invariant every key, passage in passages {
      every done in 0..at {
        if (began[done] else done) == key { passage.positions.has(done) }
      }
    }

    empty = Passage { positions: [], is_possession: start is not none }
    passages.get_or_insert(start else at, empty).positions.push(at)
  }

  passages.values()
}

// For each play, returns the position at which its possession began, or none if it's outside any.
fn starts(plays: [Play]) -> List<Size?> {
  claim result.size == plays.size
  claim every at in 0..plays.size {
    plays[at].action is :rebound or (result[at] is not none) == needs_ball(plays[at])
  }

  // A possession is one team's, within one period.
  claim every at in 0..plays.size {
    if result[at] is some(start) {
      start <= at and result[start] == start and same_side_and_period(plays[start], plays[at])
    }
  }

  // An offensive rebound continues the possession of the miss, and so does the play that follows.
  // No other possession comes between them.
  claim every at in 0..plays.size {
    every miss in 0..at {
      if follows_own_miss(plays, miss, at) or is_open_miss(plays, miss, at + 1) {
        result[at] is none or result[at] == result[miss]
      }
    }
  }

  claim every at in 0..plays.size {
    every from in 0..at {
      if result[at] is some(start) and result[from] == start { can_go_on(plays, start, from, at) }
    }
  }

  claim every next in 0..plays.size {
    every from in 0..next {
      if result[from] is some(start) and must_go_on(plays, start, from, next) {
        result[next] == start
      }
    }
  }

  claim every at in 0..plays.size {
    if result[at] is some(start) and is_rebound_at_buzzer(plays[at]) {
      any next in at + 1..plays.size { must_go_on(plays, start, at, next) }
    }
  }

  is_counted_rebound = rebounds.find_counted(plays)
  var found = List<Size?>(), start: Size = 0, latest: Size? = none
  var flagrants = Set<GameTime>()
  for at, play in plays {
    // Each play so far has its answer.
    invariant found.size == at

    // The open possession runs from `start` to `latest`.
    invariant if latest is some(last) {
      start <= last < at and same_side_and_period(plays[start], plays[last])
    }

    invariant if latest is some(last) { found[start] == start and found[last] == start }
    invariant every done in 0..at {
      if found[done] is some(began) {
        latest is some(last) and done <= last and began <= done and (done < start or began == start)
      } else {
        not needs_ball(plays[done])
      }
    }

    invariant every done in 0..at {
      (found[done] is not none) == (needs_ball(plays[done]) or is_counted_rebound[done])
    }

    invariant every time: GameTime {
      flagrants.has(time) == any done in start..at { is_flagrant_throw(plays[done], time) }
    }

    // Nothing earlier in the open possession should have ended it.
    invariant if latest is some(last) {
      every from in 0..last {
        if found[from] == start { can_go_on(plays, start, from, last) }
      }
    }

    // A miss whose team still has the ball is in the open possession.
    invariant every miss in 0..at {
      if is_open_miss(plays, miss, at) {
        found[miss] == start
          and latest is some(last)
          and same_side_and_period(plays[miss], plays[last])
          and (last == miss or plays[last].action is :rebound)
      }
    }

    invariant every from in 0..at {
      every next in from + 1..plays.size {
        if found[from] is some(began) and must_go_on(plays, began, from, next) {
          if next < at {
            found[from] == found[next]
          } else {
            found[from] == start and latest is some(last) and must_go_on(plays, start, last, next)
          }
        }
      }
    }

    if not (is_attempt(play) or is_counted_rebound[at]) {
      found.push(none)
      continue
    }

    if not (latest is some(last) and goes_on(plays[last], play, flagrants)) {
      start = at
      flagrants.clear()
    }

    if play.action is :free_throw(throw) and throw.foul is :flagrant { flagrants.add(play.time) }
    found.push(start)
    latest = at
  }

  found
}

// Returns whether `next` is in the same possession as `last`. Each is an attempt or a rebound that
// counts, and there's no other between them.
fn goes_on(last: Play, next: Play, flagrants: Set<GameTime>) -> Bool {
  if next.side != last.side or next.time.period != last.time.period { return false }
  match ball_after(last, flagrants) {
    :kept => true
    :scored => next.action is :free_throw(_) and next.time == last.time
    :lost => false
  }
}

// Where a team's play leaves the ball. After a miss it's kept, until the other team has a play.
type Ball = kept | scored | lost

fn ball_after(play: Play, flagrants: Set<GameTime>) -> Ball {
  match play.action {
    :shot(shot) if shot.is_made => :scored
    // After a flagrant foul's free throws, the team keeps the ball, even if it then makes a
    // personal foul's.
    :free_throw(throw)
      if throw.is_made
        and throw.foul is :personal
        and throw.attempt == throw.attempts => if flagrants.has(play.time) {
          :kept
        } else {
          :scored
        }
    :turnover => :lost
    else => :kept
  }
}
