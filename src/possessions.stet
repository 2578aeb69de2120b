// Divides a game into possessions, each of which is one team's turn with the ball.
part specs/possessions

import ./games { GameTime, Play, Side }

// Plays that are counted together, by their positions. It's a possession, or else a single play
// that's outside any, such as a substitution or a technical free throw.
pub data Passage { positions: List<Size>, is_possession: Bool }

// Puts each play in one passage.
pub fn divide(plays: [Play]) -> List<Passage> {
  claim is_partition(result, plays.size)
  claim every passage in result { has_fitting_plays(plays, passage) }
  claim joins_second_chances(plays, result)

  // No possession goes on past a play that must have ended it.
  claim every passage in result {
    every from in passage.positions {
      every to in passage.positions {
        if from < to { can_go_on(plays, passage.positions[0], from, to) }
      }
    }
  }

  // None is split at a rebound, in the course of a stoppage's free throws, or after a flagrant
  // foul.
  claim every passage in result {
    every from in passage.positions {
      every next in from + 1..plays.size {
        if passage.is_possession and must_go_on(plays, passage.positions[0], from, next) {
          passage.positions.has(next)
        }
      }
    }
  }

  // None ends with a rebound at 0:00.
  claim every passage in result {
    every at in passage.positions {
      if passage.is_possession and is_rebound_at_buzzer(plays[at]) {
        any later in passage.positions { at < later }
      }
    }
  }

  grouped(starts(plays))
}

// Gathers the plays whose possessions began at the same position.
fn grouped(began: [Size?]) -> List<Passage> {
  claim is_partition(result, began.size)
  claim every passage in result {
    first = passage.positions[0]
    passage.is_possession == (began[first] is not none) and every at in 0..began.size {
      passage.positions.has(at) == ((began[at] else at) == (began[first] else first))
    }
  }

  var passages = Map<Size, Passage>()
  for at, start in began {
    invariant every done in 0..at { passages.has(began[done] else done) }
    invariant every _, passage in passages { is_ascending_below(passage.positions, at) }
    invariant every _, passage in passages {
      passage.is_possession == (began[passage.positions[0]] is not none)
    }

    invariant every key, passage in passages {
      every done in passage.positions { (began[done] else done) == key }
    }

    invariant every key, passage in passages {
      every done in 0..at {
        if (began[done] else done) == key { passage.positions.has(done) }
      }
    }

    empty = Passage { positions: [], is_possession: start is not none }
    passages.get_or_insert(start else at, empty).positions.push(at)
  }

  passages.values()
}

// Where a team's play leaves the ball.
type Ball = held | loose | scored | lost

// `flagrants` has the stoppages at which the possession has had a flagrant foul's free throw.
fn ball_after(play: Play, flagrants: Set<GameTime>) -> Ball {
  match play.action {
    :shot(shot) => if shot.is_made { :scored } else { :loose }
    // After a flagrant foul's free throws, the team keeps the ball, even if it then makes a
    // personal foul's.
    :free_throw(throw) if throw.foul is :personal and throw.attempt == throw.attempts => {
      if not throw.is_made { :loose } else if flagrants.has(play.time) { :held } else { :scored }
    }
    :turnover => :lost
    else => :held
  }
}

type Role = begins | continues | outside

// `latest` is the last play that was part of a possession, and `next` is the next attempt.
// `flagrants` is for the possession that `latest` is in.
fn role(
  plays: [Play],
  at: Size,
  latest: Size?,
  next: Size?,
  is_dead_ball: Bool,
  flagrants: Set<GameTime>,
) -> Role {
  play = plays[at]
  var ball = Ball.lost, is_ours = false, is_same_stoppage = false
  if latest is some(last) and plays[last].time.period == play.time.period {
    ball = ball_after(plays[last], flagrants)
    is_ours = plays[last].side == play.side
    is_same_stoppage = plays[last].time == play.time
  }

  has_ball = is_ours and ball is :held | :loose
  match play.action {
    :shot(_) | :turnover => if has_ball { :continues } else { :begins }
    :free_throw(throw) => {
      if throw.foul is :technical { return :outside }
      is_bonus = is_ours and ball is :scored and is_same_stoppage
      if has_ball or is_bonus { :continues } else { :begins }
    }
    :rebound => {
      // Scorers log a rebound for every miss, even between free throws or after the buzzer.
      if ball is not :loose or is_rebound_of_technical(plays, at) { return :outside }
      if is_after_buzzer(plays, at, next) { return :outside }
      if is_ours { return :continues }
      if is_dead_ball or is_between_trips(plays, latest, next) { :outside } else { :begins }
    }
    :lineup(_) | :substitution(_, _) | :foul(_) => :outside
  }
}

// Scorers give a missed technical's rebound to the shooter's team, whoever really gets the ball.
fn is_rebound_of_technical(plays: [Play], at: Size) -> Bool {
  previous = plays[..at].last_where(play => not (play.changes_players() or play.action is :foul(_)))
    else return false
  :free_throw(throw) = previous.action else return false
  throw.foul is :technical and not throw.is_made and plays[at].side == previous.side
}

// A team's last free throw is followed by more of its own, before the clock has moved.
fn is_between_trips(plays: [Play], latest: Size?, next: Size?) -> Bool {
  before = plays[latest else return false]
  after = plays[next else return false]
  before.action is :free_throw(_)
    and after.action is :free_throw(_)
    and before.side == after.side
    and before.time == after.time
}

// A clock can show 0:00 with a moment left, but then the team's next attempt shows it.
fn is_after_buzzer(plays: [Play], at: Size, next: Size?) -> Bool {
  rebound = plays[at]
  if rebound.time.tenths_left > 0 { return false }
  attempt = plays[next else return true]
  attempt.side != rebound.side or attempt.time.period != rebound.time.period
}

// For each play, returns the position of the first attempt after it, by either team.
fn next_attempts(plays: [Play]) -> List<Size?> {
  claim result.size == plays.size
  claim every at in 0..plays.size { is_next_attempt(plays, at, result[at]) }

  var found = List<Size?>.filled(plays.size, none), next: Size? = none
  for at in reverse 0..plays.size {
    invariant is_next_attempt(plays, at - 1, next)

    found[at] = next
    match plays[at].action {
      :shot(_) | :turnover => next = at
      :free_throw(throw) if throw.foul is not :technical => next = at
      else => {}
    }
  }

  found
}

// For each play, returns whether its team has fouled at that stoppage, and the other team's free
// throw is the next attempt there.
fn dead_balls(plays: [Play], attempts: [Size?]) -> List<Bool> {
  proved require attempts.size == plays.size
  proved require every at in 0..plays.size { is_next_attempt(plays, at, attempts[at]) }
  claim result.size == plays.size
  claim every at in 0..plays.size { result[at] == is_after_whistle(plays, at) }

  var found = List<Bool>(), fouls = Set<(Side, GameTime)>()
  for at, play in plays {
    invariant found.size == at
    invariant every done in 0..at { found[done] == is_after_whistle(plays, done) }
    invariant every side: Side {
      every time: GameTime {
        fouls.has((side, time)) == any foul in 0..at { stops_play(plays[foul], side, time) }
      }
    }

    is_opponent_at_line = attempts[at] is some(next)
      and plays[next].action is :free_throw(_)
      and plays[next].side != play.side
      and plays[next].time == play.time
    found.push(is_opponent_at_line and fouls.has((play.side, play.time)))
    if play.action is :foul(:personal | :flagrant) { fouls.add((play.side, play.time)) }
  }

  found
}

// For each play, returns the position at which its possession began, or none if it's outside any.
fn starts(plays: [Play]) -> List<Size?> {
  claim result.size == plays.size
  claim every at in 0..plays.size {
    plays[at].action is :rebound or (result[at] is not none) == needs_ball(plays[at])
  }

  // A possession is one team's, within one period.
  claim every at in 0..plays.size {
    if result[at] is some(start) {
      start <= at and result[start] == start and same_side_and_period(plays[start], plays[at])
    }
  }

  // An offensive rebound continues the possession of the miss, and so does the play that follows.
  // No other possession comes between them.
  claim every at in 0..plays.size {
    every miss in 0..at {
      if follows_own_miss(plays, miss, at) or is_open_miss(plays, miss, at + 1) {
        result[at] is none or result[at] == result[miss]
      }
    }
  }

  claim every at in 0..plays.size {
    every from in 0..at {
      if result[at] is some(start) and result[from] == start { can_go_on(plays, start, from, at) }
    }
  }

  claim every next in 0..plays.size {
    every from in 0..next {
      if result[from] is some(start) and must_go_on(plays, start, from, next) {
        result[next] == start
      }
    }
  }

  claim every at in 0..plays.size {
    if result[at] is some(start) and is_rebound_at_buzzer(plays[at]) {
      any next in at + 1..plays.size { must_go_on(plays, start, at, next) }
    }
  }

  attempts = next_attempts(plays)
  is_dead_ball = dead_balls(plays, attempts)
  var found = List<Size?>(), start: Size = 0, latest: Size? = none
  var flagrants = Set<GameTime>()
  for at in 0..plays.size {
    // Each play so far has its answer.
    invariant found.size == at

    // The open possession runs from `start` to `latest`.
    invariant if latest is some(last) {
      start <= last < at and same_side_and_period(plays[start], plays[last])
    }

    invariant if latest is some(last) { found[start] == start and found[last] == start }
    invariant every done in 0..at {
      if found[done] is some(began) {
        latest is some(last) and done <= last and began <= done and (done < start or began == start)
      } else {
        not needs_ball(plays[done])
      }
    }

    invariant every time: GameTime {
      flagrants.has(time) == any done in start..at { is_flagrant_throw(plays[done], time) }
    }

    // Nothing earlier in the open possession should have ended it.
    invariant if latest is some(last) {
      every from in 0..last {
        if found[from] == start { can_go_on(plays, start, from, last) }
      }
    }

    // A miss whose team still has the ball is in the open possession.
    invariant every miss in 0..at {
      if is_open_miss(plays, miss, at) {
        found[miss] == start
          and latest is some(last)
          and same_side_and_period(plays[miss], plays[last])
          and (last == miss or plays[last].action is :rebound)
      }
    }

    invariant every from in 0..at {
      if found[from] is some(began)
          and attempts[from] is some(next)
          and must_go_on(plays, began, from, next) {
        if next < at {
          found[from] == found[next]
        } else {
          found[from] == start and latest is some(last) and must_go_on(plays, start, last, next)
        }
      }
    }

    part = role(plays, at, latest, attempts[at], is_dead_ball[at], flagrants)

    // Without this step, the proof of the invariants takes four times as long.
    prove if part is :continues { latest is some(last) and can_go_on(plays, start, last, at) }

    if part is :begins {
      start = at
      flagrants.clear()
    }

    if plays[at].action is :free_throw(throw) and throw.foul is :flagrant {
      flagrants.add(plays[at].time)
    }

    if part is :outside {
      found.push(none)
    } else {
      found.push(start)
      latest = at
    }
  }

  found
}
