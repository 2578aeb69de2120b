// Why `divide` keeps its claims: what `starts` promises it, and what the two loops keep true. In
// each function, `began` has the position at which each play's possession began.
part of possessions

// Each attempt is in a possession, which is one team's, within one period.
spec fn have_fitting_plays(plays: [Play], began: [Size?]) -> Bool {
  began.size == plays.size and every at, play in plays {
    if began[at] is some(start) {
      (needs_ball(play) or play.action is :rebound)
        and start <= at
        and began[start] == start
        and same_side_and_period(plays[start], play)
    } else {
      not needs_ball(play)
    }
  }
}

// An offensive rebound continues the possession of the miss, and so does the play that follows. No
// other possession comes between them.
spec fn keep_second_chances(plays: [Play], began: [Size?]) -> Bool {
  began.size <= plays.size and every at in 0..began.size {
    every miss in 0..at {
      if follows_own_miss(plays, miss, at) or is_open_miss(plays, miss, at + 1) {
        began[at] is none or began[at] == began[miss]
      }
    }
  }
}

spec fn end_when_they_must(plays: [Play], began: [Size?]) -> Bool {
  began.size <= plays.size and every at in 0..began.size {
    every from in 0..at {
      if began[at] is some(start) and began[from] == start { can_go_on(plays, start, from, at) }
    }
  }
}

spec fn go_on_when_they_must(plays: [Play], began: [Size?]) -> Bool {
  began.size == plays.size and every next in 0..plays.size {
    every from in 0..next {
      if began[from] is some(start) and must_go_on(plays, start, from, next) {
        began[next] == start
      }
    }
  }
}

spec fn outlast_buzzer_rebounds(plays: [Play], began: [Size?]) -> Bool {
  began.size == plays.size and every at in 0..plays.size {
    if began[at] is some(start) and is_rebound_at_buzzer(plays[at]) {
      any next in at + 1..plays.size { must_go_on(plays, start, at, next) }
    }
  }
}

// The plays so far that are in a possession are just the attempts and the rebounds that count.
spec fn has_ball_plays(plays: [Play], began: [Size?], is_counted_rebound: [Bool]) -> Bool {
  began.size <= plays.size == is_counted_rebound.size and every at in 0..began.size {
    (began[at] is not none) == (needs_ball(plays[at]) or is_counted_rebound[at])
  }
}

// The last possession so far runs from `start` to `latest`.
spec fn is_open(plays: [Play], began: [Size?], start: Size, latest: Size?) -> Bool {
  last = latest else return every at in 0..began.size { began[at] is none }
  start <= last < began.size <= plays.size
    and same_side_and_period(plays[start], plays[last])
    and began[start] == start
    and began[last] == start
    and every at in 0..began.size {
      if began[at] is some(first) { first <= at <= last and (at < start or first == start) }
    }
}

spec fn has_flagrants(flagrants: Set<GameTime>, plays: [Play], start: Size, until: Int) -> Bool {
  until <= plays.size and every time: GameTime {
    flagrants.has(time) == any at in start..until { is_flagrant_throw(plays[at], time) }
  }
}

// The open possession has each earlier play whose team still has the ball.
spec fn has_all_that_go_on(plays: [Play], began: [Size?], start: Size, latest: Size?) -> Bool {
  last = latest else return true
  if not (last < began.size <= plays.size) { return false }
  has_open_misses = every miss in 0..began.size {
    if is_open_miss(plays, miss, began.size) {
      began[miss] == start
        and same_side_and_period(plays[miss], plays[last])
        and (last == miss or plays[last].action is :rebound)
    }
  }

  has_open_misses and every from in 0..began.size {
    every next in from + 1..plays.size {
      if began[from] is some(first) and must_go_on(plays, first, from, next) {
        if next < began.size {
          began[from] == began[next]
        } else {
          first == start and must_go_on(plays, start, last, next)
        }
      }
    }
  }
}

// Each play before `until` is in the passage that's kept under its possession's start, or under its
// own position if it's outside any.
spec fn are_grouped_until(passages: Map<Size, Passage>, began: [Size?], until: Int) -> Bool {
  if until > began.size { return false }
  have_keys = every at in 0..until { passages.has(began[at] else at) }
  have_keys and every key, passage in passages {
    is_ascending_below(passage.positions, until)
      and passage.is_possession == (began[passage.positions[0]] is not none)
      and (every at in passage.positions { (began[at] else at) == key })
      and every at in 0..until {
        if (began[at] else at) == key { passage.positions.has(at) }
      }
  }
}
