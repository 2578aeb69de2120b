// The words that the claims about possessions are written in. They use none of the code's helpers,
// so that one slip can't change both.
part of possessions

// Each position below `size` is in exactly one passage, and a passage's positions are in order.
pub spec fn is_partition(passages: [Passage], size: Int) -> Bool {
  are_in_order = every passage in passages { is_ascending_below(passage.positions, size) }
  cover_all = every at in 0..size {
    any passage in passages { passage.positions.has(at) }
  }

  are_in_order and cover_all and every i, one in passages {
    every j, other in passages {
      i == j or every at in one.positions { not other.positions.has(at) }
    }
  }
}

pub spec fn is_ascending_below(positions: [Size], size: Int) -> Bool {
  positions.size > 0 and every i, at in positions {
    at < size and every j in 0..i { positions[j] < at }
  }
}

// A possession has only one team's attempts and rebounds, from one period, and no attempt is
// outside one.
pub spec fn has_fitting_plays(plays: [Play], passage: Passage) -> Bool {
  is_ascending_below(passage.positions, plays.size) and every at in passage.positions {
    same_side_and_period(plays[passage.positions[0]], plays[at])
      and (plays[at].action is :rebound or passage.is_possession == needs_ball(plays[at]))
  }
}

// A miss and its offensive rebound are in one possession with the team's next attempt.
pub spec fn joins_second_chances(plays: [Play], passages: [Passage]) -> Bool {
  every next in 0..plays.size {
    every miss in 0..next {
      if is_second_chance(plays, miss, next) {
        every passage in passages {
          every at in passage.positions {
            if passage.is_possession and miss <= at < next { passage.positions.has(next) }
          }
        }
      }
    }
  }
}

// The possession that began at `start` can't outlast a turnover or the other team's attempt, and
// only a free throw at the same stoppage takes it past a closing score.
spec fn can_go_on(plays: [Play], start: Int, from: Int, to: Int) -> Bool {
  if not (0 <= from < to < plays.size) { return false }
  play = plays[from]
  has_bonus = any at in from + 1..to + 1 {
    plays[at].action is :free_throw(_) and needs_ball(plays[at]) and plays[at].time == play.time
  }

  play.action is not :turnover
    and (has_bonus or not is_closing_score(play, has_had_flagrant(plays, start, from)))
    and every at in from..to + 1 { plays[at].side == play.side or not needs_ball(plays[at]) }
}

// The play at `from` leaves its team with the ball for the next attempt, which is its own.
spec fn must_go_on(plays: [Play], start: Int, from: Int, next: Size) -> Bool {
  if from < 0 or not is_next_attempt(plays, from, next) { return false }
  play = plays[from]
  is_still_at_line = plays[next].action is :free_throw(_) and plays[next].time == play.time
  same_side_and_period(play, plays[next]) and match play.action {
    :rebound => true
    :shot(shot) => shot.is_made and is_still_at_line
    :free_throw(throw) => is_still_at_line
      or throw.attempt < throw.attempts
      or throw.foul is :flagrant
      or (throw.is_made and has_had_flagrant(plays, start, from))
    else => false
  }
}

// The possession that began at `start` has had a flagrant foul's free throw at this play's
// stoppage.
spec fn has_had_flagrant(plays: [Play], start: Int, at: Int) -> Bool {
  0 <= start
    and at < plays.size
    and any earlier in start..at { is_flagrant_throw(plays[earlier], plays[at].time) }
}

spec fn is_flagrant_throw(play: Play, time: GameTime) -> Bool {
  play.action is :free_throw(throw) and throw.foul is :flagrant and play.time == time
}

spec fn is_closing_score(play: Play, is_after_flagrant: Bool) -> Bool {
  match play.action {
    :shot(shot) => shot.is_made
    :free_throw(throw) => throw.is_made
      and throw.foul is :personal
      and throw.attempt == throw.attempts
      and not is_after_flagrant
    else => false
  }
}

spec fn same_side_and_period(a: Play, b: Play) -> Bool {
  a.side == b.side and a.time.period == b.time.period
}

spec fn is_miss(play: Play) -> Bool {
  match play.action {
    :shot(shot) => not shot.is_made
    :free_throw(throw) => not throw.is_made and throw.foul is not :technical
    else => false
  }
}

// True of the side's own rebounds, a dead ball's after a foul, and substitutions, fouls and
// technical free throws.
spec fn leaves_ball_with(side: Side, plays: [Play], at: Int) -> Bool {
  play = plays.get(at) else return false
  not needs_ball(play)
    and (play.action is not :rebound or play.side == side or is_after_whistle(plays, at))
}

// The play at `at` is by the team that missed at `miss`, and nothing between them took the ball.
spec fn follows_own_miss(plays: [Play], miss: Int, at: Int) -> Bool {
  is_open_miss(plays, miss, at) and at < plays.size and same_side_and_period(plays[miss], plays[at])
}

// The play at `at` is the next attempt of the team that missed at `miss`, which has kept the ball.
pub spec fn is_second_chance(plays: [Play], miss: Int, at: Int) -> Bool {
  follows_own_miss(plays, miss, at) and needs_ball(plays[at])
}

spec fn is_open_miss(plays: [Play], miss: Int, until: Int) -> Bool {
  0 <= miss < until <= plays.size and is_miss(plays[miss]) and every between in miss + 1..until {
    plays[between].time.period == plays[miss].time.period
      and leaves_ball_with(plays[miss].side, plays, between)
  }
}
