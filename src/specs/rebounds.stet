// The words that the claims about rebounds are written in. They use none of the code's helpers, so
// that one slip can't change both.
part of rebounds

// A play is marked just if it's the first rebound after a miss that could have won the ball.
pub spec fn marks_live_rebounds(plays: [Play], counted: [Bool]) -> Bool {
  counted.size <= plays.size and every at in 0..counted.size {
    counted[at] == any miss in 0..at {
      is_unclaimed(plays, counted, miss, at) and could_win(plays, miss, at)
    }
  }
}

// The play at `miss` left the ball loose, and no attempt or counted rebound follows before `until`.
spec fn is_unclaimed(plays: [Play], counted: [Bool], miss: Int, until: Int) -> Bool {
  0 <= miss < until <= counted.size <= plays.size
    and can_be_rebounded(plays[miss])
    and every between in miss + 1..until { not needs_ball(plays[between]) and not counted[between] }
}

spec fn can_be_rebounded(play: Play) -> Bool {
  (play.action is :shot(shot) and not shot.is_made)
    or (play.action is :free_throw(throw)
      and not throw.is_made
      and throw.foul is :personal
      and throw.attempt == throw.attempts)
}

// The play at `at` is a rebound in the period of the miss, with time left to use it, and isn't a
// technical's. If it's the defense's, the offense isn't waiting to shoot free throws.
spec fn could_win(plays: [Play], miss: Int, at: Int) -> Bool {
  if not (0 <= miss < at < plays.size) { return false }
  rebound = plays[at]
  has_time = not is_rebound_at_buzzer(rebound) or any next in at + 1..plays.size {
    is_next_attempt(plays, at, next)
      and plays[next].side == rebound.side
      and plays[next].time.period == rebound.time.period
  }

  rebound.action is :rebound
    and rebound.time.period == plays[miss].time.period
    and has_time
    and not follows_missed_technical(plays, at)
    and (rebound.side == plays[miss].side
      or not (is_after_whistle(plays, at) or has_another_trip(plays, miss)))
}

// The play's team has just missed a technical, with only fouls and changes of players since.
spec fn follows_missed_technical(plays: [Play], at: Int) -> Bool {
  at < plays.size and any shot in 0..at {
    plays[shot].action is :free_throw(throw)
      and throw.foul is :technical
      and not throw.is_made
      and plays[shot].side == plays[at].side
      and every between in shot + 1..at {
        plays[between].action is :foul(_) | :lineup(_) | :substitution(_, _)
      }
  }
}

// The play is a free throw, and so is the next attempt, which is the same team's at that stoppage.
spec fn has_another_trip(plays: [Play], at: Int) -> Bool {
  play = plays.get(at) else return false
  play.action is :free_throw(_) and any next in at + 1..plays.size {
    is_next_attempt(plays, at, next)
      and plays[next].action is :free_throw(_)
      and plays[next].side == play.side
      and plays[next].time == play.time
  }
}

pub spec fn is_rebound_at_buzzer(play: Play) -> Bool {
  play.action is :rebound and play.time.tenths_left == 0
}

// The play comes between its team's personal or flagrant foul and the other team's free throw, all
// at one stoppage, when nobody can win the ball.
pub spec fn is_after_whistle(plays: [Play], at: Int) -> Bool {
  opaque
  play = plays.get(at) else return false
  has_fouled = any foul in 0..at { stops_play(plays[foul], play.side, play.time) }
  has_fouled and any next in at + 1..plays.size {
    is_next_attempt(plays, at, next)
      and plays[next].action is :free_throw(_)
      and plays[next].side != play.side
      and plays[next].time == play.time
  }
}

spec fn stops_play(play: Play, side: Side, time: GameTime) -> Bool {
  play.action is :foul(:personal | :flagrant) and play.side == side and play.time == time
}

// `fouls` has the side and the time of each foul before `until` that stopped the play.
spec fn has_fouls_before(fouls: Set<(Side, GameTime)>, plays: [Play], until: Int) -> Bool {
  until <= plays.size and every side: Side {
    every time: GameTime {
      fouls.has((side, time)) == any foul in 0..until { stops_play(plays[foul], side, time) }
    }
  }
}
