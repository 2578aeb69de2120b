// Divides a game into possessions, each of which is one team's turn with the ball.
import ./games { Play, Side }

// Plays that are counted together, by their positions. It's a possession, or else a single play
// that's outside any, such as a substitution or a technical free throw.
pub data Passage { positions: List<Size>, is_possession: Bool }

// Puts each play in one passage.
pub fn divide(plays: [Play]) -> List<Passage> {
  var passages = Map<Size, Passage>()
  for at, start in starts(plays) {
    empty = Passage { positions: [], is_possession: start is not none }
    passages.get_or_insert(start else at, empty).positions.push(at)
  }

  passages.values()
}

// Where a team's play leaves the ball.
type Ball = held | loose | scored | lost

fn ball_after(play: Play) -> Ball {
  match play.action {
    :shot(shot) => if shot.is_made { :scored } else { :loose }
    // After a flagrant foul's free throws, the team keeps the ball.
    :free_throw(throw) if throw.foul is :personal and throw.attempt == throw.attempts => {
      if throw.is_made { :scored } else { :loose }
    }
    :turnover => :lost
    else => :held
  }
}

type Role = begins | continues | outside

// `latest` is the last play that was part of a possession.
fn role(play: Play, latest: read Play?) -> Role {
  var ball = Ball.lost, is_ours = false, is_same_stoppage = false
  if latest is some(last) and last.time.period == play.time.period {
    ball = ball_after(last)
    is_ours = last.side == play.side
    is_same_stoppage = last.time == play.time
  }

  has_ball = is_ours and ball is :held | :loose
  match play.action {
    :shot(_) | :turnover => if has_ball { :continues } else { :begins }
    :free_throw(throw) => {
      if throw.foul is :technical { return :outside }
      is_bonus = is_ours and ball is :scored and is_same_stoppage
      if has_ball or is_bonus { :continues } else { :begins }
    }
    :rebound => {
      // Scorers log a rebound for every miss, even between free throws or after the buzzer.
      if ball is not :loose { return :outside }
      if is_ours { :continues } else if play.time.tenths_left > 0 { :begins } else { :outside }
    }
    :lineup(_) | :substitution(_, _) | :foul(_) => :outside
  }
}

// Scorers give a missed technical's rebound to the shooter's team, whoever really gets the ball.
fn is_rebound_of_technical(plays: [Play], at: Size) -> Bool {
  previous = plays.get(at - 1) else return false
  :free_throw(throw) = previous.action else return false
  throw.foul is :technical
    and not throw.is_made
    and plays[at].action is :rebound
    and plays[at].side == previous.side
}

// For each play, returns the position at which its possession began, or none if it's outside any.
fn starts(plays: [Play]) -> List<Size?> {
  claim result.size == plays.size
  claim every at in 0..plays.size {
    if needs_ball(plays[at]) { result[at] is not none }
  }

  // A possession is one team's, within one period.
  claim every at in 0..plays.size {
    if result[at] is some(start) {
      start <= at and same_side_and_period(plays[start], plays[at])
    }
  }

  // An offensive rebound continues the possession of the miss, and so does the play that follows.
  claim every at in 0..plays.size {
    every miss in 0..at {
      if follows_own_miss(plays, miss, at) { result[at] is none or result[at] == result[miss] }
    }
  }

  var found = List<Size?>(), start: Size = 0, latest: Size? = none
  for at, play in plays {
    invariant found.size == at
    invariant if latest is some(last) {
      start <= last < at and same_side_and_period(plays[start], plays[last])
    }

    invariant every miss in 0..at {
      if is_open_miss(plays, miss, at) {
        found[miss] == start
          and latest is some(last)
          and same_side_and_period(plays[miss], plays[last])
          and (last == miss or plays[last].action is :rebound)
      }
    }

    part = if is_rebound_of_technical(plays, at) {
      Role.outside
    } else if latest is some(last) {
      role(play, plays[last])
    } else {
      role(play, none)
    }

    if part is :begins { start = at }
    if part is :outside {
      found.push(none)
    } else {
      found.push(start)
      latest = at
    }
  }

  found
}

spec fn same_side_and_period(a: Play, b: Play) -> Bool {
  a.side == b.side and a.time.period == b.time.period
}

spec fn needs_ball(play: Play) -> Bool {
  match play.action {
    :shot(_) | :turnover => true
    :free_throw(throw) => throw.foul is not :technical
    else => false
  }
}

spec fn is_miss(play: Play) -> Bool {
  match play.action {
    :shot(shot) => not shot.is_made
    :free_throw(throw) => not throw.is_made and throw.foul is not :technical
    else => false
  }
}

// True of the side's own rebounds, and of substitutions, fouls and technical free throws.
spec fn leaves_ball_with(side: Side, play: Play) -> Bool {
  not needs_ball(play) and (play.action is not :rebound or play.side == side)
}

// The play at `at` is by the team that missed at `miss`, and nothing between them took the ball.
spec fn follows_own_miss(plays: [Play], miss: Int, at: Int) -> Bool {
  is_open_miss(plays, miss, at) and at < plays.size and same_side_and_period(plays[miss], plays[at])
}

spec fn is_open_miss(plays: [Play], miss: Int, until: Int) -> Bool {
  0 <= miss < until <= plays.size and is_miss(plays[miss]) and every between in miss + 1..until {
    plays[between].time.period == plays[miss].time.period
      and leaves_ball_with(plays[miss].side, plays[between])
  }
}
