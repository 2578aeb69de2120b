// An attempt is a shot, a turnover, or a free throw that isn't a technical's. Only the team that
// has the ball can make one.
import ./games { Play }

pub spec fn needs_ball(play: Play) -> Bool {
  match play.action {
    :shot(_) | :turnover => true
    :free_throw(throw) => throw.foul is not :technical
    else => false
  }
}

pub spec fn is_next_attempt(plays: [Play], at: Int, next: Size?) -> Bool {
  end = next else plays.size
  (next is none or (at < end < plays.size and needs_ball(plays[end])))
    and every between in 0..end { between <= at or not needs_ball(plays[between]) }
}

pub fn is_attempt(play: Play) -> Bool {
  claim result == needs_ball(play)

  play.action is :shot(_) | :turnover
    or (play.action is :free_throw(throw) and throw.foul is not :technical)
}

// For each play, returns the position of the first attempt after it, by either team.
pub fn next_attempts(plays: [Play]) -> List<Size?> {
  claim result.size == plays.size
  claim every at in 0..plays.size { is_next_attempt(plays, at, result[at]) }

  var found = List<Size?>.filled(plays.size, none), next: Size? = none
  for at in reverse 0..plays.size {
    invariant is_next_attempt(plays, at - 1, next)

    found[at] = next
    if is_attempt(plays[at]) { next = at }
  }

  found
}
