// Finds the foul that a free throw was awarded for.
import ./games { FoulKind, FreeThrow, Play, Side }

// The clock is stopped from a foul until its last free throw, so they share a time.
pub spec fn could_award(foul: Play, shot: Play) -> Bool {
  foul.action is :foul(kind)
    and shot.action is :free_throw(throw)
    and kind == throw.foul
    and foul.side != shot.side
    and foul.time == shot.time
}

// There's been no foul that could award this free throw since the clock stopped.
pub spec fn is_missing(plays: [Play], at: Int) -> Bool {
  0 <= at < plays.size and every foul in 0..at {
    if could_award(plays[foul], plays[at]) {
      any between in foul..at { plays[between].time != plays[at].time }
    }
  }
}

// A free throw was earned at a foul that could award it, and any other play where it was made.
pub spec fn is_earned_at(plays: [Play], at: Int, moment: Size?) -> Bool {
  play = plays.get(at) else return false
  position = moment else return play.action is :free_throw(_) and is_missing(plays, at)
  if play.action is not :free_throw(_) { return position == at }
  position < at and could_award(plays[position], play)
}

pub spec fn are_earned_at(plays: [Play], moments: [Size?]) -> Bool {
  moments.size == plays.size and every at in 0..plays.size { is_earned_at(plays, at, moments[at]) }
}

// For each play, returns the position whose court decides who gets it. For a free throw that's its
// foul, or none if the log lacks it.
pub fn earned_at(plays: [Play]) -> List<Size?> {
  claim are_earned_at(plays, result)

  var moments = List<Size?>.filled_by(plays.size, at => at)
  for side in [Side.first, :second] {
    for kind in [FoulKind.personal, :technical, :flagrant] {
      match_fouls(edit moments, plays, Award { side, kind })
    }
  }

  moments
}

// One side's free throws of one kind, which are matched to their fouls apart from all the others.
data Award { side: Side, kind: FoulKind }

fn Award.is_given_by(self, play: Play) -> Bool {
  play.side != @side and play.action == :foul(@kind)
}

fn Award.free_throw_in(self, play: Play) -> FreeThrow? {
  :free_throw(throw) = play.action else return none
  if play.side == @side and throw.foul == @kind { throw } else { none }
}

fn starts_stoppage(plays: [Play], at: Size) -> Bool {
  at == 0 or plays[at - 1].time != plays[at].time
}

// Returns the first free throw that the log has of each trip to the line.
fn trip_starts(plays: [Play], award: Award) -> Set<Size> {
  var starts = Set<Size>(), is_in_trip = false, has_new_foul = false
  for at, play in plays {
    if starts_stoppage(plays, at) { is_in_trip = false }
    if award.is_given_by(play) and not is_in_trip { has_new_foul = true }
    throw = award.free_throw_in(play) else continue
    if throw.attempt == 1 or has_new_foul { starts.add(at) }
    is_in_trip = throw.attempt < throw.attempts
    has_new_foul = false
  }

  starts
}

// Many personal fouls award nothing. Returns those that are left if a stoppage's trips take the
// latest that they can.
fn idle_fouls(plays: [Play], award: Award, trips: Set<Size>) -> Set<Size> {
  if award.kind is not :personal { return Set() }

  var idle = Set<Size>(), unmatched_trips = 0
  for at, play in reverse plays {
    if trips.has(at) { unmatched_trips += 1 }
    if award.is_given_by(play) {
      if unmatched_trips == 0 { idle.add(at) } else { unmatched_trips -= 1 }
    }

    if starts_stoppage(plays, at) { unmatched_trips = 0 }
  }

  idle
}

// A stoppage can have several fouls, whose trips to the line are taken in order.
fn match_fouls(edit moments: List<Size?>, plays: [Play], award: Award) {
  require moments.size == plays.size
  claim moments.size == plays.size
  claim every at, play in plays {
    if award.free_throw_in(play) is none {
      moments[at] == (old moments)[at]
    } else {
      is_earned_at(plays, at, moments[at])
    }
  }

  trips = trip_starts(plays, award)
  idle = idle_fouls(plays, award, trips)
  var waiting = Deque<Size>(), current: Size? = none
  spec var start = 0
  for at, play in plays {
    invariant every other in 0..plays.size {
      if other >= at or award.free_throw_in(plays[other]) is none {
        moments[other] == (old moments)[other]
      } else {
        is_earned_at(plays, other, moments[other])
      }
    }

    invariant start == 0 or (0 < start < at and plays[start - 1].time != plays[start].time)
    invariant every done in start..at { plays[done].time == plays[start].time }
    invariant every foul in waiting { start <= foul < at and award.is_given_by(plays[foul]) }
    invariant if current is some(foul) { start <= foul < at and award.is_given_by(plays[foul]) }
    invariant if current is none and waiting.is_empty() {
      every done in start..at { not award.is_given_by(plays[done]) }
    }

    if starts_stoppage(plays, at) {
      waiting.clear()
      current = none
      spec start = at
    }

    if award.is_given_by(play) {
      if waiting.last() is some(earlier) and idle.has(earlier) { waiting.pop_back() }
      waiting.push_back(at)
    }

    if award.free_throw_in(play) is none { continue }
    if trips.has(at) or current is none { current = waiting.pop_front() else current }
    moments[at] = current
  }
}
