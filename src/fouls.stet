// Finds the foul that a free throw was awarded for.
import ./games { FoulKind, FreeThrow, Play, Side }

// The clock is stopped from a foul until its last free throw, so they share a time.
pub spec fn could_award(foul: Play, shot: Play) -> Bool {
  foul.action is :foul(kind)
    and shot.action is :free_throw(throw)
    and kind == throw.foul
    and foul.side != shot.side
    and foul.time == shot.time
}

// There's been no foul that could award this free throw since the clock stopped.
pub spec fn is_missing(plays: [Play], at: Int) -> Bool {
  0 <= at < plays.size and every foul in 0..at {
    if could_award(plays[foul], plays[at]) {
      any between in foul..at { plays[between].time != plays[at].time }
    }
  }
}

// A free throw was earned at a foul that could award it, and any other play where it was made.
pub spec fn is_earned_at(plays: [Play], at: Int, moment: Size?) -> Bool {
  play = plays.get(at) else return false
  position = moment else return play.action is :free_throw(_) and is_missing(plays, at)
  if play.action is not :free_throw(_) { return position == at }
  position < at and could_award(plays[position], play)
}

pub spec fn are_earned_at(plays: [Play], moments: [Size?]) -> Bool {
  moments.size == plays.size and every at in 0..plays.size { is_earned_at(plays, at, moments[at]) }
}

// For each play, returns the position whose court decides who gets it. For a free throw that's its
// foul, or none if the log lacks it.
pub fn earned_at(plays: [Play]) -> List<Size?> {
  claim are_earned_at(plays, result)

  var moments = List<Size?>.filled_by(plays.size, at => at)
  for side in [Side.first, :second] {
    for kind in [FoulKind.personal, :technical, :flagrant] {
      match_fouls(edit moments, plays, Award { side, kind })
    }
  }

  moments
}

// One side's free throws of one kind, which are matched to their fouls apart from all the others.
data Award { side: Side, kind: FoulKind }

fn Award.is_given_by(self, play: Play) -> Bool {
  play.side != @side and play.action == :foul(@kind)
}

fn Award.free_throw_in(self, play: Play) -> FreeThrow? {
  :free_throw(throw) = play.action else return none
  if play.side == @side and throw.foul == @kind { throw } else { none }
}

// A stoppage can have several fouls, so this gives each trip to the line its own.
fn match_fouls(edit moments: List<Size?>, plays: [Play], award: Award) {
  require moments.size == plays.size
  claim moments.size == plays.size
  claim every at, play in plays {
    if award.free_throw_in(play) is none {
      moments[at] == (old moments)[at]
    } else {
      is_earned_at(plays, at, moments[at])
    }
  }

  var waiting = Deque<Size>(), current: Size? = none
  spec var start = 0
  for at, play in plays {
    invariant moments.size == plays.size
    invariant every other in 0..plays.size {
      if other >= at or award.free_throw_in(plays[other]) is none {
        moments[other] == (old moments)[other]
      } else {
        is_earned_at(plays, other, moments[other])
      }
    }

    invariant start == 0 or (0 < start < at and plays[start - 1].time != plays[start].time)
    invariant every done in start..at { plays[done].time == plays[start].time }
    invariant every foul in waiting { start <= foul < at and award.is_given_by(plays[foul]) }
    invariant if current is some(foul) { start <= foul < at and award.is_given_by(plays[foul]) }
    invariant if current is none and waiting.is_empty() {
      every done in start..at { not award.is_given_by(plays[done]) }
    }

    if at > 0 and plays[at - 1].time != play.time {
      waiting.clear()
      current = none
      spec start = at
    }

    if award.is_given_by(play) { waiting.push_back(at) }
    throw = award.free_throw_in(play) else continue
    if (throw.attempt == 1 or current is none) and not waiting.is_empty() {
      // Technical and flagrant fouls are shot in order. But many personal fouls award nothing, so
      // it's the latest that sent the shooter to the line.
      current = if award.kind is :personal { waiting.pop_back() } else { waiting.pop_front() }
    }

    moments[at] = current
  }
}
