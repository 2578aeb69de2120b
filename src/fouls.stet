// Finds the foul that a free throw was awarded for.
import ./games { FreeThrow, Play }

// The clock is stopped from a foul until its last free throw, so they share a time.
pub spec fn could_award(foul: Play, shot: Play) -> Bool {
  foul.action is :foul(kind)
    and shot.action is :free_throw(throw)
    and kind == throw.foul
    and foul.side != shot.side
    and foul.time == shot.time
}

// There's been no foul that could award this free throw since the clock stopped.
pub spec fn is_missing(plays: [Play], at: Int) -> Bool {
  0 <= at < plays.size and every foul in 0..at {
    if could_award(plays[foul], plays[at]) {
      any between in foul..at { plays[between].time != plays[at].time }
    }
  }
}

// Returns the position of the foul behind the free throw at `at`, or none if the log lacks it.
pub fn find(plays: [Play], at: Size) -> Size? {
  require at < plays.size
  claim if result is some(foul) { foul < at and could_award(plays[foul], plays[at]) }
  claim if result is none { is_missing(plays, at) }

  shot = plays[at]
  :free_throw(throw) = shot.action else return none

  var start = at
  while start > 0 and plays[start - 1].time == shot.time { start -= 1 }

  // A stoppage can have several fouls, so replay it, and give each trip to the line its own.
  var waiting = List<Size>(), current: Size? = none
  for position in start..at + 1 {
    invariant every foul in waiting { foul < at and could_award(plays[foul], shot) }
    invariant if current is some(foul) { foul < at and could_award(plays[foul], shot) }
    invariant if current is none and (waiting.is_empty() or position > at) {
      every foul in start..position { not could_award(plays[foul], shot) }
    }

    play = plays[position]
    if play.side != shot.side {
      if play.action == :foul(throw.foul) { waiting.push(position) }
    } else if play.action is :free_throw(taken) and taken.foul == throw.foul {
      starts_trip = taken.attempt == 1 or current is none
      if starts_trip and not waiting.is_empty() {
        // Technical and flagrant fouls are shot in order. But many personal fouls award nothing, so
        // it's the latest that sent the shooter to the line.
        current = waiting.remove(if throw.foul is :personal { waiting.size - 1 } else { 0 })
      }
    }
  }

  current
}
