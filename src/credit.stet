// Decides which lineup each play counts for, in the new way and in the old.
part proofs/credit

import ./court { Court, Lineup }
import ./fouls
import ./games { Play, Side }
import ./old_module { Estimate }
import ./possessions { Passage }
import ./rebounds

// Counted possessions are whole, but the formula's aren't.
pub type Possessions = Decimal(2)

pub data Tally { points: Int = 0, possessions: Possessions = 0 }

// This lets one claim cover both of a Tally's numbers.
pub type Measure = points | possessions

pub spec fn Tally.amount(self, measure: Measure) -> Int {
  if measure is :points { @points } else { @possessions.units }
}

pub fn Tally.plus(self, other: Tally) -> Tally {
  Tally { points: @points + other.points, possessions: @possessions + other.possessions }
}

pub fn Tally.minus(self, other: Tally) -> Tally {
  Tally { points: @points - other.points, possessions: @possessions - other.possessions }
}

// What one play adds to a lineup. With no lineup, it's unassigned.
pub data Credit { side: Side, lineup: Lineup?, tally: Tally }

pub spec fn Credit.amount_for(self, side: Side, lineup: Lineup?, measure: Measure) -> Int {
  if @side == side and @lineup == lineup { @tally.amount(measure) } else { 0 }
}

pub spec fn total(credits: [Credit], side: Side, lineup: Lineup?, measure: Measure) -> Int {
  credits.sum(given => given.amount_for(side, lineup, measure))
}

// All that a side is given, whether it goes to a lineup or not.
pub spec fn side_total(credits: [Credit], side: Side, measure: Measure) -> Int {
  credits.sum(given => if given.side == side { given.tally.amount(measure) } else { 0 })
}

// A game as the new rules see it, with a court, a deciding position and a credit for each play.
pub data Count {
  courts: List<Court>,
  earned_at: List<Size?>,
  passages: List<Passage>,
  credits: List<Credit>,
}

// Each play's points are credited once, to the side that scored them.
pub spec fn credits_all_points(plays: [Play], credits: [Credit]) -> Bool {
  credits.size == plays.size and every at in 0..plays.size {
    credits[at].side == plays[at].side and credits[at].tally.points == plays[at].points()
  }
}

// A free throw counts for the lineup at its foul, and any other play for the one on court.
spec fn is_due(plays: [Play], courts: [Court], at: Int, lineup: Lineup?) -> Bool {
  if not (0 <= at < plays.size == courts.size) { return false }
  play = plays[at]
  if play.action is not :free_throw(_) { return lineup == courts[at].rated_lineup(play.side) }

  (lineup is none and fouls.is_missing(plays, at)) or any foul in 0..at {
    fouls.could_award(plays[foul], play) and lineup == courts[foul].rated_lineup(play.side)
  }
}

// Each credit is for its side's lineup on the court at its moment, and is unassigned if it has
// none.
pub spec fn are_decided_at(credits: [Credit], courts: [Court], moments: [Size?]) -> Bool {
  credits.size <= moments.size and every at, given in credits {
    if moments[at] is some(moment) {
      moment < courts.size and given.lineup == courts[moment].rated_lineup(given.side)
    } else {
      given.lineup is none
    }
  }
}

// A shot, a rebound or a turnover that names its player can only be for a lineup that she's in.
spec fn could_have_made(lineup: Lineup, play: Play) -> Bool {
  play.action is not :shot(_) | :rebound | :turnover
    or play.player == ""
    or play.player == "?"
    or lineup.players.has(play.player)
}

// A possession is counted at just one of its plays, and any other passage at none.
spec fn is_counted_once(plays: [Play], passage: Passage, credits: [Credit]) -> Bool {
  opaque
  if not possessions.is_ascending_below(passage.positions, credits.size) { return false }
  if not passage.is_possession {
    return every at in passage.positions { credits[at].tally.possessions == 0 }
  }

  lineups = credits.map(given => given.lineup)
  any carrier in passage.positions {
    carries_count(plays, lineups, passage, carrier) and every at in passage.positions {
      credits[at].tally.possessions == if at == carrier { 1 } else { 0 }
    }
  }
}

// The play is a basket that counts for a lineup, and the rest of its possession is only unassigned
// free throws at that stoppage.
spec fn is_closing_basket(plays: [Play], lineups: [Lineup?], passage: Passage, at: Size) -> Bool {
  at < plays.size == lineups.size
    and plays[at].action is :shot(shot)
    and shot.is_made
    and lineups[at] is not none
    and every later in passage.positions {
      later <= at
        or (later < plays.size
          and plays[later].action is :free_throw(_)
          and plays[later].time == plays[at].time
          and lineups[later] is none)
    }
}

// A possession goes with its closing basket, or else by its last play.
spec fn carries_count(plays: [Play], lineups: [Lineup?], passage: Passage, at: Size) -> Bool {
  if any basket in passage.positions { is_closing_basket(plays, lineups, passage, basket) } {
    is_closing_basket(plays, lineups, passage, at)
  } else {
    at == passage.positions.last()
  }
}

// No possession is counted at a miss, or at its offensive rebound, if the team gets to try again.
spec fn counts_no_second_chance(plays: [Play], credits: [Credit]) -> Bool {
  credits.size == plays.size and every next in 0..plays.size {
    every miss in 0..next {
      if possessions.is_second_chance(plays, miss, next) {
        every at in miss..next { credits[at].tally.possessions == 0 }
      }
    }
  }
}

pub fn count(plays: [Play]) -> Count {
  claim credits_all_points(plays, result.credits)
  claim result.courts == court.follow(plays)
  claim every at in 0..plays.size { is_due(plays, result.courts, at, result.credits[at].lineup) }
  claim fouls.are_earned_at(plays, result.earned_at)
  claim are_decided_at(result.credits, result.courts, result.earned_at)
  claim result.passages == possessions.divide(plays)
  claim possessions.is_partition(result.passages, plays.size)
  claim every passage in result.passages { possessions.has_fitting_plays(plays, passage) }
  claim every passage in result.passages { is_counted_once(plays, passage, result.credits) }
  claim counts_no_second_chance(plays, result.credits)

  // No lineup is rated on what someone else did.
  claim every at, play in plays {
    if result.credits[at].lineup is some(five) { could_have_made(five, play) }
  }

  // Getting the ball is no possession when there's no time left to use it.
  claim every at, play in plays {
    if rebounds.is_rebound_at_buzzer(play) { result.credits[at].tally.possessions == 0 }
  }

  courts = court.follow(plays)
  passages = possessions.divide(plays)
  earned_at = fouls.earned_at(plays)
  lineups = List.filled_by(plays.size, at => {
    if earned_at[at] is some(moment) { courts[moment].rated_lineup(plays[at].side) } else { none }
  })

  carriers = carrying_plays(plays, lineups, passages)

  var credits = List<Credit>()
  for at, play in plays {
    invariant credits_all_points(plays[..at], credits)
    invariant every done in 0..at { is_due(plays, courts, done, credits[done].lineup) }
    invariant are_decided_at(credits, courts, earned_at)
    invariant every done in 0..at { credits[done].lineup == lineups[done] }
    invariant every done in 0..at {
      credits[done].tally.possessions == if carriers.has(done) { 1 } else { 0 }
    }

    tally = Tally { points: play.points(), possessions: if carriers.has(at) { 1 } else { 0 } }
    credits.push(Credit { side: play.side, lineup: lineups[at], tally })
  }

  prove credits.map(given => given.lineup) == lineups
  prove every passage in passages { is_counted_once(plays, passage, credits) } by {
    one_play_carries_count(plays, lineups, passage, credits, carrying_play(plays, lineups, passage))
  }

  proof second_chances_are_free(plays, passages, credits)
  Count { courts, earned_at, passages, credits }
}

fn carrying_plays(plays: [Play], lineups: [Lineup?], passages: [Passage]) -> Set<Size> {
  proved require lineups.size == plays.size
  proved require possessions.is_partition(passages, plays.size)
  claim every passage in passages {
    carrying_play(plays, lineups, passage) returns _ and every at in passage.positions {
      result.has(at) == (carrying_play(plays, lineups, passage) == at)
    }
  }

  var carriers = Set<Size>()
  for index, passage in passages {
    invariant every later in index..passages.size {
      every at in passages[later].positions { not carriers.has(at) }
    }

    invariant every done in 0..index {
      carrying_play(plays, lineups, passages[done]) returns _
        and every at in passages[done].positions {
          carriers.has(at) == (carrying_play(plays, lineups, passages[done]) == at)
        }
    }

    if carrying_play(plays, lineups, passage) is some(at) { carriers.add(at) }
  }

  carriers
}

// Returns the play that carries a possession's count, which is normally its last.
fn carrying_play(plays: [Play], lineups: [Lineup?], passage: Passage) -> Size? {
  proved require lineups.size == plays.size
  proved require possessions.is_ascending_below(passage.positions, plays.size)
  claim (result is not none) == passage.is_possession
  claim if result is some(at) {
    passage.positions.has(at) and carries_count(plays, lineups, passage, at)
  }

  if not passage.is_possession { return none }
  last = try passage.positions.last()

  // Unassigned free throws mustn't take the possession away from a basket that's rated.
  placed = passage.positions.last_where(at => {
    plays[at].action is not :free_throw(_)
      or lineups[at] is not none
      or plays[at].time != plays[last].time
  }) else last

  is_rated_basket =
    plays[placed].action is :shot(shot) and shot.is_made and lineups[placed] is not none
  if is_rated_basket and plays[placed].time == plays[last].time { placed } else { last }
}

// Returns the old module's answers as credits. A group that isn't five known players is unassigned.
pub fn from_estimates(plays: [Play], estimates: [Estimate]) -> List<Credit> {
  require estimates.size == plays.size
  claim result.size == plays.size
  claim every at, given in result {
    given.side == plays[at].side
      and given.lineup == Lineup.from_players(estimates[at].players)
      and given.tally.points == estimates[at].points
      and given.tally.possessions.units == estimates[at].hundredths
  }

  List.filled_by(plays.size, at => {
    estimate = estimates[at]
    tally = Tally { points: estimate.points, possessions: Possessions.units(estimate.hundredths) }
    Credit { side: plays[at].side, lineup: Lineup.from_players(estimate.players), tally }
  })
}
