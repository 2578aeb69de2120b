// Adds up each team's credits, by lineup, over any number of games.
import ./court { Lineup }
import ./credit { Credit, Measure, Tally, credits_all_points }
import ./games { Game, Side }

pub type Ledger {
  pub readonly lineups: Map<Lineup, Tally> = Map(),
  pub readonly unassigned: Tally = Tally {},
}

pub fn Ledger.new() -> Ledger { Ledger {} }

pub spec fn Ledger.total(self, measure: Measure) -> Int {
  @lineups.values().sum(tally => tally.amount(measure)) + @unassigned.amount(measure)
}

pub spec fn Ledger.row(self, lineup: Lineup?) -> Tally {
  if lineup is some(five) { @lineups.get(five) else Tally {} } else { @unassigned }
}

// Each lineup has gained just the points and possessions that this side's credits give it, and the
// credits with no lineup have gone to `unassigned`.
pub spec fn Ledger.has_gained(self, before: Ledger, credits: [Credit], side: Side) -> Bool {
  opaque
  every lineup: Lineup? {
    every measure: Measure {
      gain = credit.total(credits, side, lineup, measure)
      @row(lineup).amount(measure) == before.row(lineup).amount(measure) + gain
    }
  }
}

pub fn Ledger.tally(self, lineup: Lineup) -> Tally {
  claim result == @row(lineup)

  @lineups.get(lineup) else Tally {}
}

pub fn Ledger.sum(self, lineups: [Lineup]) -> Tally {
  claim every measure: Measure {
    result.amount(measure) == lineups.sum(lineup => @row(lineup).amount(measure))
  }

  var sum = Tally {}
  for lineup in lineups { sum = sum.plus(@tally(lineup)) }
  sum
}

fn Ledger.add(edit self, given: Credit) {
  claim every measure: Measure {
    @total(measure) == (old self).total(measure) + given.tally.amount(measure)
  }

  claim every lineup: Lineup? {
    every measure: Measure {
      gain = given.amount_for(given.side, lineup, measure)
      @row(lineup).amount(measure) == (old self).row(lineup).amount(measure) + gain
    }
  }

  if given.tally == Tally {} { return }
  if given.lineup is some(lineup) {
    @lineups[lineup] = @tally(lineup).plus(given.tally)
  } else {
    @unassigned = @unassigned.plus(given.tally)
  }
}

pub fn Ledger.add_side(edit self, credits: [Credit], side: Side) {
  claim @has_gained(old self, credits, side)
  claim every measure: Measure {
    @total(measure) == (old self).total(measure) + credit.side_total(credits, side, measure)
  }

  for given in credits {
    if given.side == side { @add(given) }
  }
}

// `score` is the sum of the final scores that the log gives for this team.
pub type TeamRecord {
  pub readonly games: Int = 0,
  pub readonly score: Int = 0,
  pub readonly counted: Ledger = Ledger {},
  pub readonly estimated: Ledger = Ledger {},
}
  // The points credited to a team's lineups, plus its unassigned points, equal its final score.
  claim @counted.total(:points) == @score

pub fn TeamRecord.new() -> TeamRecord { TeamRecord {} }

pub fn TeamRecord.add_game(
  edit self,
  game: Game,
  side: Side,
  counted: [Credit],
  estimated: [Credit],
) {
  proved require credits_all_points(game.plays, counted)
  proved require game.points_scored(side) == game.team(side).final_score
  claim @score == old @score + game.team(side).final_score
  claim @games == old @games + 1
  claim @counted.has_gained(old @counted, counted, side)
  claim @estimated.has_gained(old @estimated, estimated, side)

  @counted.add_side(counted, side)
  @estimated.add_side(estimated, side)
  @games += 1
  @score += game.team(side).final_score
}

// Points per possession.
pub type Rating = Decimal(3)

// Returns none if there are no possessions. The formula can even give fewer than none, to a lineup
// that only rebounds another's miss.
pub fn rating(tally: Tally) -> Rating? {
  claim (result is none) == (tally.possessions <= 0)

  // It's the nearest thousandth, and the even one of two that are equally near.
  claim if result is some(rated) {
    error = 2 * (rated.units * tally.possessions.units - tally.points * 100_000).abs()
    error < tally.possessions.units or (error == tally.possessions.units and rated.units % 2 == 0)
  }

  if tally.possessions <= 0 { return none }
  Rating.from_ratio(tally.points * 100, tally.possessions.units, :half_even)
    else panic("a log's points are too few to overflow a rating")
}

// This works on ratings as they're shown, so that a reader can check it by subtracting.
pub fn difference(rated: Rating?, other: Rating?) -> Rating? { try rated - try other }
