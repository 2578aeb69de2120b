// Adds up one team's credits, by lineup, over any number of games.
import ./court { Lineup }
import ./credit { Credit, Measure, Tally }
import ./games { Side }

pub type Ledger {
  pub readonly lineups: Map<Lineup, Tally> = Map(),
  pub readonly unassigned: Tally = Tally {},
}

pub fn Ledger.new() -> Ledger { Ledger {} }

pub spec fn Ledger.total(self, measure: Measure) -> Int {
  @lineups.values().sum(tally => tally.amount(measure)) + @unassigned.amount(measure)
}

pub spec fn Ledger.row(self, lineup: Lineup?) -> Tally {
  if lineup is some(five) { @lineups.get(five) else Tally {} } else { @unassigned }
}

// Each lineup has gained just the points and possessions that this side's credits give it, and the
// credits with no lineup have gone to `unassigned`.
pub spec fn Ledger.has_gained(self, before: Ledger, credits: [Credit], side: Side) -> Bool {
  opaque
  every lineup: Lineup? {
    every measure: Measure {
      gain = credit.total(credits, side, lineup, measure)
      @row(lineup).amount(measure) == before.row(lineup).amount(measure) + gain
    }
  }
}

pub fn Ledger.tally(self, lineup: Lineup) -> Tally {
  claim result == @row(lineup)

  @lineups.get(lineup) else Tally {}
}

pub fn Ledger.sum(self, lineups: [Lineup]) -> Tally {
  claim every measure: Measure {
    result.amount(measure) == lineups.sum(lineup => @row(lineup).amount(measure))
  }

  var sum = Tally {}
  for lineup in lineups { sum = sum.plus(@tally(lineup)) }
  sum
}

fn Ledger.add(edit self, given: Credit) {
  claim every measure: Measure {
    @total(measure) == (old self).total(measure) + given.tally.amount(measure)
  }

  claim every lineup: Lineup? {
    every measure: Measure {
      gain = given.amount_for(given.side, lineup, measure)
      @row(lineup).amount(measure) == (old self).row(lineup).amount(measure) + gain
    }
  }

  if given.tally == Tally {} { return }
  if given.lineup is some(lineup) {
    @lineups[lineup] = @tally(lineup).plus(given.tally)
  } else {
    @unassigned = @unassigned.plus(given.tally)
  }
}

pub fn Ledger.add_side(edit self, credits: [Credit], side: Side) {
  claim @has_gained(old self, credits, side)
  claim every measure: Measure {
    @total(measure) == (old self).total(measure) + credit.side_total(credits, side, measure)
  }

  for given in credits {
    if given.side == side { @add(given) }
  }
}
