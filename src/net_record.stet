// What `net` adds up for each team: its offense, defense and time, by lineup.
import ./court { Lineup }
import ./credit { Count, Credit, Measure, Tally, credits_all_points }
import ./defense
import ./games { Game, Side }
import ./ledger { Ledger }
import ./minutes { Timesheet }
import ./ratings { Rating }

// What was done in some time on court. `defense` has the opponents' points and possessions.
pub data Totals { tenths: Int = 0, offense: Tally = Tally {}, defense: Tally = Tally {} }

// This lets one claim cover all five of a Totals' numbers.
pub type Column = time | offense(Measure) | defense(Measure)

pub spec fn Totals.amount(self, column: Column) -> Int {
  match column {
    :time => @tenths
    :offense(measure) => @offense.amount(measure)
    :defense(measure) => @defense.amount(measure)
  }
}

pub fn Totals.plus(self, other: Totals) -> Totals {
  Totals {
    tenths: @tenths + other.tenths,
    offense: @offense.plus(other.offense),
    defense: @defense.plus(other.defense),
  }
}

pub fn Totals.minus(self, other: Totals) -> Totals {
  Totals {
    tenths: @tenths - other.tenths,
    offense: @offense.minus(other.offense),
    defense: @defense.minus(other.defense),
  }
}

pub fn Totals.net(self) -> Rating? {
  claim (result is none) == (@offense.possessions <= 0 or @defense.possessions <= 0)
  claim if ratings.rating(@offense) is some(scored) and ratings.rating(@defense) is some(allowed) {
    result is some(net) and net.units == scored.units - allowed.units
  }

  ratings.difference(ratings.rating(@offense), ratings.rating(@defense))
}

// `score` and `allowed` are the sums of the final scores that the log gives for this team and for
// its opponents.
pub type NetRecord {
  pub readonly games: Int = 0,
  pub readonly score: Int = 0,
  pub readonly allowed: Int = 0,
  pub readonly offense: Ledger = Ledger.new(),
  pub readonly defense: Ledger = Ledger.new(),
  pub readonly time: Timesheet = Timesheet.new(),
}
  // At each end, the lineups' points and the unassigned ones add up to the final scores.
  claim @offense.total(:points) == @score
  claim @defense.total(:points) == @allowed

pub fn NetRecord.new() -> NetRecord { NetRecord {} }

// The record has gained one side's part in a game, and nothing else.
pub spec fn NetRecord.has_gained(
  self,
  before: NetRecord,
  game: Game,
  side: Side,
  count: Count,
  charges: [Credit],
) -> Bool {
  opaque
  opponents_possessions = credit.side_total(count.credits, side.opponent(), :possessions)
  @games == before.games + 1
    and @score == before.score + game.team(side).final_score
    and @allowed == before.allowed + game.team(side.opponent()).final_score
    and @offense.has_gained(before.offense, count.credits, side)
    and @defense.has_gained(before.defense, charges, side)
    and @defense.total(:possessions) == before.defense.total(:possessions) + opponents_possessions
    and @time.has_gained(before.time, game.plays, count.courts, side)
    and @time.total() == before.time.total() + minutes.length(game.plays)
}

pub fn NetRecord.add_game(edit self, game: Game, side: Side, count: Count, charges: [Credit]) {
  proved require credits_all_points(game.plays, count.credits)
  proved require defense.are_opposite(count.credits, charges)
  proved require every either: Side { game.points_scored(either) == game.team(either).final_score }
  claim @has_gained(old self, game, side, count, charges)

  prove credit.side_total(count.credits, side.opponent(), :points)
    == game.points_scored(side.opponent())
  proof defense.charges_all_credits(count.credits, charges, side)
  @offense.add_side(count.credits, side)
  @defense.add_side(charges, side)
  @time.add_game(game.plays, count.courts, side)
  @games += 1
  @score += game.team(side).final_score
  @allowed += game.team(side.opponent()).final_score
}

// With no lineup, returns what's unassigned.
pub fn NetRecord.totals(self, lineup: Lineup?) -> Totals {
  claim result.tenths == @time.row(lineup)
  claim result.offense == @offense.row(lineup) and result.defense == @defense.row(lineup)

  five = lineup else return Totals {
    tenths: @time.unassigned,
    offense: @offense.unassigned,
    defense: @defense.unassigned,
  }

  Totals {
    tenths: @time.tenths(five),
    offense: @offense.tally(five),
    defense: @defense.tally(five),
  }
}

pub fn NetRecord.sum(self, lineups: [Lineup]) -> Totals {
  claim every column: Column {
    result.amount(column) == lineups.sum(lineup => @totals(lineup).amount(column))
  }

  var sum = Totals {}
  for lineup in lineups { sum = sum.plus(@totals(lineup)) }
  sum
}

// Returns the lineups that have any time, points or possessions, by most time and then by name.
pub fn NetRecord.lineups(self) -> List<Lineup> {
  claim result.all_distinct(lineup => lineup)
  claim every lineup: Lineup { result.has(lineup) or @totals(lineup) == Totals {} }

  var found =
    Set.of(@time.lineups.keys() + @offense.lineups.keys() + @defense.lineups.keys()).keys()
  found.sort_by(lineup => (-@time.tenths(lineup), lineup.players))
  found
}
