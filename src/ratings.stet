// Adds up each team's credits, by lineup, over any number of games.
import ./court { Lineup }
import ./credit { Credit, Tally, credits_all_points }
import ./games { Game, Side }

pub type Ledger {
  pub readonly lineups: Map<Lineup, Tally> = Map(),
  pub readonly unassigned: Tally = Tally {},
}

spec fn Ledger.points(self) -> Int {
  @lineups.values().sum(tally => tally.points) + @unassigned.points
}

pub fn Ledger.tally(self, lineup: Lineup) -> Tally { @lineups.get(lineup) else Tally {} }

fn Ledger.add(edit self, given: Credit) {
  claim @points() == (old self).points() + given.tally.points
  claim every lineup: Lineup {
    if given.lineup != lineup { @tally(lineup) == (old self).tally(lineup) }
  }

  if given.tally == Tally {} { return }
  if given.lineup is some(lineup) {
    @lineups[lineup] = @tally(lineup).plus(given.tally)
  } else {
    @unassigned = @unassigned.plus(given.tally)
  }
}

// `score` is the sum of the final scores that the log gives for this team.
pub type TeamRecord {
  pub readonly games: Int = 0,
  pub readonly score: Int = 0,
  pub readonly counted: Ledger = Ledger {},
  pub readonly estimated: Ledger = Ledger {},
}
  // The points credited to a team's lineups, plus its unassigned points, equal its final score.
  claim @counted.points() == @score

pub fn TeamRecord.new() -> TeamRecord { TeamRecord {} }

pub fn TeamRecord.add_game(
  edit self,
  game: Game,
  side: Side,
  counted: [Credit],
  estimated: [Credit],
) {
  proved require credits_all_points(game.plays, counted)
  proved require game.points_scored(side) == game.team(side).final_score
  claim @score == old @score + game.team(side).final_score

  for at, given in counted {
    invariant @counted.points() == @score + game.plays[..at].sum(play => play.points_for(side))

    if given.side == side { @counted.add(given) }
  }

  for given in estimated {
    if given.side == side { @estimated.add(given) }
  }

  @games += 1
  @score += game.team(side).final_score
}

// Points per possession.
pub type Rating = Decimal(3)

// Returns none if there are no possessions. The formula can even give fewer than none, to a lineup
// that only rebounds another's miss.
pub fn rating(tally: Tally) -> Rating? {
  if tally.possessions <= 0 { return none }
  Rating.from_ratio(tally.points * 100, tally.possessions.units, :half_even)
    else panic("a log's points are too few to overflow a rating")
}
