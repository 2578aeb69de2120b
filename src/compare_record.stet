// What `compare` adds up for each team: its credits by the new rules and by the old.
import ./credit { Credit }
import ./games { Game, Side }
import ./ledger { Ledger }

// `score` is the sum of the final scores that the log gives for this team.
pub type CompareRecord {
  pub readonly games: Int = 0,
  pub readonly score: Int = 0,
  pub readonly counted: Ledger = Ledger.new(),
  pub readonly estimated: Ledger = Ledger.new(),
}
  // The points credited to a team's lineups, plus its unassigned points, equal its final score.
  claim @counted.total(:points) == @score

pub fn CompareRecord.new() -> CompareRecord { CompareRecord {} }

pub fn CompareRecord.add_game(
  edit self,
  game: Game,
  side: Side,
  counted: [Credit],
  estimated: [Credit],
) {
  proved require credit.credits_all_points(game.plays, counted)
  proved require game.points_scored(side) == game.team(side).final_score
  claim @score == old @score + game.team(side).final_score
  claim @games == old @games + 1
  claim @counted.has_gained(old @counted, counted, side)
  claim @estimated.has_gained(old @estimated, estimated, side)

  @counted.add_side(counted, side)
  @estimated.add_side(estimated, side)
  @games += 1
  @score += game.team(side).final_score
}
