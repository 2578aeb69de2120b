// Checks a game's plays against its final scores, before either command counts it.
import ./games { Game, Side, Team }

// A team's plays don't add up to the final score in the log.
pub data WrongScore { game: Text, team: Team, scored: Int }

pub fn WrongScore.message(self) -> Text {
  "game {@game}: the plays of {@team.name} add up to {@scored}, "
    + "but its final score is {@team.final_score}"
}

pub fn check(game: Game) {
  check_side(game, :first)
  check_side(game, :second)
}

fn check_side(game: Game, side: Side) {
  team = game.team(side)
  scored = game.points_scored(side)
  if scored != team.final_score { fail WrongScore { game: game.name, team, scored } }
}
