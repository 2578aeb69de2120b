// Puts games through the old and the new rules, and collects what the report needs.
import ./changes { Change }
import ./compare_record { CompareRecord }
import ./court
import ./credit
import ./games { Game, Side, Team }
import ./old_module { Estimate, GameLog }
import ./stretches { Stretch }

pub data Comparison {
  teams: Map<Text, CompareRecord> = Map(),
  stretches: List<Stretch> = [],
  changes: List<Change> = [],
}

// A team's plays don't add up to the final score in the log.
pub data WrongScore { game: Text, team: Team, scored: Int }

pub fn WrongScore.message(self) -> Text {
  "game {@game}: the plays of {@team.name} add up to {@scored}, "
    + "but its final score is {@team.final_score}"
}

pub fn of_log(log: GameLog) -> Comparison {
  var compared = Comparison {}
  for index in 0..log.game_count() { compared.add_game(log.game(index), log.estimates(index)) }
  compared
}

spec fn Comparison.record(self, team: Text) -> CompareRecord {
  @teams.get(team) else CompareRecord.new()
}

fn Comparison.add_game(edit self, game: Game, estimates: [Estimate]) {
  claim succeeds == every side: Side { game.points_scored(side) == game.team(side).final_score }
  claim if fails { identical(self, old self) }

  // Each of the two teams gets its own side's credits, and no other team changes.
  claim if succeeds and game.first.name != game.second.name {
    counted = credit.count(game.plays).credits
    estimated = credit.from_estimates(game.plays, estimates)
    every side: Side {
      before = (old self).record(game.team(side).name)
      after = @record(game.team(side).name)
      after.score == before.score + game.team(side).final_score
        and after.counted.has_gained(before.counted, counted, side)
        and after.estimated.has_gained(before.estimated, estimated, side)
    }
  }

  claim every name: Text {
    name == game.first.name
      or name == game.second.name
      or identical(@teams.get(name), (old @teams).get(name))
  }

  // The earlier games' stretches and changes are kept, and all of this game's follow them.
  claim (old @stretches).is_prefix_of(@stretches)
  claim if succeeds and game.has_rising_lines() {
    stretches.are_reported(game, court.follow(game.plays), @stretches[(old @stretches).size..])
  }

  claim identical(@changes[..(old @changes).size], old @changes)
  claim if succeeds and game.first.name != game.second.name {
    counted = credit.count(game.plays).credits
    estimated = credit.from_estimates(game.plays, estimates)
    changes.explain_all(@changes[(old @changes).size..], game, counted, estimated)
  }

  check_score(game, :first)
  check_score(game, :second)

  count = credit.count(game.plays)
  estimated = credit.from_estimates(game.plays, estimates)
  edit first = @teams.get_or_insert(game.first.name, CompareRecord.new())
  first.add_game(game, :first, count.credits, estimated)
  edit second = @teams.get_or_insert(game.second.name, CompareRecord.new())
  second.add_game(game, :second, count.credits, estimated)

  @stretches.append(stretches.find(game, count))
  @changes.append(changes.find(game, count, estimated))
}

pub fn check_score(game: Game, side: Side) {
  team = game.team(side)
  scored = game.points_scored(side)
  if scored != team.final_score { fail WrongScore { game: game.name, team, scored } }
}
