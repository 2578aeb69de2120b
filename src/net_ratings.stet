// Puts games through the new rules alone, and collects what the net report needs.
import ./court
import ./credit
import ./defense
import ./games { Game, Side }
import ./net_record { NetRecord }
import ./old_module { GameLog }
import ./scores
import ./stretches { Stretch }

pub data NetRatings { teams: Map<Text, NetRecord> = Map(), stretches: List<Stretch> = [] }

pub fn of_log(log: GameLog) -> NetRatings {
  var rated = NetRatings {}
  for index in 0..log.game_count() { rated.add_game(log.game(index)) }
  rated
}

spec fn NetRatings.record(self, team: Text) -> NetRecord { @teams.get(team) else NetRecord.new() }

fn NetRatings.add_game(edit self, game: Game) {
  claim succeeds == every side: Side { game.points_scored(side) == game.team(side).final_score }
  claim if fails { identical(self, old self) }

  // Each of the two teams gets its own side's part, and no other team changes.
  claim if succeeds and game.first.name != game.second.name {
    counted = credit.count(game.plays)
    charged = defense.charges(counted)
    every side: Side {
      name = game.team(side).name
      @record(name).has_gained((old self).record(name), game, side, counted, charged)
    }
  }

  claim every name: Text {
    name == game.first.name
      or name == game.second.name
      or identical(@teams.get(name), (old @teams).get(name))
  }

  // The earlier games' stretches are kept, and all of this game's follow them.
  claim (old @stretches).is_prefix_of(@stretches)
  claim if succeeds and game.has_rising_lines() {
    stretches.are_reported(game, court.follow(game.plays), @stretches[(old @stretches).size..])
  }

  scores.check(game)

  count = credit.count(game.plays)
  charges = defense.charges(count)
  edit first = @teams.get_or_insert(game.first.name, NetRecord.new())
  first.add_game(game, :first, count, charges)
  edit second = @teams.get_or_insert(game.second.name, NetRecord.new())
  second.add_game(game, :second, count, charges)

  @stretches.append(stretches.find(game, count))
}
