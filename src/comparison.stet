// Puts games through the old and the new rules, and collects what the report needs.
import ./changes { Change }
import ./compare_record { CompareRecord }
import ./court { Lineup }
import ./credit { Measure }
import ./games { Game, Side }
import ./old_module { Estimate, GameLog }
import ./pooling { has_too_few, is_pooled }
import ./scores
import ./stretches { Stretch }

pub data Comparison {
  teams: Map<Text, CompareRecord> = Map(),
  stretches: List<Stretch> = [],
  changes: List<Change> = [],
}

pub fn of_log(log: GameLog) -> Comparison {
  var compared = Comparison {}
  for index in 0..log.game_count() { compared.add_game(log.game(index), log.estimates(index)) }
  compared
}

spec fn Comparison.record(self, team: Text) -> CompareRecord {
  @teams.get(team) else CompareRecord.new()
}

fn Comparison.add_game(edit self, game: Game, estimates: [Estimate]) {
  claim succeeds == every side: Side { game.points_scored(side) == game.team(side).final_score }
  claim if fails { identical(self, old self) }

  // Each of the two teams gets its own side's credits, and no other team changes.
  claim if succeeds and game.first.name != game.second.name {
    counted = credit.count(game.plays).credits
    estimated = credit.from_estimates(game.plays, estimates)
    every side: Side {
      before = (old self).record(game.team(side).name)
      after = @record(game.team(side).name)
      after.score == before.score + game.team(side).final_score
        and after.counted.has_gained(before.counted, counted, side)
        and after.estimated.has_gained(before.estimated, estimated, side)
    }
  }

  claim every name: Text {
    name == game.first.name
      or name == game.second.name
      or identical(@teams.get(name), (old @teams).get(name))
  }

  // The earlier games' stretches and changes are kept, and all of this game's follow them.
  claim (old @stretches).is_prefix_of(@stretches)
  claim if succeeds and game.has_rising_lines() {
    stretches.are_reported(game, court.follow(game.plays), @stretches[(old @stretches).size..])
  }

  claim identical(@changes[..(old @changes).size], old @changes)
  claim if succeeds and game.first.name != game.second.name {
    counted = credit.count(game.plays).credits
    estimated = credit.from_estimates(game.plays, estimates)
    changes.explain_all(@changes[(old @changes).size..], game, counted, estimated)
  }

  scores.check(game)

  count = credit.count(game.plays)
  estimated = credit.from_estimates(game.plays, estimates)
  edit first = @teams.get_or_insert(game.first.name, CompareRecord.new())
  first.add_game(game, :first, count.credits, estimated)
  edit second = @teams.get_or_insert(game.second.name, CompareRecord.new())
  second.add_game(game, :second, count.credits, estimated)

  @stretches.append(stretches.find(game, count))
  @changes.append(changes.find(game, count, estimated))
}

// With pooling, a change is left out if it touches only pooled lineups. If it also touches
// another row, even `unassigned`, it's needed to explain that row's difference.
pub fn is_listed(change: Change, compared: Comparison, min_poss: Size) -> Bool {
  claim if min_poss == 0 { result }
  claim if min_poss > 0 and compared.teams.get(change.team) is some(record) {
    result == any lineup, _ in change.shifts { not has_too_few(lineup, record.counted, min_poss) }
  }

  if min_poss == 0 { return true }
  team = compared.teams.get(change.team) else panic("each change's team has a record")
  change.shifts.any((lineup, _) => not is_pooled(lineup, team.counted, min_poss))
}

// Leaving changes out takes nothing from the explanation of a row that's still printed.
pub proof fn rows_stay_explained(
  compared: Comparison,
  min_poss: Size,
  team: Text,
  lineup: Lineup?,
  measure: Measure,
) {
  require every change in compared.changes { compared.teams.has(change.team) }
  require compared.teams.get(team) is some(record)
    and not has_too_few(lineup, record.counted, min_poss)
  claim compared.changes
      .filter(change => is_listed(change, compared, min_poss))
      .sum(change => change.shift_for(team, lineup, measure))
    == compared.changes.sum(change => change.shift_for(team, lineup, measure))
}
