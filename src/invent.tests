import ./credit { Tally }
import ./helpers { compared }

fn earned(tally: Tally) -> Earned {
  Earned { points: tally.points, possessions: tally.possessions.to_int(:down) }
}

test "the count from a log is what really happened in the game" (seed: Int) {
  set_time_limit(120s)
  invented = game(seed, 1)

  var found = Map<(Text, List<Text>), Earned>()
  for name, team in compared(header + invented.rows).teams {
    for lineup, tally in team.counted.lineups { found[(name, lineup.players)] = earned(tally) }
    if team.counted.unassigned != Tally {} { found[(name, [])] = earned(team.counted.unassigned) }
  }

  expect found == invented.truth
}
