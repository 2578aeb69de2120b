import ./credit { Tally }
import ./helpers { compared }

fn earned(tally: Tally) -> Earned {
  Earned { points: tally.points, possessions: tally.possessions.to_int(:down) }
}

test "the count from a log is what really happened in the game" (seed: Int) {
  set_time_limit(120s)
  invented = game(seed, 1)

  results = compared(header + invented.rows)
  var found = Map<(Text, List<Text>), Earned>()
  for name, team in results.teams {
    for lineup, tally in team.counted.lineups { found[(name, lineup.players)] = earned(tally) }
    if team.counted.unassigned != Tally {} { found[(name, [])] = earned(team.counted.unassigned) }

    // These logs lack no fouls, so the reported stretches hold all of the unassigned points.
    parts = results.stretches.flat_map(stretch => stretch.teams).filter(part => part.team == name)
    expect parts.sum(part => part.points) == team.counted.unassigned.points
  }

  expect found == invented.truth
}
