import ./credit { Tally }
import ./helpers { compared }

fn earned(tally: Tally) -> Earned {
  Earned { points: tally.points, possessions: tally.possessions.to_int(:down) }
}

fn expect_true_count(invented: Invented) {
  results = compared(header + invented.rows)
  var found = Map<Group, Earned>()
  for name, team in results.teams {
    for lineup, tally in team.counted.lineups { found[(name, lineup.players)] = earned(tally) }
    if team.counted.unassigned != Tally {} { found[(name, [])] = earned(team.counted.unassigned) }

    // Each unassigned point is in a reported stretch, or else its foul is missing.
    parts = results.stretches.flat_map(stretch => stretch.teams).filter(part => part.team == name)
    without_foul = invented.points_without_foul.get(name) else 0
    expect parts.sum(part => part.points) + without_foul == team.counted.unassigned.points
  }

  expect found == invented.truth
}

test "the count from a log is what really happened in the game" (seed: Int) {
  set_time_limit(120s)
  expect_true_count(game(seed, 1))
}

test "the count is right with unusual plays, missing fouls and missing rebounds" (seed: Int) {
  set_time_limit(120s)
  expect_true_count(game(seed, 1, oddity: 0.3))
}

test "an odd game has each kind of oddity" {
  invented = game(1, 1, oddity: 0.3)
  expect invented.points_without_foul.values().sum() > 0

  // Each row is cut down to its event and detail.
  events = invented.rows.lines().map(row => {
    cells = row.split(',').list()
    "{cells[4]} {cells[6]}"
  })

  expect events.join(", ").contains(
    each(
      "foul flagrant",
      "1/1 flagrant",
      "2/2 flagrant",
      "3/3 personal",
      "miss 2, made",
      "ft_miss 1/2 personal, rebound",
      "ft_miss 1/1 technical, rebound",
    )
  )
}
