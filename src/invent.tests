import ./credit { Possessions, Tally }
import ./helpers { compared, net_rated }
import ./net_record { Totals }

// A team and its sorted players, with no players for what's unassigned.
type Row = (Text, List<Text>)

fn Earned.tally(self) -> Tally {
  Tally { points: @points, possessions: Possessions.units(@possessions * 100) }
}

// Returns what really happened, for each row that has anything.
fn truth(invented: Invented) -> Map<Row, Totals> {
  var rows = Map<Row, Totals>()
  for stint in invented.stints {
    for at, group in stint.groups {
      edit row = rows.get_or_insert((group.team, group.players), Totals {})
      row.tenths += stint.seconds * 10
      row.offense = row.offense.plus(group.earned.tally())
      row.defense = row.defense.plus(stint.groups[1 - at].earned.tally())
    }
  }

  rows.retain((_, row) => row != Totals {})
  rows
}

fn expect_true_count(invented: Invented) {
  results = compared(header + invented.rows)
  var found = Map<Row, Tally>()
  for name, team in results.teams {
    for lineup, tally in team.counted.lineups { found[(name, lineup.players)] = tally }
    if team.counted.unassigned != Tally {} { found[(name, [])] = team.counted.unassigned }

    // Each unassigned point is in a reported stretch, or else its foul is missing.
    parts = results.stretches.flat_map(stretch => stretch.teams).filter(part => part.team == name)
    without_foul = invented.points_without_foul.get(name) else 0
    expect parts.sum(part => part.points) + without_foul == team.counted.unassigned.points
  }

  var expected = Map<Row, Tally>()
  for key, row in truth(invented) {
    if row.offense != Tally {} { expected[key] = row.offense }
  }

  expect found == expected
}

fn expect_true_totals(invented: Invented) {
  var found = Map<Row, Totals>()
  for name, team in net_rated(header + invented.rows).teams {
    for lineup in team.lineups() { found[(name, lineup.players)] = team.totals(lineup) }
    if team.totals(none) != Totals {} { found[(name, [])] = team.totals(none) }
  }

  expect found == truth(invented)
}

test "the count from a log is what really happened in the game" (seed: Int) {
  set_time_limit(120s)
  expect_true_count(game(seed, 1))
}

test "the count is right with unusual plays, missing fouls and missing rebounds" (seed: Int) {
  set_time_limit(120s)
  expect_true_count(game(seed, 1, oddity: 0.3))
}

test "each lineup's offense, defense and time are what really happened" (seed: Int, is_odd: Bool) {
  set_time_limit(120s)
  expect_true_totals(game(seed, 1, oddity: if is_odd { 0.3 } else { 0.0 }))
}

test "odd games have each kind of oddity" {
  invented = List.filled_by(20, number => game(1, number + 1, oddity: 0.3))
  expect invented[0].points_without_foul.values().sum() > 0

  // Each row is cut down to its event and detail.
  rows = invented.map(odd => odd.rows).join("")
  events = rows.lines().map(row => {
    cells = row.split(',').list()
    "{cells[4]} {cells[6]}"
  })

  expect events.join(", ").contains(
    each(
      "foul flagrant",
      "1/1 flagrant",
      "2/2 flagrant",
      "3/3 personal",
      "miss 2, made",
      "miss 2, foul personal, rebound",
      "ft_miss 1/2 personal, rebound",
      "ft_miss 1/1 technical, rebound",
    )
  )
}
