import ./credit { Tally }
import ./helpers { log_of, net_rated, starters }

test "Net is the difference of the ratings as they're shown" {
  // The exact difference, 2/3 - 2/6, would round to 0.333.
  row = Totals {
    offense: Tally { points: 2, possessions: 3 },
    defense: Tally { points: 2, possessions: 6 },
  }

  var shown = Table(headings("Lineup"))
  shown.add("x", cells(row))
  expect shown.rows[1].join(" ") == "x 0:00 2 3 0.667 2 6 0.333 +0.334 +0"
}

test "a heading's numbers have commas, and a table's don't" {
  var rows = starters
  for _ in 0..1000 { rows.extend(["1,9:00,A,made,a,2", "1,9:00,B,made,v,3"]) }
  [_, _, heading, _, row, ..] =
    render(net_rated(log_of(rows, 2000, 3000))).lines() else panic("expected a table")
  expect heading == "A: 2,000 points in 1 game, 3,000 allowed"
  expect row.replace("; ", "").words().list().join(" ")
    == "abcde 12:00 2000 1000 2.000 3000 1000 3.000 -1.000 -1000"
}

test "one point is singular" {
  log = log_of(["1,9:00,A,ft_made,a,1/1"], 1)
  expect render(net_rated(log)).lines().filter(row => row.ends_with(" allowed"))
    == ["A: 1 point in 1 game, 0 allowed", "B: 0 points in 1 game, 1 allowed"]
}

test "a team's or a player's name can't send commands to the terminal" {
  log = log_of(starters + ["1,9:00,A,sub,\x1b[2J,e"]).replace(",B,", ",\x1b[2J,")
  expect not render(net_rated(log), by_player: each(false, true)).contains("\x1b")
}

test "a lineup that only has time on court is pooled" {
  rows: List<Str> = ["1,9:00,A,made,a,2", "1,8:00,A,sub,f,e", "1,5:00.5,A,sub,g,f"]
  team = net_rated(log_of(starters + rows, 2)).teams["A"]
  expect lineup_table(team, 1).rows[1..].map(row => row.join(" ")) == [
    "a; b; c; d; e 4:00 2 1 2.000 0 0 - - +2",
    "others 8:00 0 0 - 0 0 - - +0",
    "unassigned 0:00 0 0 - 0 0 - - +0",
  ]
}
