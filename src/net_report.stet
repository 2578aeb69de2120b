// Writes net ratings out for an analyst to read.
import unicode { Align }
import ./net_ratings { NetRatings }
import ./net_record { NetRecord, Totals }
import ./players
import ./pooling
import ./ratings
import ./report_text { difference_text, line, lineup_name, rating_text, signed }

pub fn render(rated: NetRatings, by_player: Bool = false, min_poss: Size = 0) -> Text {
  claim every stretch in rated.stretches { result.contains(report_text.stretch_text(stretch)) }

  var out = "NET RATINGS, in points per possession\n"
  for name, team in rated.teams {
    heading = report_text.team_heading(name, team.score, team.games)
    out.add("\n" + line("{heading}, {team.allowed.with_commas()} allowed"))
    out.add(table_text(if by_player { player_rows(team) } else { lineup_rows(team, min_poss) }))
  }

  report_text.add_stretches(edit out, rated.stretches)
  out
}

// The first column has names, and the rest have numbers.
fn table_text(rows: [List<Text>]) -> Text {
  alignments = List<Align>.filled_by(rows[0].size, at => if at == 0 { :left } else { :right })
  unicode.format_table(rows, alignments)
}

fn lineup_rows(team: NetRecord, min_poss: Size) -> List<List<Text>> {
  var lineups = team.lineups()
  pooled = pooling.take_pooled(edit lineups, team.offense, min_poss)

  var rows: List<List<Text>> = [headings("Lineup")]
  for lineup in lineups { rows.push(cells(lineup_name(lineup), team.totals(lineup))) }
  if not pooled.is_empty() {
    rows.push(cells(pooling.row_name, team.sum(pooled), is_rated: false))
  }

  rows.push(unassigned_cells(team))
  rows
}

fn player_rows(team: NetRecord) -> List<List<Text>> {
  var rows: List<List<Text>> = [headings("Player") + ["Net without", "On-off"]]
  for player in players.of_team(team) {
    on_and_off: List<Text> = [difference_text(player.off.net()), difference_text(player.on_off())]
    rows.push(cells(player.name, player.on) + on_and_off)
  }

  rows.push(unassigned_cells(team) + ["-", "-"])
  rows
}

fn headings(first: Str) -> List<Text> {
  [first, "Min", "Pts", "Poss", "Offense", "Opp pts", "Opp poss", "Defense", "Net", "+/-"]
}

fn unassigned_cells(team: NetRecord) -> List<Text> {
  cells(lineup_name(none), team.totals(none), is_rated: false)
}

fn cells(name: Str, row: Totals, is_rated: Bool = true) -> List<Text> {
  [
    name,
    report_text.time_text(row.tenths),
    "{row.offense.points}",
    row.offense.possessions.text().without_trailing_zeros(),
    rating_text(if is_rated { ratings.rating(row.offense) } else { none }),
    "{row.defense.points}",
    row.defense.possessions.text().without_trailing_zeros(),
    rating_text(if is_rated { ratings.rating(row.defense) } else { none }),
    difference_text(if is_rated { row.net() } else { none }),
    signed("{row.offense.points - row.defense.points}"),
  ]
}
