// Writes net ratings out for an analyst to read.
import ./net_ratings { NetRatings }
import ./net_record { NetRecord, Totals }
import ./players
import ./pooling
import ./ratings { Rating }
import ./report_table { Cell, Table }
import ./report_text { line, lineup_name }

pub fn render(rated: NetRatings, by_player: Bool = false, min_poss: Size = 0) -> Text {
  claim every stretch in rated.stretches { result.contains(report_text.stretch_text(stretch)) }

  var out = "NET RATINGS, in points per possession\n"
  for name, team in rated.teams {
    heading = report_text.team_heading(name, team.score, team.games)
    out.add("\n" + line("{heading}, {team.allowed.with_commas()} allowed"))
    rows = if by_player { player_table(team) } else { lineup_table(team, min_poss) }
    out.add(rows.text())
  }

  report_text.add_stretches(edit out, rated.stretches)
  out
}

fn lineup_table(team: NetRecord, min_poss: Size) -> Table {
  var lineups = team.lineups()
  pooled = pooling.take_pooled(edit lineups, team.offense, min_poss)

  var rows = Table(headings("Lineup"))
  for lineup in lineups { rows.add(lineup_name(lineup), cells(team.totals(lineup))) }
  if not pooled.is_empty() { rows.add_unrated(pooling.row_name, cells(team.sum(pooled))) }
  rows.add_unrated(lineup_name(none), cells(team.totals(none)))
  rows
}

fn player_table(team: NetRecord) -> Table {
  var rows = Table(headings("Player") + ["Net without", "On-off"])
  for player in players.of_team(team) {
    rows.add(player.name, cells(player.on) + on_off_cells(player.off.net(), player.on_off()))
  }

  rows.add_unrated(lineup_name(none), cells(team.totals(none)) + on_off_cells(none, none))
  rows
}

fn headings(first: Str) -> List<Text> {
  [first, "Min", "Pts", "Poss", "Offense", "Opp pts", "Opp poss", "Defense", "Net", "+/-"]
}

fn cells(row: Totals) -> List<Cell> {
  [
    :time(row.tenths),
    :points(row.offense.points),
    :counted(row.offense.possessions),
    :rating(ratings.rating(row.offense)),
    :points(row.defense.points),
    :counted(row.defense.possessions),
    :rating(ratings.rating(row.defense)),
    :difference(row.net()),
    :margin(row.offense.points - row.defense.points),
  ]
}

fn on_off_cells(net_without: Rating?, on_off: Rating?) -> List<Cell> {
  [:difference(net_without), :difference(on_off)]
}
