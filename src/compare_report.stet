// Writes a comparison out for an analyst to read.
import ./changes { Change }
import ./compare_record { CompareRecord }
import ./comparison { Comparison }
import ./court { Lineup }
import ./credit { Tally }
import ./games { Play }
import ./pooling
import ./ratings
import ./report_table { Cell, Table }
import ./report_text { clock, line, lineup_name, signed, stretch_text }

pub fn render(compared: Comparison, min_poss: Size = 0) -> Text {
  claim every stretch in compared.stretches { result.contains(stretch_text(stretch)) }
  claim every change in compared.changes {
    if comparison.is_listed(change, compared, min_poss) { result.contains(change_text(change)) }
  }

  var out = "RATINGS, in points per possession\n"
  for name, team in compared.teams {
    out.add("\n" + line(report_text.team_heading(name, team.score, team.games)))
    out.add(lineup_table(team, min_poss).text())
  }

  report_text.add_stretches(edit out, compared.stretches)

  listed = compared.changes.count(change => comparison.is_listed(change, compared, min_poss))
  out.add("\nPLAYS RESPONSIBLE FOR THE CHANGES, new minus old: {listed}\n")
  for at, change in compared.changes {
    invariant every done in 0..at {
      earlier = compared.changes[done]
      if comparison.is_listed(earlier, compared, min_poss) { out.contains(change_text(earlier)) }
    }

    if comparison.is_listed(change, compared, min_poss) { out.add("\n" + change_text(change)) }
  }

  out
}

const headings: List<Text> = [
  "Lineup", "Old pts", "Old poss", "Old rating", "New pts", "New poss", "New rating", "Change",
]

fn lineup_table(team: CompareRecord, min_poss: Size) -> Table {
  var lineups = Set.of(team.counted.lineups.keys() + team.estimated.lineups.keys()).keys()
  lineups.retain(
    lineup => team.counted.tally(lineup) != Tally {} or team.estimated.tally(lineup) != Tally {}
  )
  lineups.sort_by(lineup => (-team.counted.tally(lineup).possessions.units, lineup.players))
  pooled = pooling.take_pooled(edit lineups, team.counted, min_poss)

  var rows = Table(headings)
  for lineup in lineups {
    rows.add(lineup_name(lineup), cells(team.estimated.tally(lineup), team.counted.tally(lineup)))
  }

  if not pooled.is_empty() {
    rows.add_unrated(pooling.row_name, cells(team.estimated.sum(pooled), team.counted.sum(pooled)))
  }

  rows.add_unrated(lineup_name(none), cells(team.estimated.unassigned, team.counted.unassigned))
  rows
}

fn cells(estimated: Tally, counted: Tally) -> List<Cell> {
  before = ratings.rating(estimated)
  after = ratings.rating(counted)
  [
    :points(estimated.points),
    :estimated(estimated.possessions),
    :rating(before),
    :points(counted.points),
    :counted(counted.possessions),
    :rating(after),
    :difference(ratings.difference(after, before)),
  ]
}

fn change_text(change: Change) -> Text {
  var out = line("{change.game}, period {change.plays[0].time.period}, {change.team}")
  for play in change.plays {
    out.add(line("  {clock(play.time)} {play_text(play)} (line {play.line})"))
  }

  for reason in change.reasons { out.add("  Why: {reason.text}\n") }
  for lineup, shift in change.shifts {
    points = signed("{shift.points}")
    possessions = signed("{shift.possessions}")
    out.add(line("  {points} pts {possessions} poss  {lineup_name(lineup)}"))
  }

  out
}

fn play_text(play: Play) -> Text {
  who: Str = if play.player.is_empty() { "the team" } else { play.player }
  match play.action {
    :lineup(players) => "on court: {player_names(players)}"
    :substitution(entering, leaving) => "{player_name(entering)} replaces {player_name(leaving)}"
    :shot(shot) => "{who} {outcome(shot.is_made)} a {shot.value}"
    :free_throw(throw) =>
      "{who} {outcome(throw.is_made)} free throw {throw.attempt}/{throw.attempts}"
    :rebound => "{who} rebounds"
    :turnover => "{who} turns the ball over"
    :foul(kind) =>
      "{kind.name} foul by {if play.player.is_empty() { "the other team" } else { who }}"
  }
}

fn player_name(player: Text?) -> Text { player else "?" }

fn player_names(players: [Text?]) -> Text { players.map(player => player_name(player)).join("; ") }

fn outcome(is_made: Bool) -> Text {
  if is_made { "makes" } else { "misses" }
}
