// The wording that both reports share: names, numbers, times and the section on stretches.
import printf
import ./court { Lineup }
import ./games { GameTime, Play }
import ./stretches { Problem, Stretch }

// Names come from the log, so they're made safe for a terminal.
pub fn line(text: Str) -> Text { printf.replace_control_chars(text) + "\n" }

pub fn lineup_name(lineup: Lineup?) -> Text {
  if lineup is some(five) { five.players.join("; ") } else { "unassigned" }
}

pub fn signed(number: Str) -> Text {
  if number.starts_with("-") { number } else { "+{number}" }
}

pub fn clock(time: GameTime) -> Text { time_text(time.tenths_left) }

pub fn time_text(total_tenths: Int) -> Text {
  seconds = total_tenths / 10
  tenths = total_tenths % 10
  whole = "{seconds / 60}:{(seconds % 60).zero_pad(2)}"
  if tenths == 0 { whole } else { "{whole}.{tenths}" }
}

pub fn team_heading(name: Str, score: Int, games: Int) -> Text {
  "{name}: {score.with_noun("point", "points")} in {games.with_noun("game", "games")}"
}

pub fn add_stretches(edit out: Text, left_out: [Stretch]) {
  claim every stretch in left_out { out.contains(stretch_text(stretch)) }

  out.add("\nSTRETCHES LEFT OUT OF THE NEW RATINGS: {left_out.size}\n")
  for stretch in left_out { out.add("\n" + stretch_text(stretch)) }
}

pub fn stretch_text(stretch: Stretch) -> Text {
  until: Text = if stretch.until is some(play) { place(play) } else { "the end of the game" }
  var out = line("{stretch.game}, from {place(stretch.from)} to {until}")
  for part in stretch.teams {
    for problem in part.problems { out.add(line("  {part.team}: {problem_text(problem)}")) }
  }

  points = stretch.teams.map(part => "{part.team} {part.points}").join(", ")
  out + line("  Unassigned points: {points}")
}

fn problem_text(problem: Problem) -> Text {
  match problem {
    :no_lineup => "no lineup has been given"
    :wrong_count(count) => "{count.with_noun("player", "players")} on court"
    :unknown_player => "a player on court is unknown"
    :repeated_player => "a player is listed twice"
    :impossible_substitution(at) => "the substitution on line {at} doesn't fit who was on court"
    :outsider(at, player) => "the play on line {at} names {player}, who isn't on court"
  }
}

fn place(play: Play) -> Text {
  "period {play.time.period} at {clock(play.time)} (line {play.line})"
}
