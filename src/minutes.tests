import ./helpers { initials, log_of, plays_of }
import ./old_module { GameLog }

fn timesheet(plays: [Play], side: Side) -> Timesheet {
  var sheet = Timesheet {}
  sheet.add_game(plays, court.follow(plays), side)
  sheet
}

// Lists the tenths of each of a side's lineups, and then its unassigned ones.
fn times(plays: [Play], side: Side) -> Text {
  sheet = timesheet(plays, side)
  listed = sheet.lineups.map((lineup, tenths) => "{initials(lineup)} {tenths}, ")
  "{listed.join("")}none {sheet.unassigned}"
}

test "a row's time goes to the lineups that it leaves on court, down to 0:00" {
  plays = plays_of(["1,0:03.5,A,sub,f,e"])
  expect times(plays, :first) == "abcde 7165, abcdf 35, none 0"
  expect times(plays, :second) == "vwxyz 7200, none 0"
}

test "a period begins at its first row, and one with no rows has no time" {
  expect times(plays_of(["3,0:45,A,miss,a,2", "4,0:00,A,miss,a,2"]), :first) == "abcde 7650, none 0"
}

test "five who are only on court while the clock is stopped have no time" {
  expect times(plays_of(["1,9:00,A,sub,f,e", "1,9:00,A,sub,e,f"]), :first) == "abcde 7200, none 0"
}

test "time is unassigned for both sides while either is unknown" {
  plays = plays_of([each("1,9:00,B,sub,?,z", "1,9:00,B,miss,u,2"), "1,8:00,B,lineup,,v;w;x;y;z"])
  expect times(plays, :first) == "abcde 6600, none 600"
  expect times(plays, :second) == "vwxyz 6600, none 600"
}

test "a final row adds no time, even if it has a period and a clock" {
  log = log_of([]).replace("g,,,", "g,1,5:00,")
  expect times(GameLog.parse(log).game(0).plays, :first) == "none 0"
}

type Period = Int where 1 <= it <= 4
type Tenths = Int where 0 <= it <= 20
type Event = miss | outsider | substitution | unseen_substitution | lineup

data Row { period: Period, tenths_left: Tenths, side: Side, event: Event }

fn Row.text(self) -> Text {
  event = match @event {
    :miss => "miss,a,2"
    :outsider => "miss,x,2"
    :substitution => "sub,f,e"
    :unseen_substitution => "sub,?,d"
    :lineup => "lineup,,a;b;c;d;e"
  }

  clock = "0:0{@tenths_left / 10}.{@tenths_left % 10}"
  "{@period},{clock},{if @side is :first { "A" } else { "B" }},{event}"
}

test "each tenth goes to whoever is on court as it's played" (rows: List<Row>, side: Side) {
  opening: List<Text> = ["1,0:02,A,lineup,,a;b;c;d;e", "1,0:02,B,lineup,,a;b;c;d;f"]
  lines = opening + rows.sorted_by(row => (row.period, -row.tenths_left)).map(row => row.text())
  plays = GameLog.parse(log_of(lines.map(line => line[..]))).game(0).plays
  courts = court.follow(plays)

  // This runs the clock a tenth at a time, and looks for the period's latest row.
  var expected = Map<Lineup?, Int>()
  for period in 1..=4 {
    for left in 1..=20 {
      at = plays.find_last_where(
        play => play.time.period == period and play.time.tenths_left >= left
      ) else continue
      expected.increment(courts[at].rated_lineup(side))
    }
  }

  sheet = timesheet(plays, side)
  var found = Map<Lineup?, Int>()
  for lineup, tenths in sheet.lineups { found[lineup] = tenths }
  if sheet.unassigned != 0 { found[none] = sheet.unassigned }
  expect found == expected
}
