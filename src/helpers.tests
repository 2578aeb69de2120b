// Ways for tests to write games between the teams A and B.
import ./comparison { Comparison }
import ./court { Lineup }
import ./credit { Credit, Tally }
import ./games { Play }
import ./net_ratings { NetRatings }
import ./old_module { GameLog }
import ./stretches { Stretch }

// Each row is the part from the period on, such as "1,5:00,A,made,a,2". The first is on line 2.
pub fn log_of(rows: [Str], a_score: Int = 0, b_score: Int = 0) -> Text {
  var log = "game,period,clock,team,event,player,detail\n"
  for row in rows { log.add("g,{row}\n") }
  log + "g,,,A,final,,{a_score}\ng,,,B,final,,{b_score}\n"
}

pub const starters: List<Str> = ["1,12:00,A,lineup,,a;b;c;d;e", "1,12:00,B,lineup,,v;w;x;y;z"]

// Returns the two starting lineups and then these rows, so the first row is on line 4.
pub fn plays_of(rows: [Str]) -> List<Play> { GameLog.parse(log_of(starters + rows)).game(0).plays }

pub fn compared(log: Str) -> Comparison { comparison.of_log(GameLog.parse(log)) }

pub fn net_rated(log: Str) -> NetRatings { net_ratings.of_log(GameLog.parse(log)) }

pub fn initials(lineup: Lineup?) -> Text {
  if lineup is some(five) { five.players.join("") } else { "none" }
}

// Lists the lineup, points and possessions of each credit that adds anything.
pub fn credits_text(credits: [Credit]) -> Text {
  shown = credits.filter(given => given.tally != Tally {}).map(given => {
    possessions = given.tally.possessions.to_int(:down)
    "{initials(given.lineup)} {given.tally.points}/{possessions}"
  })

  shown.join(", ")
}

pub fn is_left_out(play: Play, stretches: [Stretch]) -> Bool {
  stretches.any(
    stretch => stretch.from.line <= play.line < (stretch.until?.line else play.line + 1)
  )
}
