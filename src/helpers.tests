// Ways for tests to write games between the teams A and B.

// Each row is the part from the period on, such as "1,5:00,A,made,a,2". The first is on line 2.
pub fn log_of(rows: [Str], a_score: Int = 0, b_score: Int = 0) -> Text {
  var log = "game,period,clock,team,event,player,detail\n"
  for row in rows { log.add("g,{row}\n") }
  log + "g,,,A,final,,{a_score}\ng,,,B,final,,{b_score}\n"
}
