import ./helpers { compared, log_of }

expect clock(GameTime { period: 1, tenths_left: 7200 }) == "12:00"
expect clock(GameTime { period: 1, tenths_left: 35 }) == "0:03.5"

test "a stretch says what's wrong with each side, once" {
  rows: List<Str> = [
    "1,9:00,A,lineup,,a;?", "1,8:00,A,made,a,3", "1,7:00,A,sub,a,b", "1,6:00,A,lineup,,a;a;b;c;d",
    "1,5:00,A,sub,e,d",
  ]
  expect render(compared(log_of(rows, 3))).contains("""
    g, from period 1 at 9:00 (line 2) to the end of the game
      A: 2 players on court
      A: the substitution on line 4 doesn't fit who was on court
      A: a player is listed twice
      B: no lineup has been given
      Unassigned points: A 3, B 0
    """)
}

test "a name can't send commands to the terminal" {
  rows: List<Str> = [
    "1,9:00,A,lineup,,\x1b[2J;b;c;d;e",
    "1,9:00,B,lineup,,\x1b[2J",
    "1,8:00,A,miss,\x1b[2J,3",
  ]
  expect not render(compared(log_of(rows))).contains("\x1b")
}
