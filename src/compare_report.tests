import ./helpers { compared, log_of, starters }

test "a stretch says what's wrong with each side, once" {
  rows: List<Str> = [
    "1,9:00,A,lineup,,a;?", "1,8:00,A,made,a,3", "1,7:00,A,sub,a,b", "1,6:00,A,lineup,,a;a;b;c;d",
    "1,5:00,A,sub,e,d",
  ]
  expect render(compared(log_of(rows, 3))).contains("""
    g, from period 1 at 9:00 (line 2) to the end of the game
      A: 2 players on court
      A: the substitution on line 4 doesn't fit who was on court
      A: a player is listed twice
      B: no lineup has been given
      Unassigned points: A 3, B 0
    """)
}

test "a name can't send commands to the terminal" {
  rows: List<Str> = [
    "1,9:00,A,lineup,,\x1b[2J;b;c;d;e",
    "1,9:00,B,lineup,,\x1b[2J",
    "1,8:00,A,miss,\x1b[2J,3",
  ]
  expect not render(compared(log_of(rows))).contains("\x1b")
}

test "nor can the name of a player who isn't on court" {
  report = render(compared(log_of(starters + ["1,8:00,A,miss,\x1b[2J,3"])))
  expect report.contains("who isn't on court") and not report.contains("\x1b")
}

// Returns the report's rows for A's lineups, with one space between cells.
fn lineup_rows(rows: [Str], a_score: Int = 0) -> List<Text> {
  render(compared(log_of(starters + rows, a_score)))
    .lines()
    .filter(row => row.starts_with("a; "))
    .map(row => row.replace("; ", "").words().list().join(" "))
}

test "lineups are listed by most counted possessions, and then by their players' names" {
  turnover = "1,9:00,A,turnover,a,"
  miss = "1,9:00,A,miss,a,2"
  rows: List<Str> = [
    "1,9:00,A,sub,g,e",
    miss,
    miss,
    "1,9:00,A,made,a,3",
    "1,9:00,A,sub,e,g",
    turnover,
    "1,9:00,A,sub,h,e",
    turnover,
    turnover,
    "1,9:00,A,sub,f,h",
    turnover,
  ]
  expect lineup_rows(rows, 3) == [
    "abcdh 0 2.00 0.000 0 2 0.000 +0.000",
    "abcde 0 1.00 0.000 0 1 0.000 +0.000",
    "abcdf 0 1.00 0.000 0 1 0.000 +0.000",
    "abcdg 3 3.00 1.000 3 1 3.000 +2.000",
  ]
}

test "a lineup with nothing credited either way isn't listed" {
  // The first five's miss and rebound cancel in the formula, and the second five only foul.
  rows: List<Str> = [
    "1,9:00,A,miss,a,2", "1,8:58,A,rebound,a,", "1,8:55,A,sub,f,e", "1,8:54,A,foul,f,technical",
    "1,8:54,A,sub,g,f", "1,8:50,A,made,a,2",
  ]
  expect lineup_rows(rows, 2) == ["abcdg 2 1.00 2.000 2 1 2.000 +0.000"]
}

test "a lineup that only one way credits is listed" {
  rows: List<Str> = ["1,9:00,B,foul,v,", "1,9:00,A,sub,f,e", "1,9:00,A,ft_miss,a,1/1"]
  expect lineup_rows(rows) == ["abcde 0 0.00 - 0 1 0.000 -", "abcdf 0 0.44 0.000 0 0 - -"]
}

test "Change is the difference of the ratings as they're shown" {
  // The exact difference, 2/3 - 2/6, would round to 0.333.
  misses = List.filled(3, "1,9:00,A,miss,a,2"[..])
  rest: List<Str> = ["1,9:00,A,made,a,2", "1,8:00,A,turnover,a,", "1,7:00,A,turnover,a,"]
  expect lineup_rows(misses + rest, 2) == ["abcde 2 6.00 0.333 2 3 0.667 +0.334"]
}

test "teams are listed in the log's order" {
  report = render(compared(log_of(["1,9:00,B,turnover,v,", "1,8:00,A,made,a,2"], 2)))
  expect report.lines().filter(row => row.ends_with(" in 1 game"))
    == ["B: 0 points in 1 game", "A: 2 points in 1 game"]
}

test "a change shows its foul and its own team's changes of players" {
  rows: List<Str> = [
    "1,9:00,B,foul,,technical",
    "1,9:00,B,sub,u,z",
    "1,9:00,A,lineup,,a;b;c;d;?",
    "1,9:00,A,ft_made,a,1/1 technical",
  ]
  expect render(compared(log_of(starters + rows, 1))).ends_with("""
    g, period 1, A
      9:00 technical foul by the other team (line 4)
      9:00 on court: a; b; c; d; ? (line 6)
      9:00 a makes free throw 1/1 (line 7)
      Why: Free throws go to the lineup at the foul, not to the one that came on.
      Why: A technical free throw uses no possession.
      +1 pts +0.00 poss  a; b; c; d; e
      -1 pts -0.44 poss  unassigned\n
    """)
}

// Returns the report for these rows, where A scores all the points.
fn pooled(rows: [Str], a_score: Int, min_poss: Size) -> Text {
  render(compared(log_of(starters + rows, a_score)), min_poss)
}

test "a pooled lineup's change is listed whole if it also explains a lineup that keeps its row" {
  rows: List<Str> = ["1,9:00,B,foul,v,", "1,9:00,A,sub,f,e", "1,9:00,A,ft_made,a,1/1"]
  expect pooled(rows, 1, min_poss: 1).contains("\nothers ")
  expect pooled(rows, 1, min_poss: 1).ends_with("""
    new minus old: 1

    g, period 1, A
      9:00 personal foul by v (line 4)
      9:00 f replaces e (line 5)
      9:00 a makes free throw 1/1 (line 6)
      Why: Free throws go to the lineup at the foul, not to the one that came on.
      Why: The formula took each free throw for 0.44 of a possession.
      +1 pts +1.00 poss  a; b; c; d; e
      -1 pts -0.44 poss  a; b; c; d; f\n
    """)
  expect pooled(rows, 1, min_poss: 2).ends_with("new minus old: 0\n")
}

test "a pooled lineup's change is listed if it explains the unassigned row" {
  expect pooled(["1,9:00,B,sub,?,z", "1,8:00,A,made,a,2"], 2, min_poss: 1).ends_with("""
      +2 pts +1.00 poss  unassigned
      -2 pts -1.00 poss  a; b; c; d; e\n
    """)
}

test "a pooled lineup that had no row doesn't bring about an others" {
  // The first five's miss and their rebound of a dead ball cancel in the formula.
  rows: List<Str> = [
    "1,9:00,A,miss,a,2", "1,8:58,A,rebound,,", "1,8:55,A,sub,f,e", "1,8:50,A,miss,a,2",
    "2,9:00,A,sub,e,f", "2,9:00,A,rebound,a,",
  ]
  expect pooled(rows, 0, min_poss: 0).contains("new minus old: 2\n")
  expect pooled(rows, 0, min_poss: 1).ends_with("new minus old: 0\n")
  expect not pooled(rows, 0, min_poss: 1).contains("others")
}

test "others is printed even if the rows that it replaces cancel" {
  rows: List<Str> = [
    "1,9:00,A,miss,a,2", "1,9:00,A,sub,f,e", "1,8:58,A,rebound,f,", "1,8:55,A,sub,g,f",
    "1,8:50,A,made,a,2",
  ]
  others = pooled(rows, 2, min_poss: 1).lines().filter(row => row.starts_with("others"))
  expect others.map(row => row.words().list().join(" ")) == ["others 0 0.00 - 0 0 - -"]
}

test "the same five names on two teams are pooled by their own possessions" {
  rows: List<Str> = [
    "1,9:00,B,lineup,,a;b;c;d;e", "1,8:30,A,turnover,a,", "1,8:00,A,foul,a,",
    "1,8:00,B,ft_miss,a,1/1", "1,7:00,B,foul,a,", "1,7:00,A,ft_miss,a,1/1",
  ]
  headings = pooled(rows, 0, min_poss: 2).lines().filter(row => row.starts_with("g, "))
  expect headings == ["g, period 1, A"]
}
