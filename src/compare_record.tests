import ./credit { Tally }
import ./helpers { compared, initials, log_of, starters }

test "a lineup's games add up, whichever team the log names first" {
  opener = log_of(starters + ["1,9:00,A,made,a,2"], 2, 0)
  rematch = """
    h,1,9:00,B,lineup,,v;w;x;y;z
    h,1,8:30,A,made,a,2
    h,1,8:30,A,lineup,,e;d;c;b;a
    h,1,8:00,A,made,a,3
    h,,,B,final,,0
    h,,,A,final,,5
    """
  team = compared(opener + rematch).teams["A"]
  expect team.games == 2 and team.score == 7
  expect team.counted.lineups.map((lineup, tally) => "{initials(lineup)} {tally.points}")
    == ["abcde 5"]
  expect team.counted.unassigned == Tally { points: 2, possessions: 1 }
}
