import ./helpers { initials, log_of, net_rated, starters }

fn listed(rows: [Str], a_score: Int = 0, b_score: Int = 0) -> List<Text> {
  net_rated(log_of(starters + rows, a_score, b_score)).teams["A"]
    .lineups()
    .map(five => initials(five))
}

test "lineups are listed by most time, and then by their players' names" {
  expect listed(["1,11:00,A,sub,h,e", "1,9:00,A,sub,f,h", "1,7:00,A,sub,g,f"])
    == ["abcdg", "abcdf", "abcdh", "abcde"]
}

test "a lineup with no time is listed only if it has points or possessions at either end" {
  (plays, a_score, b_score): (List<Str>, Int, Int) = each(
    (["1,9:00,A,turnover,a,"], 0, 0),
    (["1,9:00,B,turnover,v,"], 0, 0),
    (["1,9:00,B,foul,v,technical", "1,9:00,A,ft_made,a,1/1 technical"], 1, 0),
    (["1,9:00,A,foul,a,technical", "1,9:00,B,ft_made,v,1/1 technical"], 0, 1),
  )
  comes_on: List<Str> = ["1,9:00,A,sub,f,e"]
  leaves: List<Str> = ["1,9:00,A,sub,e,f"]
  expect listed(comes_on + plays + leaves, a_score, b_score) == ["abcde", "abcdf"]
  expect listed(comes_on + ["1,9:00,A,foul,f,"] + leaves) == ["abcde"]
}

test "a team's games add up at both ends, whichever team the log names first" {
  opener = log_of(starters + ["1,9:00,A,made,a,2", "1,8:00,B,made,v,3"], 2, 3)
  rematch = """
    h,1,9:00,B,lineup,,v;w;x;y;z
    h,1,8:30,B,made,v,2
    h,1,8:30,A,lineup,,e;d;c;b;a
    h,1,8:00,B,turnover,v,
    h,,,B,final,,2
    h,,,A,final,,0
    """
  team = net_rated(opener + rematch).teams["A"]
  expect team.games == 2 and team.score == 2 and team.allowed == 5
  expect team.lineups().map(five => team.totals(five)) == [
    Totals {
      tenths: 7200 + 5100,
      offense: Tally { points: 2, possessions: 1 },
      defense: Tally { points: 3, possessions: 2 },
    },
  ]
  expect team.totals(none) == Totals { tenths: 300, defense: Tally { points: 2, possessions: 1 } }
}
