import ./helpers { compared, log_of, starters }

fn stretches_in(rows: [Str], a_score: Int = 0) -> List<Stretch> {
  compared(log_of(rows, a_score)).stretches
}

test "a gap between two rows at one stoppage isn't a stretch" {
  expect stretches_in(starters + ["1,9:00,A,sub,?,e", "1,9:00,A,sub,f,?"]).is_empty()
}

test "a stretch is reported even if only the clock runs in it" {
  [stretch] = stretches_in(starters + ["1,9:00,A,sub,?,e", "1,8:00,A,sub,f,?"])
    else panic("expected one stretch")
  expect stretch.from.line == 4 and stretch.until?.line == 5
  expect stretch.teams[0].problems == [Problem.unknown_player]
  expect stretch.teams[1].problems.is_empty()
}

test "a game with no lineups is one stretch" {
  [stretch] =
    stretches_in(["1,9:00,A,made,a,2", "2,8:00,A,made,a,3"], 5) else panic("expected one stretch")
  expect stretch.from.line == 2 and stretch.until is none
  expect stretch.teams[0] == TeamStretch { team: "A", problems: [:no_lineup], points: 5 }
}

test "a free throw is in the stretch that its foul is in" {
  rows: List<Str> = [
    "1,9:00,B,foul,v,",
    "1,9:00,B,sub,t,u",
    "1,9:00,A,ft_made,a,1/1",
    "1,8:00,B,foul,v,",
    "1,8:00,B,lineup,,v;w;x;y;z",
    "1,8:00,A,ft_made,a,1/2",
    "1,8:00,A,ft_made,a,2/2",
  ]
  [stretch] = stretches_in(starters + rows, 3) else panic("expected one stretch")
  expect stretch.teams[0].points == 2
  expect stretch.teams[1].problems == [Problem.impossible_substitution(5)]
}

test "a free throw with no foul is in the stretch that it's shot in" {
  [stretch] = stretches_in(["1,9:00,A,made,a,2", "1,9:00,A,ft_made,a,1/1"], 3)
    else panic("expected one stretch")
  expect stretch.teams[0].points == 3
}
