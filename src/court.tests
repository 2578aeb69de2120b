import ./helpers { initials, plays_of }

fn lineup_after(rows: [Str], side: Side = :first) -> Text {
  courts = follow(plays_of(rows))
  initials(courts[courts.size - 1].rated_lineup(side))
}

test "the same five are one lineup, in whatever order they came on" {
  expect lineup_after(["1,9:00,A,sub,f,a"]) == "bcdef"
  expect lineup_after(["1,9:00,A,lineup,,f;e;d;c;b"]) == "bcdef"
  expect lineup_after(["1,9:00,B,sub,u,z", "2,9:00,A,miss,a,2"], :second) == "uvwxy"
}

test "names are compared exactly, apart from the spaces around them" {
  expect lineup_after(["1,9:00,A,lineup,,a ; A;b;c;d", "1,9:00,A,sub, f , d "]) == "Aabcf"
  expect lineup_after(["1,9:00,A,sub,f,E"]) == "none"
}

test "neither side is rated unless both have exactly five known players" {
  players = each("", "a;b;c;d", "a;b;c;d;e;f", "a;b;c;d;?", "a;b;c;d;e;?", "a;a;b;c;d")
  expect lineup_after(["1,9:00,{each("A", "B")},lineup,,{players}"], each(Side.all)) == "none"
}

test "the lineup is known again once its unknown player leaves" {
  expect lineup_after(["1,9:00,A,sub,?,e"]) == "none"
  expect lineup_after(["1,9:00,A,sub,?,e", "1,8:00,A,sub,f,a"]) == "none"
  expect lineup_after(["1,9:00,A,sub,?,e", "1,8:00,A,sub,f,{each("?", "g")}"]) == "abcdf"
}

test "an impossible substitution leaves the side unknown until its next lineup row" {
  impossible = "1,9:00,A,sub,{each("f,g", "f,?", "a,b")}"
  expect lineup_after([impossible, "1,8:00,A,sub,h,a"]) == "none"
  expect lineup_after([impossible, "1,8:00,A,lineup,,a;b;c;d;f"]) == "abcdf"
}
