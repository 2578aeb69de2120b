import ./helpers { initials, plays_of }

fn lineup_after(rows: [Str], side: Side = :first) -> Text {
  courts = follow(plays_of(rows))
  initials(courts[courts.size - 1].rated_lineup(side))
}

test "the same five are one lineup, in whatever order they came on" {
  expect lineup_after(["1,9:00,A,sub,f,a"]) == "bcdef"
  expect lineup_after(["1,9:00,A,lineup,,f;e;d;c;b"]) == "bcdef"
  expect lineup_after(["1,9:00,B,sub,u,z", "2,9:00,A,miss,a,2"], :second) == "uvwxy"
}

test "names are compared exactly, apart from the spaces around them" {
  expect lineup_after(["1,9:00,A,lineup,,a ; A;b;c;d", "1,9:00,A,sub, f , d "]) == "Aabcf"
  expect lineup_after(["1,9:00,A,sub,f,E"]) == "none"
}

test "neither side is rated unless both have exactly five known players" {
  players = each("", "a;b;c;d", "a;b;c;d;e;f", "a;b;c;d;?", "a;b;c;d;e;?", "a;a;b;c;d")
  expect lineup_after(["1,9:00,{each("A", "B")},lineup,,{players}"], each(Side.all)) == "none"
}

test "the lineup is known again once its unknown player leaves" {
  expect lineup_after(["1,9:00,A,sub,?,e"]) == "none"
  expect lineup_after(["1,9:00,A,sub,?,e", "1,8:00,A,sub,f,a"]) == "none"
  expect lineup_after(["1,9:00,A,sub,?,e", "1,8:00,A,sub,f,{each("?", "g")}"]) == "abcdf"
}

test "an impossible substitution leaves the side unknown until its next lineup row" {
  impossible = "1,9:00,A,sub,{each("f,g", "f,?", "a,b")}"
  expect lineup_after([impossible, "1,8:00,A,sub,h,a"]) == "none"
  expect lineup_after([impossible, "1,8:00,A,lineup,,a;b;c;d;f"]) == "abcdf"
}

test "a substitution doesn't fit if its named leaver is listed more than once" {
  players = each("a;a;b;c;d", "a;b;c;a;?", "a;a;a;b;c", "a;b;c;d;e;a")
  courts = follow(plays_of(["1,9:00,A,lineup,,{players}", "1,8:00,A,sub,{each("f", "?")},a"]))
  expect courts[3].first == :impossible_substitution(5)
}

test "a substitution still fits if it's another name, or ?, that's repeated" {
  courts = follow(plays_of(["1,9:00,A,lineup,,a;a;b;c;d", "1,8:00,A,sub,f,b"]))
  expect courts[3].first == :listed(["a", "a", "f", "c", "d"])

  leaving = each("?", "g")
  expect lineup_after([
    "1,9:00,A,lineup,,a;b;c;?;?",
    "1,8:00,A,sub,d,{leaving}",
    "1,7:00,A,sub,f,?",
  ]) == "abcdf"
}

const plays_by_f: [Str] = [
  "made,f,2",
  "miss,f,3",
  "ft_made,f,1/2",
  "ft_miss,f,2/2 flagrant",
  "ft_made,f,1/1 technical",
  "rebound,f,",
  "turnover,f,",
  "foul,f,",
  "foul,f,flagrant",
]

test "a play by someone who isn't on court leaves the side unknown until its next lineup row" {
  play = "1,9:00,A,{each(plays_by_f)}"
  expect lineup_after([play], each(Side.all)) == "none"
  expect lineup_after([play, "1,9:00,A,sub,f,e", "2,9:00,B,lineup,,v;w;x;y;z"]) == "none"
  expect lineup_after([play, "1,9:00,A,lineup,,a;b;c;d;f"]) == "abcdf"
}

test "who is on court goes by the order of the rows, even at one clock" {
  expect lineup_after(["1,9:00,A,sub,f,e", "1,9:00,A,{each(plays_by_f)}"]) == "abcdf"
  expect lineup_after(["1,9:00,A,foul,e,", "1,9:00,A,sub,f,e"]) == "abcdf"
  expect lineup_after(["1,9:00,A,sub,f,e", "1,9:00,A,foul,e,"]) == "none"
}

test "a misspelled player or an opponent isn't one of the five" {
  expect lineup_after(["1,9:00,A,made,{each("E", "v", "a;b")},2"]) == "none"
}

test "a technical foul, or a play with no named player, isn't checked" {
  expect lineup_after(["1,9:00,A,foul,f,technical"]) == "abcde"
  unnamed = each(plays_by_f).replace(",f,", each(",,", ",?,"))
  expect lineup_after(["1,9:00,A,{unnamed}"]) == "abcde"
}

test "a side is checked just when it's five known players, whatever its opponent is" {
  unknown = each(
    "lineup,,a;b;c;d",
    "lineup,,a;b;c;d;e;g",
    "lineup,,a;a;b;c;d",
    "sub,?,e",
    "sub,g,h",
    "miss,g,2",
  )
  own = follow(plays_of(["1,9:00,A,{unknown}", "1,8:00,A,made,f,2"]))
  expect own[3] == own[2]

  opponent = follow(plays_of(["1,9:00,B,{unknown}", "1,8:00,A,made,f,2"]))
  expect opponent[3] == Court { first: :outsider(5, "f"), second: opponent[2].second }
}
