import ./helpers { credits_text, plays_of }

fn charged(rows: [Str]) -> Text { credits_text(charges(credit.count(plays_of(rows)))) }

test "each side's baskets are charged to the other's five" {
  expect charged(["1,9:00,A,made,a,2", "1,8:40,B,made,v,3"]) == "vwxyz 2/1, abcde 3/1"
}

test "a free throw of any kind is charged to the five at its foul" {
  kind = each("personal", "technical", "flagrant")
  possessions = if kind == "technical" { 0 } else { 1 }
  expect charged(["1,9:00,B,foul,z,{kind}", "1,9:00,B,sub,u,z", "1,9:00,A,ft_made,a,1/1 {kind}"])
    == "vwxyz 1/{possessions}"
}

test "each of a stoppage's trips is charged to the five at its own foul" {
  expect charged([
    "1,9:00,B,foul,z,technical",
    "1,9:00,B,sub,u,z",
    "1,9:00,B,foul,u,technical",
    "1,9:00,B,sub,t,u",
    "1,9:00,A,ft_made,a,1/1 technical",
    "1,9:00,A,ft_made,a,1/1 technical",
  ]) == "vwxyz 1/0, uvwxy 1/0"
}

test "a possession that spans a substitution is charged to the five at its last play" {
  expect charged([
    "1,9:00,B,foul,v,", "1,9:00,A,ft_made,a,1/2", "1,9:00,B,sub,u,z", "1,9:00,A,ft_miss,a,2/2",
    "1,8:59,A,rebound,b,", "1,8:58,A,made,b,2",
  ]) == "vwxyz 1/0, uvwxy 2/1"
}

test "a defense isn't charged while either side is unknown" {
  expect charged([each("1,9:10,A,sub,?,e", "1,9:10,B,sub,?,z"), "1,9:00,A,made,a,2"]) == "none 2/1"
}

test "a free throw with no foul is unassigned, but its basket's defense keeps the possession" {
  throw = "1,9:00,A,ft_made,a,1/1"
  expect charged([throw]) == "none 1/1"
  expect charged(["1,9:00,A,made,a,2", "1,9:00,B,sub,u,z", throw]) == "vwxyz 2/1, none 1/0"
}

test "a basket's defense keeps the possession when its bonus's foul is in a stretch" {
  expect charged([
    "1,9:00,A,made,a,2", "1,9:00,B,sub,?,z", "1,9:00,B,foul,v,", "1,9:00,A,ft_made,a,1/1",
  ]) == "vwxyz 2/1, none 1/0"
}

test "a bonus is charged by its foul, even if the basket is by someone who isn't on court" {
  basket = "1,9:00,A,made,f,2"
  foul = "1,9:00,B,foul,v,"
  throw = "1,9:00,A,ft_made,f,1/1"
  expect charged([basket, foul, throw]) == "none 2/0, none 1/1"
  expect charged([foul, basket, throw]) == "none 2/0, vwxyz 1/1"
}
