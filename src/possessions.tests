import ./helpers { plays_of }

// Returns, for each possession, which of these rows are in it.
fn possessions_in(rows: [Str]) -> Text {
  counted = divide(plays_of(rows)).filter(passage => passage.is_possession)
  counted.map(passage => passage.positions.map(at => "{at - 2}").join(",")).join(" ")
}

test "a basket, a turnover or a defensive rebound hands over the ball" {
  expect possessions_in([
    "1,9:00,A,made,a,2", "1,8:50,B,turnover,v,", "1,8:40,A,miss,a,3", "1,8:38,B,rebound,v,",
    "1,8:20,B,miss,v,2",
  ]) == "0 1 2 3,4"
}

test "an offensive rebound continues the possession" {
  miss = "1,9:00,A,{each("miss,a,2", "ft_miss,a,2/2")}"
  expect possessions_in([miss, "1,8:58,A,rebound,{each("b", "")},", "1,8:50,A,made,b,2"]) == "0,1,2"
}

test "with no rebound logged, the next play shows who got the ball" {
  miss = "1,9:00,A,{each("miss,a,2", "ft_miss,a,3/3")}"
  expect possessions_in([miss, "1,8:50,A,made,b,2"]) == "0,1"
  expect possessions_in([miss, "1,8:50,B,made,v,2"]) == "0 1"
}

test "two trips at one stoppage are one possession" {
  expect possessions_in([
    "1,9:00,A,ft_made,a,2/2",
    "1,9:00,A,ft_made,a,1/2 {each("personal", "flagrant")}",
  ]) == "0,1"
}

test "a basket and its bonus free throw are one possession" {
  expect possessions_in([
    "1,9:00,A,made,a,2", "1,9:00,B,foul,v,", "1,9:00,A,ft_miss,a,1/1", "1,8:58,A,rebound,b,",
    "1,8:57,A,made,b,2",
  ]) == "0,2,3,4"
}

test "a technical free throw doesn't interrupt the other team" {
  expect possessions_in([
    "1,9:00,A,miss,a,2",
    "1,8:58,A,rebound,a,",
    "1,8:55,B,ft_miss,v,1/1 technical",
    "1,8:55,B,rebound,,",
    "1,8:50,A,made,a,2",
  ]) == "0,1,4"
}

test "the ball is kept after a flagrant foul" {
  expect possessions_in(["1,9:00,A,ft_made,a,2/2 flagrant", "1,8:50,A,made,a,2"]) == "0,1"
}

test "the ball is kept after a flagrant and a personal foul, whichever is shot first" {
  flagrant = "1,9:00,A,{each("ft_made", "ft_miss")},b,2/2 flagrant"
  personal = "1,9:00,A,ft_made,a,2/2"
  basket = "1,8:50,A,made,a,2"
  expect possessions_in([personal, flagrant, basket]) == "0,1,2"
  expect possessions_in([flagrant, personal, basket]) == "0,1,2"
  expect possessions_in([flagrant, personal, personal, basket]) == "0,1,2,3"
}

test "after both trips, the other team's attempt or rebound of a miss ends the possession" {
  flagrant = "1,9:00,A,ft_made,b,2/2 flagrant"
  basket = "1,8:50,A,made,a,2"
  expect possessions_in([flagrant, "1,9:00,A,ft_made,a,2/2", "1,8:55,B,miss,v,2", basket])
    == "0,1 2 3"
  expect possessions_in([flagrant, "1,9:00,A,ft_miss,a,2/2", "1,8:55,B,rebound,v,", basket])
    == "0,1 2 3"
}

test "a flagrant foul doesn't keep the ball at another stoppage, or in another possession" {
  flagrant = "1,9:00,A,ft_made,b,2/2 flagrant"
  basket = "1,8:50,A,made,a,2"
  expect possessions_in([flagrant, "1,8:59,A,ft_made,a,2/2", basket]) == "0,1 2"

  personal = "1,9:00,A,ft_made,a,2/2"
  expect possessions_in([flagrant, "1,9:00,A,turnover,a,", personal, basket]) == "0,1 2 3"
  expect possessions_in([flagrant, "1,9:00,B,ft_made,v,2/2", personal, basket]) == "0 1 2 3"
}

test "a basket ends a possession even at a flagrant foul's stoppage" {
  expect possessions_in([
    "1,9:00,A,ft_made,b,2/2 flagrant",
    "1,9:00,A,made,a,2",
    "1,8:50,A,made,a,2",
  ]) == "0,1 2"
}

test "a rebound between free throws or at the buzzer isn't a possession" {
  expect possessions_in(["1,9:00,A,ft_miss,a,1/2", "1,9:00,B,rebound,,", "1,9:00,A,ft_made,a,2/2"])
    == "0,2"
  expect possessions_in(["1,0:01,A,miss,a,3", "1,0:00,B,rebound,,"]) == "0"
  expect possessions_in(["1,0:01,A,miss,a,3", "1,0:00.1,B,rebound,v,"]) == "0 1"
}

test "a possession ends with its period" {
  expect possessions_in(["1,0:02,A,miss,a,2", "1,0:01,A,rebound,a,", "2,11:50,A,made,a,2"])
    == "0,1 2"
}

test "two turns stay apart when the log has nothing for the other team between them" {
  ending = each("made,a,2", "ft_made,a,2/2", "turnover,a,")
  expect possessions_in(["1,9:00,A,{ending}", "1,8:30,A,{each("miss,a,2", "ft_made,a,1/2")}"])
    == "0 1"
}

test "a missed technical's team rebound doesn't take a loose ball" {
  expect possessions_in([
    "1,9:00,A,miss,a,2",
    "1,8:58,B,ft_miss,v,1/1 technical",
    "1,8:58,B,rebound,,",
    "1,8:58,A,rebound,,",
    "1,8:50,A,made,a,2",
  ]) == "0,3,4"
}

test "a missed technical's rebound takes no loose ball, even after a change of players" {
  expect possessions_in([
    "1,9:00,A,miss,a,2",
    "1,8:58,B,ft_miss,v,1/1 technical",
    "1,8:58,B,sub,u,z",
    "1,8:58,A,lineup,,a;b;c;d;f",
    "1,8:58,B,rebound,,",
    "1,8:58,A,rebound,,",
    "1,8:50,A,made,a,2",
  ]) == "0,5,6"
}

test "a rebound that's put back with the clock showing 0:00 is part of the possession" {
  expect possessions_in(["1,0:01,A,miss,a,3", "1,0:00,A,rebound,b,", "1,0:00,A,made,b,2"])
    == "0,1,2"
}

test "a missed technical's rebound takes no loose ball, even after another foul" {
  expect possessions_in([
    "1,9:00,A,miss,a,2",
    "1,8:58,B,ft_miss,v,1/1 technical",
    "1,8:58,A,foul,a,technical",
    "1,8:58,B,rebound,,",
    "1,8:58,B,ft_made,v,1/1 technical",
    "1,8:58,A,rebound,,",
    "1,8:50,A,made,a,2",
  ]) == "0,5,6"
}

test "the other team's rebound between two trips at one stoppage is a dead ball" {
  expect possessions_in([
    "1,9:00,A,ft_miss,a,2/2",
    "1,9:00,B,rebound,,",
    "1,9:00,A,ft_made,b,1/2 {each("personal", "flagrant")}",
  ]) == "0,2"
}

test "a defensive rebound between its team's foul and the free throws is a dead ball" {
  expect possessions_in([
    "1,{each("9:00", "9:02")},A,miss,a,2",
    "1,9:00,B,foul,v,{each("personal", "flagrant")}",
    "1,9:00,B,rebound,{each("w", "")},",
    "1,9:00,{each("A,sub,f,e", "A,foul,a,", "B,ft_made,v,1/1 technical")}",
    "1,9:00,A,ft_made,a,1/2 {each("personal", "flagrant")}",
  ]) == "0,4"
}

test "a defensive rebound counts unless its team has already stopped the play with a foul" {
  miss = "1,9:01,A,miss,a,2"
  rebound = "1,9:00,B,rebound,w,"
  throw = "1,9:00,A,ft_made,a,1/2"
  expect possessions_in([miss, rebound, "1,9:00,B,foul,v,", throw]) == "0 1 3"

  other_foul = each("1,9:01,B,foul,v,", "1,9:00,B,foul,v,technical", "1,9:00,A,foul,a,")
  expect possessions_in([miss, other_foul, rebound, throw]) == "0 2 3"
}

test "a rebound after its team's foul counts unless the other team's free throw is next, there" {
  rows: List<Str> = ["1,9:00,A,miss,a,2", "1,9:00,B,foul,v,", "1,9:00,B,rebound,w,"]
  expect possessions_in(rows + ["1,9:00,A,ft_made,a,1/1 technical"]) == "0 2"
  expect possessions_in(rows + ["1,9:00,B,ft_made,v,1/2"]) == "0 2,3"
  expect possessions_in(rows + [each("1,8:59,A,ft_made,a,1/2", "1,9:00,A,made,a,2")]) == "0 2 3"
}

test "an offensive rebound after its team's foul still counts" {
  expect possessions_in([
    "1,9:00,A,miss,a,2", "1,9:00,A,foul,a,", "1,9:00,A,rebound,b,", "1,9:00,B,ft_made,v,1/2",
  ]) == "0,2 3"
}

test "a one-and-one is counted rightly when it's logged as README.md says" {
  rebound = "1,8:58,B,rebound,v,"
  expect possessions_in(["1,9:00,A,ft_miss,a,1/1", rebound]) == "0 1"
  expect possessions_in(["1,9:00,A,ft_made,a,1/2", "1,9:00,A,ft_miss,a,2/2", rebound]) == "0,1 2"
}
