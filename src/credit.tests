import ./helpers { credits_text, plays_of }

fn credited(rows: [Str]) -> Text { credits_text(count(plays_of(rows)).credits) }

test "free throws and their possession go to the lineup at the foul" {
  expect credited([
    "1,9:00,B,foul,v,", "1,9:00,A,sub,f,e", "1,9:00,A,ft_made,a,1/2", "1,9:00,A,sub,g,d",
    "1,9:00,A,ft_made,a,2/2",
  ]) == "abcde 1/0, abcde 1/1"
}

test "a substitute's putback is the new lineup's" {
  expect credited([
    "1,9:00,B,foul,v,", "1,9:00,A,ft_made,a,1/2", "1,9:00,A,sub,f,e", "1,9:00,A,ft_miss,a,2/2",
    "1,8:59,A,rebound,f,", "1,8:58,A,made,f,2",
  ]) == "abcde 1/0, abcdf 2/1"
}

test "a technical free throw adds a point and no possession" {
  expect credited([
    "1,9:00,B,foul,v,technical",
    "1,9:00,A,sub,f,e",
    "1,9:00,A,ft_made,f,1/1 technical",
  ]) == "abcde 1/0"
}

test "it's the court at the foul that has to be five a side" {
  foul = "1,9:00,B,foul,v,"
  throw = "1,9:00,A,ft_made,a,1/1"
  expect credited([foul, "1,9:00,B,sub,?,z", throw]) == "abcde 1/1"
  expect credited(["1,9:30,B,sub,?,z", foul, "1,9:00,B,sub,z,?", throw]) == "none 1/1"
}

test "a free throw with no foul is unassigned, but a basket keeps its possession" {
  throw = "1,9:00,A,ft_made,a,1/1"
  expect credited([throw]) == "none 1/1"
  expect credited(["1,9:00,A,made,a,2", throw]) == "abcde 2/1, none 1/0"
}

test "a basket doesn't keep a possession that ends with a later trip whose foul is missing" {
  expect credited([
    "1,9:00,A,made,a,2",
    "1,9:00,A,ft_miss,a,1/1",
    "1,8:55,A,sub,{each("f", "?")},e",
    "1,8:50,A,ft_made,a,1/2",
    "1,8:50,A,ft_made,a,2/2",
  ]) == "abcde 2/0, none 1/0, none 1/1"
}

const basket_then_stretch: List<Str> = ["1,9:00,A,made,a,2", "1,9:00,B,foul,u,"]

test "a basket keeps its possession if only unassigned free throws follow at that stoppage" {
  made = "1,9:00,A,ft_made,a,1/1"
  expect credited(basket_then_stretch + [made]) == "abcde 2/1, none 1/0"
  expect credited(basket_then_stretch + ["1,9:00,A,ft_miss,a,1/1"]) == "abcde 2/1"

  // The second trip's foul is missing.
  expect credited(basket_then_stretch + [made, "1,9:00,A,ft_made,a,1/1 flagrant"])
    == "abcde 2/1, none 1/0, none 1/0"

  second_chance: List<Str> = ["1,9:05,A,miss,a,2", "1,9:04,A,rebound,a,"]
  expect credited(second_chance + basket_then_stretch + [made]) == "abcde 2/1, none 1/0"
}

test "a possession with anything else after its basket goes by its last play" {
  missed = basket_then_stretch + ["1,9:00,A,ft_miss,a,1/1"]
  expect credited(missed + ["1,9:00,A,rebound,b,"]) == "abcde 2/0, none 0/1"
  expect credited(missed + ["1,8:59,A,ft_miss,a,1/1"]) == "abcde 2/0, none 0/1"

  known_again: List<Str> = ["1,9:00,B,lineup,,u;w;x;y;z", "1,9:00,A,sub,f,e", "1,9:00,B,foul,u,"]
  expect credited(missed + known_again + ["1,9:00,A,ft_miss,a,1/1"]) == "abcde 2/0, abcdf 0/1"

  expect credited([
    "1,9:00,A,made,a,2", "1,9:00,B,foul,v,", "1,9:00,A,ft_miss,a,1/1", "1,9:00,B,foul,u,",
    "1,9:00,A,ft_miss,a,1/1",
  ]) == "abcde 2/0, none 0/1"
}

test "a rebound at the buzzer doesn't move the possession to five who never had the ball" {
  rows: List<Str> = [
    "1,0:00,B,foul,v,", "1,0:00,A,ft_made,a,1/2", "1,0:00,A,sub,f,e", "1,0:00,A,ft_miss,a,2/2",
  ]
  rebound = each("1,0:00,A,rebound,,", "1,0:00,A,rebound,f,", "1,0:00,B,rebound,,")
  expect credited(rows + [rebound]) == "abcde 1/0, abcde 0/1"
  expect credited(["1,1:00,A,lineup,,a;b;c;d;?"] + rows + [rebound]) == "none 1/0, none 0/1"
}

test "a bonus goes by its foul, even if the basket is by someone who isn't on court" {
  basket = "1,9:00,A,made,f,2"
  foul = "1,9:00,B,foul,v,"
  throw = "1,9:00,A,ft_made,f,1/1"
  expect credited([basket, foul, throw]) == "none 2/0, none 1/1"
  expect credited([foul, basket, throw]) == "none 2/0, abcde 1/1"
}
