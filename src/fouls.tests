import ./games { Attempt }
import ./helpers { plays_of }

// For each free throw in one stoppage, returns which of these rows is its foul.
fn fouls_in(stoppage: [Str]) -> List<Int?> {
  rows = stoppage.map(row => "1,5:00,{row}")
  plays = plays_of(rows.map(row => row[..]))
  moments = earned_at(plays)
  var found = List<Int?>()
  for at, play in plays {
    if play.action is :free_throw(_) { found.push(moments[at].map(foul => foul - 2)) }
  }

  found
}

test "a technical in the middle of a trip has its own foul" {
  expect fouls_in([
    "B,foul,v,",
    "A,ft_made,a,1/2",
    "B,foul,v,technical",
    "A,ft_made,b,1/1 technical",
    "A,ft_miss,a,2/2",
  ]) == [0, 2, 0]
}

test "a trip belongs to the other team's latest personal foul" {
  expect fouls_in(["B,foul,v,", "A,sub,f,e", "B,foul,w,", "A,foul,b,", "A,ft_made,a,1/1"]) == [2]
}

test "a new foul doesn't take over a trip that has begun" {
  expect fouls_in([
    "B,foul,v,", "A,ft_made,a,1/2", "B,foul,w,", "A,ft_made,a,2/2", "A,ft_made,b,1/1",
  ]) == [0, 0, 2]
}

test "technical and flagrant fouls are shot in order" {
  kind = each("technical", "flagrant")
  foul = "B,foul,v,{kind}"
  throw = "A,ft_made,a,1/1 {kind}"
  expect fouls_in([foul, "A,sub,f,e", foul, throw, throw]) == [0, 2]
}

test "two fouls that are called before either is shot are shot in order" {
  expect fouls_in([
    "B,foul,v,", "A,sub,f,e", "B,foul,w,", "A,ft_miss,a,1/2", "A,ft_miss,a,2/2", "A,ft_made,f,1/2",
    "A,ft_made,f,2/2",
  ]) == [0, 0, 2, 2]
}

test "a trip with no foul left shares the foul of the trip before it" {
  kind = each("personal", "technical", "flagrant")
  foul = "B,foul,v,{kind}"
  throw = "A,ft_made,a,1/1 {kind}"
  expect fouls_in([foul, throw, "A,sub,f,e", "A,ft_miss,a,1/2 {kind}", "A,ft_made,a,2/2 {kind}"])
    == [0, 0, 0]

  expect fouls_in([foul, foul, throw, throw, throw]) == [0, 1, 1]
}

test "a trip doesn't share a foul from an earlier stoppage" {
  plays = plays_of(["1,5:00,B,foul,v,", "1,5:00,A,ft_miss,a,1/1", "1,4:59,A,ft_made,a,1/1"])
  expect earned_at(plays)[3] == 2 and earned_at(plays)[4] is none
}

test "a trip whose first shot wasn't logged still finds its foul" {
  expect fouls_in(["B,foul,v,", "A,ft_made,a,2/2"]) == [0]
  expect fouls_in(["B,foul,v,", "A,ft_made,a,1/1", "B,foul,w,", "A,ft_made,b,2/2"]) == [0, 2]
}

test "an unrelated foul doesn't stand in for a missing one" {
  foul =
    each("2,5:01,B,foul,v,", "1,5:00,B,foul,v,", "2,5:00,A,foul,a,", "2,5:00,B,foul,v,technical")
  expect earned_at(plays_of([foul, "2,5:00,A,ft_made,a,1/1", "2,5:00,B,foul,w,"]))[3] is none
}

// `idle_foul` awards nothing. `lone_trip` is a foul and all its free throws but the first, which
// the scorer missed.
type Call = foul(attempts: Attempt) | shoot | idle_foul | lone_trip

test "each free throw gets the foul that really awarded it" (kind: FoulKind, calls: List<Call>) {
  var rows = List<Text>(), owed = Deque<(Int, Text)>(), truth = List<Int?>()
  foul = "B,foul,v,{kind.name}"
  for call in calls + List.filled(3 * calls.size, Call.shoot) {
    match call {
      :foul(attempts) => {
        for attempt in 1..=attempts { owed.push_back((rows.size, "{attempt}/{attempts}")) }
        rows.push(foul)
      }
      :shoot => if owed.pop_front() is some((row, detail)) {
        rows.push("A,ft_made,a,{detail} {kind.name}")
        truth.push(row)
      }
      // While free throws are owed, no reader could tell these two from other calls.
      :idle_foul => if owed.is_empty() { rows.push("B,foul,v,personal") }
      :lone_trip => if owed.is_empty() {
        truth.push(rows.size)
        rows += [foul, "A,ft_made,a,2/2 {kind.name}"]
      }
    }
  }

  expect fouls_in(rows.map(row => row[..])) == truth
}
