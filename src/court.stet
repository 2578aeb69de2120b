// Follows who is on court.
import ./games { Action, Play, Side }

// Five different players. They're in order of name, so the same five are always the same Lineup.
pub type Lineup { pub readonly players: List<Text> }
  claim @players.size == 5
  claim every at in 1..@players.size { @players[at - 1] < @players[at] }

// Returns none unless these are exactly five known players.
pub fn Lineup.from_players(listed: [Text?]) -> Lineup? {
  claim if result is not none {
    listed.size == 5 and every player in listed { player is not none }
  }

  if listed.size != 5 or listed.any(player => player is none) { return none }
  players = listed.map(player => player else panic("each player is known")).sorted()
  for at in 1..players.size {
    if players[at - 1] >= players[at] { return none }
  }

  Lineup { players }
}

// What the log says about one side's players.
pub type Floor =
  | unlisted
  | listed(players: List<Text?>)
  | contradicted(line: Size)  // The substitution on this line doesn't fit who was on court.

pub fn Floor.lineup(self) -> Lineup? {
  if self is :listed(players) { Lineup.from_players(players) } else { none }
}

fn Floor.after(self, play: Play) -> Floor {
  match play.action {
    :lineup(players) => :listed(players)
    :substitution(entering, leaving) if self is :listed(players) => {
      next = substituted(players, entering, leaving) else return :contradicted(play.line)
      :listed(next)
    }
    else => self
  }
}

// Returns none if the substitution can't have happened.
fn substituted(players: [Text?], entering: Text?, leaving: Text?) -> List<Text?>? {
  if entering is not none and players.has(entering) { return none }

  // Someone who leaves without having been named must be one of the unknown players.
  at = try (players.find(leaving) else players.find_where(player => player is none))
  var next = copy players
  next[at] = entering
  next
}

pub data Court { first: Floor = :unlisted, second: Floor = :unlisted }

pub fn Court.floor(self, side: Side) -> read Floor {
  if side is :first { @first } else { @second }
}

pub fn Court.is_five_a_side(self) -> Bool {
  @first.lineup() is not none and @second.lineup() is not none
}

// Returns the lineup that this side's plays count for, which is none unless both sides are known.
pub fn Court.rated_lineup(self, side: Side) -> Lineup? {
  claim (result is not none) == (@first.lineup() is not none and @second.lineup() is not none)
  claim result is none or result == @floor(side).lineup()

  if @is_five_a_side() { @floor(side).lineup() } else { none }
}

// Returns the court as each play leaves it.
pub fn follow(plays: [Play]) -> List<Court> {
  claim result.size == plays.size

  var courts = List<Court>(), court = Court {}
  for play in plays {
    match play.side {
      :first => court.first = court.first.after(play)
      :second => court.second = court.second.after(play)
    }

    courts.push(court)
  }

  courts
}
