// Follows who is on court.
import ./games { Action, Play, Side }

// Five different players. They're in order of name, so the same five are always the same Lineup.
pub type Lineup { pub readonly players: List<Text> }
  claim @players.size == 5
  claim every at in 1..@players.size { @players[at - 1] < @players[at] }

pub spec fn are_five_known(listed: [Text?]) -> Bool {
  listed.size == 5 and not listed.has(none) and listed.all_distinct(player => player)
}

// Returns none unless these are exactly five known players.
pub fn Lineup.from_players(listed: [Text?]) -> Lineup? {
  claim (result is not none) == are_five_known(listed)
  claim if result is some(lineup) {
    every name: Text { lineup.players.has(name) == listed.has(name) }
  }

  if listed.size != 5 or listed.any(player => player is none) { return none }
  players = listed.map(player => player else panic("each player is known")).sorted()
  for at in 1..players.size {
    if players[at - 1] >= players[at] { return none }
  }

  Lineup { players }
}

// The same five can't be split over two rows of the ratings.
pub proof fn same_five_are_one_lineup(a: Lineup, b: Lineup) {
  require every name: Text { a.players.has(name) == b.players.has(name) }
  claim a == b

  same_members_sorted(a.players, b.players, (x, y) => x < y)
}

// What the log says about one side's players.
pub type Floor =
  | unlisted
  | listed(players: List<Text?>)
  | impossible_substitution(line: Size)  // The one on this line doesn't fit who was on court.
  | outsider(line: Size, player: Text)   // The play on this line is by none of the five.

pub fn Floor.lineup(self) -> Lineup? {
  claim (result is not none) == (self is :listed(players) and are_five_known(players))
  claim if self is :listed(players) { result == Lineup.from_players(players) }

  if self is :listed(players) { Lineup.from_players(players) } else { none }
}

fn Floor.after(self, play: Play) -> Floor {
  claim is_floor_after(self, play, result)

  match play.action {
    :lineup(players) => :listed(players)
    :substitution(entering, leaving) if self is :listed(players) => {
      next = substituted(players, entering, leaving) else return :impossible_substitution(play.line)
      :listed(next)
    }
    _ if @is_missing_player_of(play) => :outsider(play.line, play.player)
    else => self
  }
}

// True if the play shows that these five known players aren't the ones on court.
fn Floor.is_missing_player_of(self, play: Play) -> Bool {
  // A coach or the bench can commit a technical foul.
  if play.player is "" | "?" or play.action is :foul(:technical) { return false }
  self is :listed(players) and not players.has(play.player) and @lineup() is not none
}

// Returns none if the substitution can't have happened.
fn substituted(players: [Text?], entering: Text?, leaving: Text?) -> List<Text?>? {
  if entering is not none and players.has(entering) { return none }
  if leaving is not none and players.count(player => player == leaving) > 1 { return none }

  // Someone who leaves without having been named must be one of the unknown players.
  at = try (players.find(leaving) else players.find_where(player => player is none))
  var next = copy players
  next[at] = entering
  next
}

pub data Court { first: Floor = :unlisted, second: Floor = :unlisted }

pub fn Court.floor(self, side: Side) -> read Floor {
  if side is :first { @first } else { @second }
}

pub fn Court.is_five_a_side(self) -> Bool {
  @first.lineup() is not none and @second.lineup() is not none
}

// Returns the lineup that this side's plays count for, which is none unless both sides are known.
pub fn Court.rated_lineup(self, side: Side) -> Lineup? {
  claim (result is not none) == (@first.lineup() is not none and @second.lineup() is not none)
  claim result is none or result == if side is :first { @first.lineup() } else { @second.lineup() }

  if @is_five_a_side() { @floor(side).lineup() } else { none }
}

// The row names a player who can only have done this from the court.
spec fn puts_player_on_court(play: Play) -> Bool {
  play.player != "" and play.player != "?" and match play.action {
    :shot(_) | :free_throw(_) | :rebound | :turnover => true
    :foul(kind) => kind is :personal | :flagrant
    :lineup(_) | :substitution(_, _) => false
  }
}

// How one of a side's own plays changes who it has on court.
spec fn is_floor_after(before: Floor, play: Play, after: Floor) -> Bool {
  if play.action is :lineup(named) { return after is :listed(players) and players == named }
  :listed(players) = before else return after == before
  if are_five_known(players) and puts_player_on_court(play) and not players.has(play.player) {
    return after == :outsider(play.line, play.player)
  }

  :substitution(entering, leaving) = play.action else return after == before
  replaced = if players.has(leaving) { leaving } else { none }
  is_listed_twice = leaving is not none and any i in 0..players.size {
    any j in 0..i { players[i] == leaving and players[j] == leaving }
  }

  is_already_on = entering is not none and players.has(entering)
  if not players.has(replaced) or is_listed_twice or is_already_on {
    return after == :impossible_substitution(play.line)
  }

  after is :listed(next) and any place in 0..players.size {
    players[place] == replaced and next == players.with_item_at(place, entering)
  }
}

spec fn is_court_after(before: Court, play: Play, after: Court) -> Bool {
  match play.side {
    :first => is_floor_after(before.first, play, after.first) and after.second == before.second
    :second => is_floor_after(before.second, play, after.second) and after.first == before.first
  }
}

spec fn takes_off(play: Play, side: Side, name: Text) -> Bool {
  play.side == side and play.action is :substitution(_, leaving) and leaving == name
}

spec fn brings_on(play: Play, side: Side, name: Text) -> Bool {
  play.side == side and match play.action {
    :lineup(players) => players.has(name)
    :substitution(entering, _) => entering == name
    else => false
  }
}

// By the row at `at`, a substitution has taken this player off, and no row has brought her back.
pub spec fn is_on_bench(plays: [Play], at: Int, side: Side, name: Text) -> Bool {
  at < plays.size and any left in 0..at + 1 {
    takes_off(plays[left], side, name)
      and every since in left..at + 1 { not brings_on(plays[since], side, name) }
  }
}

spec fn Floor.lists(self, name: Text) -> Bool { self is :listed(players) and players.has(name) }

// Returns the court as each play leaves it.
pub fn follow(plays: [Play]) -> List<Court> {
  claim result.size == plays.size
  claim every at, play in plays {
    is_court_after(
      result.get(at - 1) else Court { first: :unlisted, second: :unlisted },
      play,
      result[at],
    )
  }

  // Nobody is on court and on the bench at once.
  claim every at, on_court in result {
    every side: Side {
      every name: Text {
        not (is_on_bench(plays, at, side, name) and on_court.floor(side).lists(name))
      }
    }
  }

  var courts = List<Court>(), court = Court {}
  for play in plays {
    invariant court == (courts.last() else Court {})

    match play.side {
      :first => court.first = court.first.after(play)
      :second => court.second = court.second.after(play)
    }

    courts.push(court)
  }

  courts
}

// Points, possessions and time all go to a `rated_lineup`, so nobody gets them from the bench.
pub proof fn nobody_is_rated_from_bench(plays: [Play], at: Size, side: Side) {
  require at < plays.size
  claim if follow(plays)[at].rated_lineup(side) is some(five) {
    every name in five.players { not is_on_bench(plays, at, side, name) }
  }
}
