// Invents games, and writes their log.
//
// It plays them a possession at a time, so it knows what each lineup really did. The tests compare
// that with what's worked out from the log, so this module must use none of the program's rules.
import random

pub const header = "game,period,clock,team,event,player,detail\n"

const periods = 4
const period_seconds = 12 * 60

table Club | title: Str | roster: Str {
  herons   | "Herons"   | "Ada Bea Cam Dee Eve Fay Gil"
  otters   | "Otters"   | "Max Ned Oli Pat Quin Rob Sam"
}

pub data Earned { points: Int = 0, possessions: Int = 0 }

// One team's part in a stint. Its players are sorted, and there are none if it should be
// unassigned.
pub data Group { team: Text, players: List<Text>, earned: Earned = Earned {} }

// The play between two changes of players, with a group for each club.
pub data Stint { groups: List<Group>, seconds: Int = 0 }

// The position of a game's first stint, which gets all that should be unassigned.
const unassigned = 0

pub data Invented {
  rows: Text = "",
  stints: List<Stint> = [
    Stint { groups: Club.all.map(club => Group { team: club.title, players: [] }) },
  ],
  points_without_foul: Map<Text, Int> = Map(),  // Those in a stretch are left out.
}

// How an attempt to score ended. After a flagrant foul, the ball is kept.
type Ending = handed_over | missed | kept

// The first five players are on court. `unseen` is one of them whose name the scorer didn't catch.
data Squad { club: Club, players: List<Text>, unseen: Text? = none, score: Int = 0 }

data Simulation {
  rng: random.Rng,
  name: Text,
  squads: List<Squad>,
  oddity: F64,
  period: Int = 1,
  seconds_left: Int = 0,
  has_foul_at_stoppage: Bool = false,
  played: Invented = Invented {},
}

// The same seed and number always give the same game. `oddity` is the chance of each unusual play
// or slip of the scorer's, wherever one could happen.
pub fn game(seed: Int, number: Int, oddity: F64 = 0.0) -> Invented {
  squads = Club.all.map(club => Squad { club, players: club.roster.words().map(word => "{word}") })
  var simulation = Simulation {
    rng: random.stream(seed, number),
    name: "game-{number}",
    squads,
    oddity,
  }

  simulation.play_game()
  simulation.played
}

fn Club.opponent(self) -> Club {
  if self is :herons { :otters } else { :herons }
}

fn Simulation.play_game(edit self) {
  for period in 1..=periods { @play_period(period) }
  for squad in @squads {
    @played.rows.add("{@name},,,{squad.club.title},final,,{squad.score}\n")
  }
}

fn Simulation.play_period(edit self, period: Int) {
  @period = period
  @seconds_left = period_seconds
  for club in Club.all {
    edit squad = @squads[Int(club)]
    squad.players.sort()
    squad.unseen = none
    @write(club, "lineup,,{squad.players[..5].join(";")}")
  }

  @start_stint()
  var offense = Club.all[period % 2]
  while @seconds_left > 0 {
    while @attack(offense) {}
    offense = offense.opponent()
  }
}

// Plays one attempt to score, and returns true if the same possession goes on.
fn Simulation.attack(edit self, club: Club) -> Bool {
  seconds = min(@rng.between(4, 22), @seconds_left)
  @seconds_left -= seconds
  @played.stints[@stint()].seconds += seconds
  @has_foul_at_stoppage = false
  if @rng.chance(0.08) { @stop_play(club) }
  if @is_odd() { @technical() }

  player = @someone(club)
  (stint, ending) = match @rng.below(100) {
    0..=12 => @turn_over(club, player)
    13..=22 => @draw_foul(club, player, if @is_odd() { 3 } else { 2 })
    else => @shoot(club, player)
  }

  if ending is :missed and @seconds_left == 0 and @is_odd() { @dead_ball_rebound() }

  goes_on =
    @seconds_left > 0 and (ending is :kept or (ending is :missed and @rebound(club) == club))
  if not goes_on { @record(stint, club, Earned { possessions: 1 }) }
  goes_on
}

// This draws no number for an ordinary game, so that a new oddity doesn't change a seed's games.
fn Simulation.is_odd(edit self) -> Bool { @oddity > 0.0 and @rng.chance(@oddity) }

// A foul that doesn't change who has the ball.
fn Simulation.stop_play(edit self, offense: Club) {
  if @rng.chance(0.05) {
    @technical()
  } else {
    @foul(offense.opponent(), "personal")
    for club in Club.all { @substitute(club) }
  }
}

fn Simulation.technical(edit self) {
  club = Club.all[@rng.below(2)]
  (_, is_made) = @free_throws(club, @someone(club), 1, "technical")
  if not is_made and @is_odd() {
    if @rng.chance(0.5) { @substitute(club) }
    if @rng.chance(0.5) { @foul(club.opponent(), "personal") }
    @write(club, "rebound,,")
  }
}

// This and the next two return the stint that gets the possession if it ends here, and how the
// attempt ended.
fn Simulation.turn_over(edit self, club: Club, player: Str) -> (Size, Ending) {
  stint = @stint()
  @write(club, "turnover,{player},")

  // It may be a flagrant foul, whose free throws begin the other team's possession.
  if @seconds_left > 0 and @is_odd() {
    _ = @flagrant(club.opponent(), @someone(club.opponent()), 2)
  }

  (stint, :handed_over)
}

fn Simulation.shoot(edit self, club: Club, player: Str) -> (Size, Ending) {
  stint = @stint()
  value = if @rng.chance(0.35) { 3 } else { 2 }
  is_made = @rng.chance(if value == 3 { 0.35 } else { 0.5 })
  @write(club, "{if is_made { "made" } else { "miss" }},{player},{value}")
  if not is_made { return (stint, :missed) }

  @squads[Int(club)].score += value
  @record(stint, club, Earned { points: value })
  if not (@rng.chance(0.06) or @is_odd()) { return (stint, :handed_over) }

  (_, ending) = @draw_foul(club, player, 1)
  (stint, ending)
}

fn Simulation.draw_foul(edit self, club: Club, player: Str, attempts: Int) -> (Size, Ending) {
  if @is_odd() { return (@flagrant(club, player, attempts), :kept) }
  if attempts > 1 and @is_odd() { return @two_trips(club, player, attempts) }
  (stint, is_made) = @free_throws(club, player, attempts, "personal")
  (stint, if is_made { :handed_over } else { :missed })
}

// A personal and a flagrant foul at one stoppage, which are shot in either order.
fn Simulation.two_trips(edit self, club: Club, player: Str, attempts: Int) -> (Size, Ending) {
  if @rng.chance(0.5) {
    _ = @free_throws(club, player, attempts, "personal")
    return (@flagrant(club, player, 2), :kept)
  }

  _ = @flagrant(club, player, 2)
  (stint, is_made) = @free_throws(club, player, attempts, "personal")
  (stint, if is_made { :kept } else { :missed })
}

fn Simulation.flagrant(edit self, club: Club, player: Str, attempts: Int) -> Size {
  (stint, is_made) = @free_throws(club, player, attempts, "flagrant")
  if not is_made and @is_odd() { @dead_ball_rebound() }
  stint
}

// Plays a foul and its free throws. Returns the stint that they count in, and whether the last one
// was made.
fn Simulation.free_throws(
  edit self,
  club: Club,
  player: Str,
  attempts: Int,
  kind: Str,
) -> (Size, Bool) {
  // If the stoppage had another foul in the log, no reader could tell that this one was missing.
  is_logged = @has_foul_at_stoppage or not @is_odd()

  // Some scorers log the shot that was fouled as a miss, and give it a rebound.
  has_miss = is_logged and kind == "personal" and attempts > 1 and @is_odd()
  if has_miss { @write(club, "miss,{player},{attempts}") }
  if is_logged { @foul(club.opponent(), kind) }
  if has_miss { @dead_ball_rebound() }

  // This is taken now, before any substitution between free throws.
  stint = if is_logged { @stint() } else { unassigned }
  var points = 0, is_made = false
  for attempt in 1..=attempts {
    for either in Club.all {
      if (attempt == attempts or @is_odd()) and @rng.chance(0.3) {
        @substitute(either, shooter: player)
      }
    }

    is_made = @rng.chance(0.76)
    if is_made { points += 1 }
    if is_made and not is_logged and not @is_in_stretch() {
      @played.points_without_foul.increment(club.title)
    }

    event = if is_made { "ft_made" } else { "ft_miss" }
    @write(club, "{event},{player},{attempt}/{attempts} {kind}")
    if not is_made and attempt < attempts and @is_odd() { @dead_ball_rebound() }
  }

  @squads[Int(club)].score += points
  @record(stint, club, Earned { points })
  (stint, is_made)
}

// Returns the club that gets the ball.
fn Simulation.rebound(edit self, offense: Club) -> Club {
  if @is_odd() { @technical() }
  club = if @rng.chance(0.27) { offense } else { offense.opponent() }
  player: Text = if @rng.chance(0.1) { "" } else { @someone(club) }
  if not @is_odd() { @write(club, "rebound,{player},") }
  club
}

// The scorer gives it to either club, which doesn't get the ball by it.
fn Simulation.dead_ball_rebound(edit self) { @write(Club.all[@rng.below(2)], "rebound,,") }

fn Simulation.foul(edit self, club: Club, kind: Str) {
  @write(club, "foul,{@someone(club)},{kind}")
  @has_foul_at_stoppage = true
}

fn Simulation.substitute(edit self, club: Club, shooter: Str = "") {
  edit squad = @squads[Int(club)]
  place = @rng.below(5)
  leaving = squad.players[place]
  if leaving == shooter { return }

  squad.players.swap(place, @rng.between(5, squad.players.size - 1))
  if squad.unseen == leaving { squad.unseen = none }
  is_unseen = squad.unseen is none and @rng.chance(0.01 + @oddity / 10.0)
  if is_unseen { squad.unseen = squad.players[place] }
  entering: Text = if is_unseen { "?" } else { squad.players[place] }
  @write(club, "sub,{entering},{leaving}")
  @start_stint()
}

fn Simulation.someone(edit self, club: Club) -> Text { @squads[Int(club)].players[@rng.below(5)] }

fn Simulation.is_in_stretch(self) -> Bool { @squads.any(squad => squad.unseen is not none) }

fn Simulation.start_stint(edit self) {
  groups =
    @squads.map(squad => Group { team: squad.club.title, players: squad.players[..5].sorted() })
  @played.stints.push(Stint { groups })
}

fn Simulation.stint(self) -> Size {
  if @is_in_stretch() { unassigned } else { @played.stints.size - 1 }
}

fn Simulation.record(edit self, stint: Size, club: Club, earned: Earned) {
  edit total = @played.stints[stint].groups[Int(club)].earned
  total.points += earned.points
  total.possessions += earned.possessions
}

fn Simulation.write(edit self, club: Club, event: Str) {
  clock = "{@seconds_left / 60}:{(@seconds_left % 60).zero_pad(2)}"
  @played.rows.add("{@name},{@period},{clock},{club.title},{event}\n")
}
