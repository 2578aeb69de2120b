// Invents games, and writes their log.
//
// It plays them a possession at a time, so it knows what each lineup really did. The tests compare
// that with what's worked out from the log, so this module must use none of the program's rules.
import random

pub const header = "game,period,clock,team,event,player,detail\n"

const periods = 4
const period_seconds = 12 * 60

table Club | title: Str | roster: Str {
  herons   | "Herons"   | "Ada Bea Cam Dee Eve Fay Gil"
  otters   | "Otters"   | "Max Ned Oli Pat Quin Rob Sam"
}

pub data Earned { points: Int = 0, possessions: Int = 0 }

// `truth` is by team and sorted players, with no players for what should be unassigned.
pub data Invented { rows: Text = "", truth: Map<(Text, List<Text>), Earned> = Map() }

// The first five players are on court. `unseen` is one of them whose name the scorer didn't catch.
data Squad { club: Club, players: List<Text>, unseen: Text? = none, score: Int = 0 }

data Simulation {
  rng: random.Rng,
  name: Text,
  squads: List<Squad>,
  period: Int = 1,
  seconds_left: Int = 0,
  played: Invented = Invented {},
}

// The same seed and number always give the same game.
pub fn game(seed: Int, number: Int) -> Invented {
  squads = Club.all.map(club => Squad { club, players: club.roster.words().map(word => "{word}") })
  var simulation = Simulation { rng: random.stream(seed, number), name: "game-{number}", squads }
  simulation.play_game()
  simulation.played
}

fn Club.opponent(self) -> Club {
  if self is :herons { :otters } else { :herons }
}

fn Simulation.play_game(edit self) {
  for period in 1..=periods { @play_period(period) }
  for squad in @squads {
    @played.rows.add("{@name},,,{squad.club.title},final,,{squad.score}\n")
  }
}

fn Simulation.play_period(edit self, period: Int) {
  @period = period
  @seconds_left = period_seconds
  for club in Club.all {
    edit squad = @squads[Int(club)]
    squad.players.sort()
    squad.unseen = none
    @write(club, "lineup,,{squad.players[..5].join(";")}")
  }

  var offense = Club.all[period % 2]
  while @seconds_left > 0 {
    while @attack(offense) {}
    offense = offense.opponent()
  }
}

// Plays one attempt to score, and returns true if the same possession goes on.
fn Simulation.attack(edit self, club: Club) -> Bool {
  @seconds_left = max(@seconds_left - @rng.between(4, 22), 0)
  if @rng.chance(0.08) { @stop_play(club) }

  // This is taken now, before any substitution between free throws.
  lineup = @lineup(club)
  player = @someone(club)
  (points, is_miss) = match @rng.below(100) {
    0..=12 => {
      @write(club, "turnover,{player},")
      (0, false)
    }
    13..=22 => @free_throws(club, player, 2, "personal")
    else => @shoot(club, player)
  }

  goes_on = is_miss and @seconds_left > 0 and @rebound(club) == club
  @record(lineup, Earned { points, possessions: if goes_on { 0 } else { 1 } })
  goes_on
}

// A foul that doesn't change who has the ball.
fn Simulation.stop_play(edit self, offense: Club) {
  if @rng.chance(0.05) {
    club = Club.all[@rng.below(2)]
    lineup = @lineup(club)
    (points, _) = @free_throws(club, @someone(club), 1, "technical")
    @record(lineup, Earned { points })
  } else {
    @foul(offense.opponent(), "personal")
    for club in Club.all { @substitute(club) }
  }
}

// Returns the points, and whether the last shot missed.
fn Simulation.shoot(edit self, club: Club, player: Str) -> (Int, Bool) {
  value = if @rng.chance(0.35) { 3 } else { 2 }
  is_made = @rng.chance(if value == 3 { 0.35 } else { 0.5 })
  @write(club, "{if is_made { "made" } else { "miss" }},{player},{value}")
  if not is_made { return (0, true) }

  @squads[Int(club)].score += value
  if not @rng.chance(0.06) { return (value, false) }

  (bonus, is_miss) = @free_throws(club, player, 1, "personal")
  (value + bonus, is_miss)
}

// Plays a foul and its free throws. Returns the points, and whether the last one missed.
fn Simulation.free_throws(
  edit self,
  club: Club,
  player: Str,
  attempts: Int,
  kind: Str,
) -> (Int, Bool) {
  @foul(club.opponent(), kind)
  var points = 0, is_made = false
  for attempt in 1..=attempts {
    for either in Club.all {
      if attempt == attempts and @rng.chance(0.3) { @substitute(either, shooter: player) }
    }

    is_made = @rng.chance(0.76)
    if is_made { points += 1 }
    event = if is_made { "ft_made" } else { "ft_miss" }
    @write(club, "{event},{player},{attempt}/{attempts} {kind}")
  }

  @squads[Int(club)].score += points
  (points, not is_made)
}

// Returns the club that gets the ball.
fn Simulation.rebound(edit self, offense: Club) -> Club {
  club = if @rng.chance(0.27) { offense } else { offense.opponent() }
  player: Text = if @rng.chance(0.1) { "" } else { @someone(club) }
  @write(club, "rebound,{player},")
  club
}

fn Simulation.foul(edit self, club: Club, kind: Str) {
  @write(club, "foul,{@someone(club)},{kind}")
}

fn Simulation.substitute(edit self, club: Club, shooter: Str = "") {
  edit squad = @squads[Int(club)]
  place = @rng.below(5)
  leaving = squad.players[place]
  if leaving == shooter { return }

  squad.players.swap(place, @rng.between(5, squad.players.size - 1))
  if squad.unseen == leaving { squad.unseen = none }
  is_unseen = squad.unseen is none and @rng.chance(0.01)
  if is_unseen { squad.unseen = squad.players[place] }
  entering: Text = if is_unseen { "?" } else { squad.players[place] }
  @write(club, "sub,{entering},{leaving}")
}

fn Simulation.someone(edit self, club: Club) -> Text { @squads[Int(club)].players[@rng.below(5)] }

fn Simulation.lineup(self, club: Club) -> (Text, List<Text>) {
  if @squads.any(squad => squad.unseen is not none) { return (club.title, []) }
  (club.title, @squads[Int(club)].players[..5].sorted())
}

fn Simulation.record(edit self, lineup: (Text, List<Text>), earned: Earned) {
  if earned == Earned {} { return }
  edit total = @played.truth.get_or_insert(lineup, Earned {})
  total.points += earned.points
  total.possessions += earned.possessions
}

fn Simulation.write(edit self, club: Club, event: Str) {
  clock = "{@seconds_left / 60}:{(@seconds_left % 60).zero_pad(2)}"
  @played.rows.add("{@name},{@period},{clock},{club.title},{event}\n")
}
