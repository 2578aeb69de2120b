// Decides which lineup each play counts for, in the new way and in the old.
import ./court { Court, Lineup }
import ./fouls
import ./games { Play, Side }
import ./old_module { Estimate }
import ./possessions { Passage }

// Counted possessions are whole, but the formula's aren't.
pub type Possessions = Decimal(2)

pub data Tally { points: Int = 0, possessions: Possessions = 0 }

pub fn Tally.plus(self, other: Tally) -> Tally {
  Tally { points: @points + other.points, possessions: @possessions + other.possessions }
}

pub fn Tally.minus(self, other: Tally) -> Tally {
  Tally { points: @points - other.points, possessions: @possessions - other.possessions }
}

// What one play adds to a lineup. With no lineup, it's unassigned.
pub data Credit { side: Side, lineup: Lineup?, tally: Tally }

// A game as the new rules see it, with a court and a credit for each play.
pub data Count { courts: List<Court>, passages: List<Passage>, credits: List<Credit> }

// Each play's points are credited once, to the side that scored them.
pub spec fn credits_all_points(plays: [Play], credits: [Credit]) -> Bool {
  credits.size == plays.size and every at in 0..plays.size {
    credits[at].side == plays[at].side and credits[at].tally.points == plays[at].points()
  }
}

// A free throw counts for the lineup at its foul, and any other play for the one on court.
spec fn is_due(plays: [Play], courts: [Court], at: Int, lineup: Lineup?) -> Bool {
  if not (0 <= at < plays.size == courts.size) { return false }
  play = plays[at]
  if play.action is not :free_throw(_) { return lineup == courts[at].rated_lineup(play.side) }

  (lineup is none and fouls.is_missing(plays, at)) or any foul in 0..at {
    fouls.could_award(plays[foul], play) and lineup == courts[foul].rated_lineup(play.side)
  }
}

pub fn count(plays: [Play]) -> Count {
  claim credits_all_points(plays, result.credits)
  claim result.courts == court.follow(plays)
  claim every at in 0..plays.size { is_due(plays, result.courts, at, result.credits[at].lineup) }

  courts = court.follow(plays)
  passages = possessions.divide(plays)
  charged = Set.of(passages.filter_map(passage => charged_play(plays, passage)))

  var credits = List<Credit>()
  for at, play in plays {
    invariant credits_all_points(plays[..at], credits)
    invariant every done in 0..at { is_due(plays, courts, done, credits[done].lineup) }

    lineup = if earned_at(plays, at) is some(moment) {
      courts[moment].rated_lineup(play.side)
    } else {
      none
    }

    tally = Tally { points: play.points(), possessions: if charged.has(at) { 1 } else { 0 } }
    credits.push(Credit { side: play.side, lineup, tally })
  }

  Count { courts, passages, credits }
}

// Returns the position whose court decides who gets this play. For a free throw that's its foul,
// or none if the log lacks it.
pub fn earned_at(plays: [Play], at: Size) -> Size? {
  if plays[at].action is :free_throw(_) { fouls.find(plays, at) } else { at }
}

// Returns the play that carries a possession's count, which is normally its last.
fn charged_play(plays: [Play], passage: Passage) -> Size? {
  if not passage.is_possession { return none }
  last = try passage.positions.last()

  // A bonus free throw whose foul is missing mustn't take the possession away from its basket.
  placed = passage.positions.last_where(at => earned_at(plays, at) is not none) else last
  is_basket = plays[placed].action is :shot(shot) and shot.is_made
  if is_basket and plays[placed].time == plays[last].time { placed } else { last }
}

// Returns the old module's answers as credits. A group that isn't five known players is unassigned.
pub fn from_estimates(plays: [Play], estimates: [Estimate]) -> List<Credit> {
  require estimates.size == plays.size

  List.filled_by(plays.size, at => {
    estimate = estimates[at]
    tally = Tally { points: estimate.points, possessions: Possessions.units(estimate.hundredths) }
    Credit { side: plays[at].side, lineup: Lineup.from_players(estimate.players), tally }
  })
}
