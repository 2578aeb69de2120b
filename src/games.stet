// A game, as its log tells it.

// The two teams, in the order that the log first names them.
pub type Side = first | second

pub type FoulKind = personal | technical | flagrant
pub type ShotValue = Int where 2 <= it <= 3
pub type Attempt = Int where 1 <= it <= 3
pub type Points = Int where 0 <= it <= 3

pub data GameTime { period: Size, tenths_left: Size }
pub data Shot { value: ShotValue, is_made: Bool }
pub data FreeThrow { attempt: Attempt, attempts: Attempt, foul: FoulKind, is_made: Bool }

// A player is none if the log doesn't know who it was.
pub type Action =
  | lineup(players: List<Text?>)
  | substitution(entering: Text?, leaving: Text?)
  | shot(Shot)
  | free_throw(FreeThrow)
  | rebound
  | turnover
  | foul(FoulKind)

// One row of the log. `player` is empty if the play is the whole team's, and "?" if the log doesn't
// know who made it.
pub data Play { line: Size, time: GameTime, side: Side, player: Text, action: Action }

pub data Team { name: Text, final_score: Size }
pub data Game { name: Text, first: Team, second: Team, plays: List<Play> }

pub fn Side.opponent(self) -> Side {
  if self is :first { :second } else { :first }
}

pub fn Game.team(self, side: Side) -> read Team {
  if side is :first { @first } else { @second }
}

// The reader keeps the log's order.
pub spec fn Game.has_rising_lines(self) -> Bool {
  every at, play in @plays {
    every earlier in 0..at { @plays[earlier].line < play.line }
  }
}

// The ball is live only after this free throw, which is the last for a personal foul.
pub fn FreeThrow.is_last_personal(self) -> Bool { @foul is :personal and @attempt == @attempts }

pub fn Play.points(self) -> Points {
  match @action {
    :shot(shot) if shot.is_made => shot.value
    :free_throw(throw) if throw.is_made => 1
    else => 0
  }
}

pub fn Play.points_for(self, side: Side) -> Points {
  if @side == side { @points() } else { 0 }
}

pub fn Game.points_scored(self, side: Side) -> Int { @plays.sum(play => play.points_for(side)) }

pub fn Play.changes_players(self) -> Bool { @action is :lineup(_) | :substitution(_, _) }
