// The analysts' older module, legacy/box_score.py. old_module.py answers the port by calling it.
import ./games { Game, Points }

pub data InvalidLog { line: Size, reason: Text }

// One play's term in the box score formula, in hundredths of a possession.
pub type Weight = Int where -100 <= it <= 100

// What the old module gives for one play, to whoever its team has on court.
pub data Estimate { players: List<Text?>, points: Points, hundredths: Weight }

// A log that Python has read. Its games cross one at a time, so a season isn't held twice.
pub foreign type GameLog

pub port OldModule {
  GameLog.parse(csv: [u8]) -> GameLog fails InvalidLog
  GameLog.game_count(self) readonly -> Size
  GameLog.game(self, index: Size) readonly -> Game

  // Returns an Estimate for each of the game's plays.
  GameLog.estimates(self, index: Size) readonly -> List<Estimate>
}
