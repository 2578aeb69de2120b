// Turns points and possessions into ratings.
import ./credit { Tally }

// Points per possession.
pub type Rating = Decimal(3)

// Returns none if there are no possessions. The formula can even give fewer than none, to a lineup
// that only rebounds another's miss.
pub fn rating(tally: Tally) -> Rating? {
  claim (result is none) == (tally.possessions <= 0)

  // It's the nearest thousandth, and the even one of two that are equally near.
  claim if result is some(rated) {
    error = 2 * (rated.units * tally.possessions.units - tally.points * 100_000).abs()
    error < tally.possessions.units or (error == tally.possessions.units and rated.units % 2 == 0)
  }

  if tally.possessions <= 0 { return none }
  Rating.from_ratio(tally.points * 100, tally.possessions.units, :half_even)
    else panic("a log's points are too few to overflow a rating")
}

// This works on ratings as they're shown, so that a reader can check it by subtracting.
pub fn difference(rated: Rating?, other: Rating?) -> Rating? { try rated - try other }
