expect rating(Tally { points: 2, possessions: 0.88 }) == 2.273
expect rating(Tally { points: 0, possessions: 1 }) == 0
expect rating(Tally { points: 1, possessions: 0 }) is none
expect rating(Tally { points: 1, possessions: -0.56 }) is none

test "an exact half rounds to the even thousandth" {
  expect rating(Tally { points: 17, possessions: 16 }) == 1.062
  expect rating(Tally { points: 19, possessions: 16 }) == 1.188
  expect rating(Tally { points: 11, possessions: 7.04 }) == 1.562
}
