// These tests call the real Python, in its sandbox.
import ./games { Action, FreeThrow, GameTime, Play, Shot, Team }
import ./helpers { log_of }

const rows: [Str] = [
  "1,9:00,A,lineup,,b;?",
  "1,9:00,A,sub,a,?",
  "1,8:00,A,miss,a,3",
  "1,8:00,A,rebound,b,",
  "1,7:00,B,foul,v,flagrant",
  "1,7:00,A,ft_made,b,1/2 flagrant",
  "2,0:01.5,B,turnover,v,",
]

test "every kind of event crosses from Python" {
  game = GameLog.parse(log_of(rows, 1, 0)).game(0)
  expect game.first == Team { name: "A", final_score: 1 }
  expect game.second == Team { name: "B", final_score: 0 }

  actions: List<Action> = [
    :lineup(["b", none]),
    :substitution("a", none),
    :shot(Shot { value: 3, is_made: false }),
    :rebound,
    :foul(:flagrant),
    :free_throw(FreeThrow { attempt: 1, attempts: 2, foul: :flagrant, is_made: true }),
    :turnover,
  ]
  expect game.plays.map(play => play.action) == actions

  time = GameTime { period: 2, tenths_left: 15 }
  expect game.plays[6] == Play { line: 8, time, side: :second, player: "v", action: :turnover }
}

test "each play has its term of the formula" {
  estimates = GameLog.parse(log_of(rows, 1, 0)).estimates(0)
  expect estimates.map(estimate => estimate.hundredths) == [0, 0, 100, -100, 0, 44, 100]
  expect estimates[5] == Estimate { players: ["a", "b"], points: 1, hundredths: 44 }
}

test "a damaged log is read or refused, and never crashes" (position: u16, new_byte: u8?) {
  var csv = log_of(rows).into_bytes()
  at = Int(position) % csv.size
  if new_byte is some(byte) { csv[at] = byte } else { csv.truncate(at) }
  log = GameLog.parse(csv) catch InvalidLog(_) { return }
  for index in 0..log.game_count() {
    game = log.game(index)
    expect log.estimates(index).size == game.plays.size

    // The claims about a comparison rely on these.
    expect game.first.name != game.second.name
    for next in 1..game.plays.size { expect game.plays[next - 1].line < game.plays[next].line }
  }
}
