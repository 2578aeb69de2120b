import random
import ./helpers { compared, is_left_out, log_of, starters }
import ./invent
import ./old_module { GameLog }

fn stretches_in(rows: [Str], a_score: Int = 0) -> List<Stretch> {
  compared(log_of(rows, a_score)).stretches
}

test "a gap between two rows at one stoppage isn't a stretch" {
  expect stretches_in(starters + ["1,9:00,A,sub,?,e", "1,9:00,A,sub,f,?"]).is_empty()
}

test "a stretch is reported even if only the clock runs in it" {
  [stretch] = stretches_in(starters + ["1,9:00,A,sub,?,e", "1,8:00,A,sub,f,?"])
    else panic("expected one stretch")
  expect stretch.from.line == 4 and stretch.until?.line == 5
  expect stretch.teams[0].problems == [Problem.unknown_player]
  expect stretch.teams[1].problems.is_empty()
}

test "a gap that opens and closes in the break between periods isn't a stretch" {
  expect stretches_in(starters + ["1,0:00,A,sub,?,e", "{each(2, 3)},12:00,A,sub,f,?"]).is_empty()
}

test "a gap from the break is a stretch from where it's played on, with just the problems then" {
  rows: List<Str> = ["1,0:00,A,sub,?,e", "2,12:00,A,lineup,,a;b;c;d", "2,11:00,A,lineup,,a;b;c;d;e"]
  [stretch] = stretches_in(starters + rows) else panic("expected one stretch")
  expect stretch.from.line == 5 and stretch.until?.line == 6
  expect stretch.teams[0].problems == [Problem.wrong_count(4)]
}

test "a stretch that runs into the break doesn't list a problem that's only in the break" {
  rows: List<Str> = ["1,1:00,A,sub,?,e", "1,0:00,B,sub,?,z", "2,12:00,B,sub,z,?"]
  [stretch] = stretches_in(starters + rows) else panic("expected one stretch")
  expect stretch.teams[0].problems == [Problem.unknown_player]
  expect stretch.teams[1].problems.is_empty()
}

test "a gap at 0:00 is still a stretch if a play is made in it" {
  rows: List<Str> = ["1,0:00,A,sub,?,e", "1,0:00,B,foul,v,", "2,12:00,A,sub,f,?"]
  [stretch] = stretches_in(starters + rows) else panic("expected one stretch")
  expect stretch.from.line == 5 and stretch.until?.line == 6
}

test "a game with no lineups is one stretch" {
  [stretch] =
    stretches_in(["1,9:00,A,made,a,2", "2,8:00,A,made,a,3"], 5) else panic("expected one stretch")
  expect stretch.from.line == 2 and stretch.until is none
  expect stretch.teams[0] == TeamStretch { team: "A", problems: [:no_lineup], points: 5 }
}

test "a free throw is in the stretch that its foul is in" {
  rows: List<Str> = [
    "1,9:00,B,foul,v,",
    "1,9:00,B,sub,t,u",
    "1,9:00,A,ft_made,a,1/1",
    "1,8:00,B,foul,v,",
    "1,8:00,B,lineup,,v;w;x;y;z",
    "1,8:00,A,ft_made,a,1/2",
    "1,8:00,A,ft_made,a,2/2",
  ]
  [stretch] = stretches_in(starters + rows, 3) else panic("expected one stretch")
  expect stretch.teams[0].points == 2
  expect stretch.teams[1].problems == [Problem.impossible_substitution(5)]
}

test "a free throw with no foul is in the stretch that it's shot in" {
  [stretch] = stretches_in(["1,9:00,A,made,a,2", "1,9:00,A,ft_made,a,1/1"], 3)
    else panic("expected one stretch")
  expect stretch.teams[0].points == 3
}

test "when the scorer misses substitutions, each play that shows it is left out" (seed: Int) {
  set_time_limit(120s)
  var rng = random.new(seed), csv: Text = invent.header
  for row in invent.game(seed, 1, oddity: 0.1).rows.lines() {
    if not (row.contains(",sub,") and rng.chance(0.2)) { csv.add("{row}\n") }
  }

  // The old module lists who is on court by the lineup and sub rows alone.
  log = GameLog.parse(csv)
  listed = log.estimates(0)
  reported = compared(csv).stretches
  for at, play in log.game(0).plays {
    if play.player.is_empty() or play.changes_players() or play.action is :foul(:technical) {
      continue
    }

    if not listed[at].players.has(play.player) { expect is_left_out(play, reported) }
  }
}
