import ./games { FoulKind }
import ./helpers { compared, initials, is_left_out, log_of, starters }
import ./invent
import ./stretches { Stretch }

// Describes each change that these rows cause, where A scores all the points.
fn changes_in(rows: [Str], points: Int = 0) -> List<Text> {
  compared(log_of(starters + rows, points)).changes.map(change => {
    reasons = change.reasons.map(reason => reason.name)
    shifts =
      change.shifts.map((lineup, shift) => "{initials(lineup)} {shift.points}/{shift.possessions}")
    "{reasons.join(" ")}: {shifts.join(", ")}"
  })
}

test "a possession that the formula gets right isn't listed" {
  expect changes_in(["1,9:00,A,miss,a,2", "1,8:58,A,rebound,b,", "1,8:55,A,made,b,2"], 2).is_empty()
}

test "a free throw after a substitution moves back to the lineup at the foul" {
  rows: List<Str> = [
    "1,9:00,B,foul,v,", "1,9:00,A,ft_made,a,1/2", "1,9:00,A,sub,f,e", "1,9:00,A,ft_made,a,2/2",
  ]
  expect changes_in(rows, 2) == ["lineup_at_foul free_throw_weight: abcde 1/0.56, abcdf -1/-0.44"]
  expect compared(log_of(starters + rows, 2)).changes[0].plays.map(play => play.line)
    == [4, 5, 6, 7]
}

test "each other kind of change has its reason" {
  miss = "1,9:00,A,miss,a,2"
  expect changes_in(["1,9:00,B,sub,?,z", miss]) == ["in_stretch: none 0/1.00, abcde 0/-1.00"]
  expect changes_in(["1,9:00,A,ft_made,a,1/1 technical"], 1)
    == ["missing_foul technical: none 1/0.00, abcde -1/-0.44"]
  expect changes_in([miss, "1,9:00,A,rebound,,", miss]) == ["unseen_rebound: abcde 0/-1.00"]
  expect changes_in([miss, "2,9:00,A,rebound,a,"]) == ["stray_rebound: abcde 0/1.00"]
  expect changes_in([miss, "1,0:02,B,rebound,v,"]) == ["no_attempt: vwxyz 0/1.00"]
  expect changes_in([miss, "1,9:00,A,sub,f,e", "1,9:00,A,rebound,f,", miss])
    == ["shared_possession: abcde 0/-1.00, abcdf 0/1.00"]
}

test "a play with no points or possession to give isn't blamed for who got them" {
  trip: List<Str> = ["1,8:00,B,foul,v,", "1,8:00,A,ft_made,a,1/2", "1,8:00,A,ft_made,a,2/2"]
  stretch: List<Str> = [
    "1,9:00,B,sub,?,z", "1,8:10,A,miss,a,2", "1,8:09,A,rebound,a,", "1,8:05,B,sub,z,?",
  ]
  expect changes_in(stretch + trip, 2) == ["free_throw_weight: abcde 0/0.12"]

  putback: List<Str> = [
    "1,9:00,B,foul,v,", "1,9:00,A,sub,f,e", "1,9:00,A,ft_miss,a,1/1", "1,8:59,A,made,f,2",
  ]
  expect changes_in(putback, 2) == ["free_throw_weight: abcdf 0/-0.44"]
}

test "a player's rebound that the formula overlooks isn't called nobody's" {
  rows: List<Str> = [
    "1,9:00,A,miss,a,2",
    "1,9:00,B,foul,v,technical",
    "1,9:00,A,ft_made,a,1/1 technical",
    "1,9:00,A,rebound,b,",
    "1,8:50,A,made,b,2",
  ]
  expect changes_in(rows, 3) == ["overlooked_rebound: abcde 0/-1.00", "technical: abcde 0/-0.44"]
}

// True if a reader of the report would find this reason in the plays that are shown with it.
fn is_borne_out(reason: Reason, shown: [Play], stretches: [Stretch]) -> Bool {
  fouls = shown.filter(play => play.action is :foul(_))
  swaps = shown.filter(play => play.changes_players())
  with_ball = shown.filter(play => not fouls.has(play) and not swaps.has(play))
  for at, play in with_ball {
    next = with_ball.get(at + 1)
    has_credit = play.points() > 0 or next is none
    is_throw = play.action is :free_throw(_)
    is_technical = play.action is :free_throw(throw) and throw.foul is :technical
    is_kept_miss = play.action is :shot(_) and not has_credit
    is_rebounded = next is some(after) and after.action is :rebound and not after.player.is_empty()
    has_foul_left_out = is_throw and fouls.any(foul => is_left_out(foul, stretches))
    shows_it = match reason {
      :lineup_at_foul => is_throw and has_credit and swaps.any(swap => swap.time == play.time)
      :in_stretch => has_credit and (is_left_out(play, stretches) or has_foul_left_out)
      :missing_foul => is_throw
      :free_throw_weight => is_throw and not is_technical
      :technical => is_technical
      :unseen_rebound => is_kept_miss and not is_rebounded
      :overlooked_rebound => is_kept_miss and is_rebounded
      :stray_rebound => play.action is :rebound and at == 0
      :no_attempt => play.action is :rebound and next is none
      :shared_possession => is_kept_miss and not swaps.is_empty()
    }

    if shows_it { return true }
  }

  false
}

fn expect_true_reasons(found: [Change], stretches: [Stretch]) {
  for change in found {
    expect not change.reasons.is_empty()
    expect change.reasons.filter(reason => is_borne_out(reason, change.plays, stretches))
      == change.reasons
  }
}

test "each reason in an odd game is borne out by its plays" (seed: Int) {
  set_time_limit(120s)
  found = compared(invent.header + invent.game(seed, 1, oddity: 0.3).rows)
  expect_true_reasons(found.changes, found.stretches)
}

// Rows in any order, which needn't make sense as basketball.
type Row =
  | shot(is_made: Bool)
  | free_throw(is_made: Bool, is_last: Bool, foul: FoulKind)
  | foul(FoulKind)
  | other(Other)
  | next_second
  | next_period
  | next_player

table Other    | text: Str {
  rebound      | "rebound,a,"
  team_rebound | "rebound,,"
  turnover     | "turnover,a,"
  five         | "lineup,,a;b;c;d;e"
  four         | "lineup,,a;b;c;d"
  reserve_on   | "sub,f,e"
  reserve_off  | "sub,e,f"
  unknown_on   | "sub,?,e"
}

// Returns the log, with the points of A and of B.
fn write_rows(rows: [(Bool, Row)]) -> (Text, Map<Text, Int>) {
  var lines: List<Text> = ["1,99:00,A,lineup,,a;b;c;d;e", "1,99:00,B,lineup,,a;b;c;d;e"]
  var scores: Map<Text, Int> = Map.of_pairs([("A", 0), ("B", 0)]), period = 1, seconds = 99 * 60
  var player = "a"
  for (is_a, row) in rows {
    team = if is_a { "A" } else { "B" }
    if row is :shot(true) { scores[team] += 3 }
    if row is :free_throw(true, _, _) { scores[team] += 1 }
    event: Text = match row {
      :shot(is_made) => if is_made { "made,{player},3" } else { "miss,{player},3" }
      :free_throw(is_made, is_last, foul) => {
        attempt = if is_last { 2 } else { 1 }
        "ft_{if is_made { "made" } else { "miss" }},{player},{attempt}/2 {foul.name}"
      }
      :foul(kind) => "foul,{player},{kind.name}"
      :other(other) => other.text.replace(",a,", ",{player},")
      :next_second => {
        seconds -= 1
        continue
      }
      :next_period => {
        period += 1
        continue
      }
      :next_player => {
        player = if player == "a" { "f" } else { "a" }  // The reserve may not be on court.
        continue
      }
    }

    lines.push("{period},{seconds / 60}:{(seconds % 60).zero_pad(2)},{team},{event}")
  }

  (log_of(lines.map(line => line[..]), scores["A"], scores["B"]), scores)
}

test "the changes explain the whole difference, and each has a reason" (rows: List<(Bool, Row)>) {
  (log, scores) = write_rows(rows)
  found = compared(log)
  expect_true_reasons(found.changes, found.stretches)

  for name, team in found.teams {
    var explained = Map<Lineup?, Tally>()
    explained[none] = team.estimated.unassigned
    for lineup, tally in team.estimated.lineups { explained[lineup] = tally }
    expect explained.values().sum(tally => tally.points) == scores[name]

    for change in found.changes.filter(change => change.team == name) {
      for lineup, shift in change.shifts {
        explained[lineup] = (explained.get(lineup) else Tally {}).plus(shift)
      }
    }

    expect explained.swap_remove(none) == team.counted.unassigned
    for lineup, tally in team.counted.lineups { expect explained.swap_remove(lineup) == tally }
    expect explained.all((_, tally) => tally == Tally {})
  }
}
