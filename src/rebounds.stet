// Decides which rebounds count. Scorers log one for every miss, even if the ball is dead and nobody
// can win it.
part specs/rebounds

import ./attempts { is_attempt, is_next_attempt, needs_ball }
import ./games { GameTime, Play, Side }

// For each play, returns whether it's a rebound that counts.
pub fn find_counted(plays: [Play]) -> List<Bool> {
  claim result.size == plays.size and marks_live_rebounds(plays, result)

  next_attempts = attempts.next_attempts(plays)

  // `loose_miss` is the latest attempt, if it can be rebounded and no rebound has counted since.
  var counted = List<Bool>(), loose_miss: Size? = none, fouls = Set<(Side, GameTime)>()
  for at, play in plays {
    invariant counted.size == at and marks_live_rebounds(plays, counted)
    invariant every miss: Size {
      (loose_miss == miss) == is_unclaimed(plays, counted, miss, at)
    }

    invariant has_fouls_before(fouls, plays, at)

    var counts = false
    if play.action is :rebound and loose_miss is some(miss) {
      has_fouled = fouls.has((play.side, play.time))
      counts = not Rebound { plays, at, miss, next: next_attempts[at], has_fouled }.is_dead_ball()
    }

    counted.push(counts)
    if counts { loose_miss = none }
    if is_attempt(play) {
      loose_miss = if leaves_ball_loose(play) { at } else { none }
    }

    if play.action is :foul(:personal | :flagrant) { fouls.add((play.side, play.time)) }
  }

  counted
}

fn leaves_ball_loose(play: Play) -> Bool {
  match play.action {
    :shot(shot) => not shot.is_made
    :free_throw(throw) => not throw.is_made and throw.is_last_personal()
    else => false
  }
}

// The rebound at `at`, of the miss at `miss`. `next` is the next attempt, by either team, and
// `has_fouled` says whether the rebounder's team has committed a personal or flagrant foul at this
// stoppage.
data Rebound { plays: [Play], at: Size, miss: Size, next: Size?, has_fouled: Bool }

fn Rebound.is_dead_ball(self) -> Bool {
  @is_in_later_period()
    or @is_of_technical()
    or @is_after_buzzer()
    or @is_after_own_foul()
    or @is_between_trips()
}

fn Rebound.is_in_later_period(self) -> Bool { @play().time.period != @plays[@miss].time.period }

// Scorers give a missed technical's rebound to the shooter's team, whoever really gets the ball.
fn Rebound.is_of_technical(self) -> Bool {
  previous = @plays[..@at].last_where(
    play => not (play.changes_players() or play.action is :foul(_))
  ) else return false
  :free_throw(throw) = previous.action else return false
  throw.foul is :technical and not throw.is_made and @play().side == previous.side
}

// A clock can show 0:00 with a moment left, but then the team's next attempt shows it.
fn Rebound.is_after_buzzer(self) -> Bool {
  if @play().time.tenths_left > 0 { return false }
  attempt = @plays[@next else return true]
  attempt.side != @play().side or attempt.time.period != @play().time.period
}

// The defense has stopped the play with a foul, whose free throws are still to come.
fn Rebound.is_after_own_foul(self) -> Bool {
  @has_fouled and @is_defensive() and @is_opponent_at_line(@play().time)
}

// The other team's last free throw is followed by more of its own, before the clock has moved.
fn Rebound.is_between_trips(self) -> Bool {
  missed = @plays[@miss]
  missed.action is :free_throw(_) and @is_defensive() and @is_opponent_at_line(missed.time)
}

fn Rebound.play(self) -> read Play { @plays[@at] }

fn Rebound.is_defensive(self) -> Bool { @play().side != @plays[@miss].side }

// The next attempt is the other team's free throw, at this time.
fn Rebound.is_opponent_at_line(self, time: GameTime) -> Bool {
  attempt = @plays[@next else return false]
  attempt.action is :free_throw(_) and attempt.side != @play().side and attempt.time == time
}
