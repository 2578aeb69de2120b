// Shares out a game's time among the lineups that played it.
import ./court { Court, Lineup }
import ./games { GameTime, Play, Side }

// One team's time on court, in tenths of a second.
pub type Timesheet {
  pub readonly lineups: Map<Lineup, Int> = Map(),
  pub readonly unassigned: Int = 0,
}

pub fn Timesheet.new() -> Timesheet { Timesheet {} }

pub spec fn Timesheet.total(self) -> Int { @lineups.values().sum() + @unassigned }

pub spec fn Timesheet.row(self, lineup: Lineup?) -> Int {
  if lineup is some(five) { @lineups.get(five) else 0 } else { @unassigned }
}

// Each lineup has gained just the time after the rows that leave it on court against a known five,
// and the time after any other row has gone to `unassigned`.
pub spec fn Timesheet.has_gained(
  self,
  before: Timesheet,
  plays: [Play],
  courts: [Court],
  side: Side,
) -> Bool {
  opaque
  every lineup: Lineup? {
    @row(lineup) == before.row(lineup) + time_for(plays, courts, side, lineup, plays.size)
  }
}

pub fn Timesheet.tenths(self, lineup: Lineup) -> Int {
  claim result == @row(lineup)

  @lineups.get(lineup) else 0
}

pub fn Timesheet.add_game(edit self, plays: [Play], courts: [Court], side: Side) {
  require courts.size == plays.size
  claim @has_gained(old self, plays, courts, side)
  claim @total() == (old self).total() + length(plays)

  for at, on_court in courts {
    invariant every lineup: Lineup? {
      @row(lineup) == (old self).row(lineup) + time_for(plays, courts, side, lineup, at)
    }

    invariant @total() == (old self).total() + range_list(0, at).sum(done => time_run(plays, done))

    tenths = tenths_after(plays, at)
    if tenths == 0 { continue }
    if on_court.rated_lineup(side) is some(lineup) {
      @lineups[lineup] = @tenths(lineup) + tenths
    } else {
      @unassigned += tenths
    }
  }

  proof rows_fill_periods(plays, plays.size)
}

pub fn tenths_after(plays: [Play], at: Size) -> Int {
  now = plays[at].time
  if plays.get(at + 1) is some(next) and next.time.period == now.period {
    now.tenths_left - next.time.tenths_left
  } else {
    now.tenths_left
  }
}

// The clock runs from a row's time to that of the period's next row, or else to 0:00.
pub spec fn time_run(plays: [Play], at: Int) -> Int {
  play = plays.get(at) else return 0
  next = plays.get(at + 1) else return play.time.tenths_left
  play.time.tenths_left
    - if next.time.period == play.time.period { next.time.tenths_left } else { 0 }
}

// The time that the rows before `end` give this lineup.
spec fn time_for(plays: [Play], courts: [Court], side: Side, lineup: Lineup?, end: Int) -> Int {
  range_list(0, end).sum(at => {
    is_on = courts.get(at) is some(on_court) and on_court.rated_lineup(side) == lineup
    if is_on { time_run(plays, at) } else { 0 }
  })
}

// A period runs from its first row's clock to 0:00.
spec fn length_opened_at(plays: [Play], at: Int) -> Int {
  play = plays.get(at) else return 0
  if plays.get(at - 1)?.time.period == play.time.period { 0 } else { play.time.tenths_left }
}

pub spec fn length(plays: [Play]) -> Int {
  range_list(0, plays.size).sum(at => length_opened_at(plays, at))
}

// The rows before `end` have all the time of the periods that they open, but for what's still left
// on the clock.
proof fn rows_fill_periods(plays: [Play], end: Int) {
  require 0 <= end <= plays.size
  claim range_list(0, end).sum(at => time_run(plays, at))
      + (if end < plays.size {
        plays[end].time.tenths_left - length_opened_at(plays, end)
      } else {
        0
      })
    == range_list(0, end).sum(at => length_opened_at(plays, at))
  decreases end

  if end > 0 { rows_fill_periods(plays, end - 1) }
}

// The reader refuses a row that's earlier than the one before it.
spec fn is_in_order(plays: [Play]) -> Bool {
  every at, play in plays {
    every earlier in 0..at {
      before = plays[earlier].time
      before.period < play.time.period
        or (before.period == play.time.period and before.tenths_left >= play.time.tenths_left)
    }
  }
}

// The row is in the same period as `time`, and no later.
spec fn is_logged_by(play: Play, time: GameTime) -> Bool {
  play.time.period == time.period and play.time.tenths_left >= time.tenths_left
}

// The time after this row includes the tenth of a second that begins at `time`.
spec fn has_tenth(plays: [Play], at: Int, time: GameTime) -> Bool {
  play = plays.get(at) else return false
  is_logged_by(play, time) and play.time.tenths_left - time_run(plays, at) < time.tenths_left
}

// No tenth of a second that's played is lost or given out twice, and no other is given out.
pub proof fn each_tenth_follows_one_row(plays: [Play], time: GameTime) {
  require is_in_order(plays)
  claim every at in 0..plays.size { time_run(plays, at) >= 0 }
  claim (any at in 0..plays.size { has_tenth(plays, at, time) })
    == (time.tenths_left > 0 and plays.any(play => is_logged_by(play, time)))
  claim every at in 0..plays.size {
    every earlier in 0..at {
      not (has_tenth(plays, earlier, time) and has_tenth(plays, at, time))
    }
  }
}
