// Adds up a team's lineups by player.
import ./court { Lineup }
import ./net_record { Column, NetRecord, Totals }
import ./ratings { Rating }

// `on` is the sum of the team's lineups that include her, and `off` is the sum of its others.
// Unassigned play is in neither.
pub data Player { name: Text, on: Totals, off: Totals }

pub fn Player.on_off(self) -> Rating? {
  claim (result is none) == (@on.net() is none or @off.net() is none)
  claim if @on.net() is some(on) and @off.net() is some(off) {
    result is some(gap) and gap.units == on.units - off.units
  }

  ratings.difference(@on.net(), @off.net())
}

// One column's sum over the lineups that this player is in, or over those that she isn't in.
spec fn sum_where(
  team: NetRecord,
  lineups: [Lineup],
  name: Text,
  is_on: Bool,
  column: Column,
) -> Int {
  lineups.sum(five => if five.players.has(name) == is_on {
    team.totals(five).amount(column)
  } else {
    0
  })
}

// Returns everyone in the team's lineups, by most time and then by name.
pub fn of_team(team: NetRecord) -> List<Player> {
  claim result.all_distinct(player => player.name)
  claim every name: Text {
    result.any(player => player.name == name) == team.lineups().any(five => five.players.has(name))
  }

  claim every player in result {
    every column: Column {
      player.on.amount(column) == sum_where(team, team.lineups(), player.name, true, column)
        and player.off.amount(column) == sum_where(team, team.lineups(), player.name, false, column)
    }
  }

  lineups = team.lineups()
  var whole = Totals {}, sums = Map<Text, Totals>()
  for at, lineup in lineups {
    invariant every name: Text {
      sums.has(name) == lineups[..at].any(five => five.players.has(name))
    }

    invariant every name: Text {
      every column: Column {
        on = sum_of(sums, name, column)
        on == sum_where(team, lineups[..at], name, true, column)
          and whole.amount(column) - on == sum_where(team, lineups[..at], name, false, column)
      }
    }

    row = team.totals(lineup)
    whole = whole.plus(row)
    add_to_each(edit sums, lineup, row)
  }

  var found = sums.map((name, on) => Player { name, on, off: whole.minus(on) })
  found.sort_by(player => (-player.on.tenths, player.name[..]))
  found
}

spec fn sum_of(sums: Map<Text, Totals>, name: Text, column: Column) -> Int {
  if sums.get(name) is some(sum) { sum.amount(column) } else { 0 }
}

fn add_to_each(edit sums: Map<Text, Totals>, lineup: Lineup, row: Totals) {
  claim has_gained(sums, old sums, lineup.players, row)

  for at, name in lineup.players {
    invariant has_gained(sums, old sums, lineup.players[..at], row)

    edit sum = sums.get_or_insert(name, Totals {})
    sum = sum.plus(row)
  }
}

// Each of these players has gained the row once, and nobody else has changed.
spec fn has_gained(
  sums: Map<Text, Totals>,
  before: Map<Text, Totals>,
  names: [Text],
  row: Totals,
) -> Bool {
  every name: Text {
    sums.has(name) == (before.has(name) or names.has(name)) and every column: Column {
      gain = if names.has(name) { row.amount(column) } else { 0 }
      sum_of(sums, name, column) == sum_of(before, name, column) + gain
    }
  }
}
