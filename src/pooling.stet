// Decides what gives way in a report when the lineups that hardly played are pooled.
import ./changes { Change }
import ./comparison { Comparison }
import ./court { Lineup }
import ./credit { Measure, Possessions }
import ./ledger { Ledger }

pub const row_name = "others"

// A lineup is pooled if it has fewer than `min_poss` possessions, and 0 pools nothing.
spec fn has_too_few(lineup: Lineup?, counted: Ledger, min_poss: Int) -> Bool {
  lineup is not none and min_poss != 0 and counted.row(lineup).amount(:possessions) / 100 < min_poss
}

// `counted` has the team's own possessions, by the new rules, over the whole log. What's
// unassigned is never pooled.
fn is_pooled(lineup: Lineup?, counted: Ledger, min_poss: Size) -> Bool {
  claim result == has_too_few(lineup, counted, min_poss)

  five = lineup else return false
  min_poss > 0 and counted.tally(five).possessions < Possessions.units(min_poss * 100)
}

// Takes the pooled lineups out of those that a table lists, and returns them.
pub fn take_pooled(edit listed: List<Lineup>, counted: Ledger, min_poss: Size) -> List<Lineup> {
  claim result == (old listed).filter(lineup => has_too_few(lineup, counted, min_poss))
  claim listed == (old listed).filter(lineup => not has_too_few(lineup, counted, min_poss))
  claim if min_poss == 0 { result.is_empty() and listed == old listed }

  // Nothing drops out of a table, or is in it twice.
  claim is_permutation(listed + result, old listed)

  pooled = listed.filter(lineup => is_pooled(lineup, counted, min_poss))
  listed.retain(lineup => not is_pooled(lineup, counted, min_poss))
  pooled
}

// A change is left out if it touches only pooled lineups. If it also touches another row, even
// `unassigned`, it's needed to explain that row's difference.
pub fn is_listed(change: Change, compared: Comparison, min_poss: Size) -> Bool {
  claim if min_poss == 0 { result }
  claim if min_poss > 0 and compared.teams.get(change.team) is some(record) {
    result == any lineup, _ in change.shifts { not has_too_few(lineup, record.counted, min_poss) }
  }

  if min_poss == 0 { return true }
  team = compared.teams.get(change.team) else panic("each change's team has a record")
  change.shifts.any((lineup, _) => not is_pooled(lineup, team.counted, min_poss))
}

// Leaving changes out takes nothing from the explanation of a row that's still printed.
pub proof fn rows_stay_explained(
  compared: Comparison,
  min_poss: Size,
  team: Text,
  lineup: Lineup?,
  measure: Measure,
) {
  require every change in compared.changes { compared.teams.has(change.team) }
  require compared.teams.get(team) is some(record)
    and not has_too_few(lineup, record.counted, min_poss)
  claim compared.changes
      .filter(change => is_listed(change, compared, min_poss))
      .sum(change => change.shift_for(team, lineup, measure))
    == compared.changes.sum(change => change.shift_for(team, lineup, measure))
}
