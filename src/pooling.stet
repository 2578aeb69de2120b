// Decides what gives way in a report when the lineups that hardly played are pooled.
import ./changes { Change }
import ./comparison { Comparison }
import ./court { Lineup }
import ./credit { Possessions }
import ./ratings { Ledger }

pub const row_name = "others"

// `counted` has the team's own possessions, by the new rules, over the whole log. What's
// unassigned is never pooled.
fn is_pooled(lineup: Lineup?, counted: Ledger, min_poss: Size) -> Bool {
  five = lineup else return false
  min_poss > 0 and counted.tally(five).possessions < Possessions.units(min_poss * 100)
}

// Takes the pooled lineups out of those that a table lists, and returns them.
pub fn take_pooled(edit listed: List<Lineup>, counted: Ledger, min_poss: Size) -> List<Lineup> {
  pooled = listed.filter(lineup => is_pooled(lineup, counted, min_poss))
  listed.retain(lineup => not is_pooled(lineup, counted, min_poss))
  pooled
}

// A change is left out if it touches only pooled lineups. If it also touches another row, even
// `unassigned`, it's needed to explain that row's difference.
pub fn is_listed(change: Change, compared: Comparison, min_poss: Size) -> Bool {
  if min_poss == 0 { return true }
  team = compared.teams.get(change.team) else panic("each change's team has a record")
  change.shifts.any((lineup, _) => not is_pooled(lineup, team.counted, min_poss))
}
