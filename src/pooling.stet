// Decides which lineups hardly played, and so are pooled in a report's tables.
import ./court { Lineup }
import ./credit { Possessions }
import ./ledger { Ledger }

pub const row_name = "others"

// A lineup is pooled if it has fewer than `min_poss` possessions, and 0 pools nothing.
pub spec fn has_too_few(lineup: Lineup?, counted: Ledger, min_poss: Int) -> Bool {
  lineup is not none and min_poss != 0 and counted.row(lineup).amount(:possessions) / 100 < min_poss
}

// `counted` has the team's own possessions, by the new rules, over the whole log. What's
// unassigned is never pooled.
pub fn is_pooled(lineup: Lineup?, counted: Ledger, min_poss: Size) -> Bool {
  claim result == has_too_few(lineup, counted, min_poss)

  five = lineup else return false
  min_poss > 0 and counted.tally(five).possessions < Possessions.units(min_poss * 100)
}

// Takes the pooled lineups out of those that a table lists, and returns them.
pub fn take_pooled(edit listed: List<Lineup>, counted: Ledger, min_poss: Size) -> List<Lineup> {
  claim result == (old listed).filter(lineup => has_too_few(lineup, counted, min_poss))
  claim listed == (old listed).filter(lineup => not has_too_few(lineup, counted, min_poss))
  claim if min_poss == 0 { result.is_empty() and listed == old listed }

  // Nothing drops out of a table, or is in it twice.
  claim is_permutation(listed + result, old listed)

  pooled = listed.filter(lineup => is_pooled(lineup, counted, min_poss))
  listed.retain(lineup => not is_pooled(lineup, counted, min_poss))
  pooled
}
