// Decides what gives way in a report when the lineups that hardly played are pooled.
import ./court { Lineup }
import ./credit { Possessions }
import ./ratings { Ledger }

pub const row_name = "others"

// `counted` has the team's own possessions, by the new rules, over the whole log.
fn is_pooled(lineup: Lineup, counted: Ledger, min_poss: Size) -> Bool {
  min_poss > 0 and counted.tally(lineup).possessions < Possessions.units(min_poss * 100)
}

// Takes the pooled lineups out of those that a table lists, and returns them.
pub fn take_pooled(edit listed: List<Lineup>, counted: Ledger, min_poss: Size) -> List<Lineup> {
  pooled = listed.filter(lineup => is_pooled(lineup, counted, min_poss))
  listed.retain(lineup => not is_pooled(lineup, counted, min_poss))
  pooled
}
