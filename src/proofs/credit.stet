// Why each possession is counted once, and never before a second chance.
part of credit

proof fn one_play_carries_count(
  plays: [Play],
  lineups: [Lineup?],
  passage: Passage,
  credits: [Credit],
  chosen: Size?,
) {
  require possessions.is_ascending_below(passage.positions, credits.size)
  require credits.map(given => given.lineup) == lineups
  require (chosen is not none) == passage.is_possession
  require if chosen is some(at) {
    passage.positions.has(at) and carries_count(plays, lineups, passage, at)
  }

  require every at in passage.positions {
    credits[at].tally.possessions == if chosen == at { 1 } else { 0 }
  }

  claim is_counted_once(plays, passage, credits)
}

proof fn second_chances_are_free(plays: [Play], passages: [Passage], credits: [Credit]) {
  require credits.size == plays.size, possessions.is_partition(passages, plays.size)
  require possessions.joins_second_chances(plays, passages)
  require every passage in passages { is_counted_once(plays, passage, credits) }
  claim counts_no_second_chance(plays, credits)

  // A possession is counted at a basket or at its last play.
  prove every passage in passages {
    every at in passage.positions {
      is_basket = plays[at].action is :shot(shot) and shot.is_made
      is_last = every other in passage.positions { other <= at }
      credits[at].tally.possessions == 0 or (passage.is_possession and (is_basket or is_last))
    }
  }
}
