// Why the changes add up to the whole difference: each has its passage's, and the passages have
// each play once.
part of changes

// What the play at `at` gives this lineup, whichever side it's on.
spec fn amount_at(credits: [Credit], at: Int, lineup: Lineup?, measure: Measure) -> Int {
  if credits.get(at) is some(given) { given.amount_for(given.side, lineup, measure) } else { 0 }
}

spec fn difference_in(
  positions: [Size],
  counted: [Credit],
  estimated: [Credit],
  lineup: Lineup?,
  measure: Measure,
) -> Int {
  positions.sum(at => amount_at(counted, at, lineup, measure))
    - positions.sum(at => amount_at(estimated, at, lineup, measure))
}

spec fn are_shifts(
  shifts: Map<Lineup?, Tally>,
  positions: [Size],
  counted: [Credit],
  estimated: [Credit],
) -> Bool {
  every lineup: Lineup? {
    every measure: Measure {
      shift_of(shifts, lineup, measure)
        == difference_in(positions, counted, estimated, lineup, measure)
    }
  }
}

// What a passage gives this lineup, which is nothing if it's the other side's passage.
spec fn total_in(
  passage: Passage,
  plays: [Play],
  credits: [Credit],
  side: Side,
  lineup: Lineup?,
  measure: Measure,
) -> Int {
  first = passage.positions.first() else return 0
  if plays.get(first)?.side != side { return 0 }
  passage.positions.sum(at => amount_at(credits, at, lineup, measure))
}

spec fn explain_passages(
  listed: [Change],
  game: Game,
  passages: [Passage],
  counted: [Credit],
  estimated: [Credit],
) -> Bool {
  every side: Side {
    every lineup: Lineup? {
      every measure: Measure {
        listed.sum(change => change.shift_for(game.team(side).name, lineup, measure))
          == passages.sum(passage => total_in(passage, game.plays, counted, side, lineup, measure))
            - passages.sum(
              passage => total_in(passage, game.plays, estimated, side, lineup, measure)
            )
      }
    }
  }
}

proof fn passages_explain_all(
  listed: [Change],
  game: Game,
  passages: [Passage],
  counted: [Credit],
  estimated: [Credit],
) {
  require possessions.is_partition(passages, game.plays.size)
  require every passage in passages { possessions.has_fitting_plays(game.plays, passage) }
  require are_for_plays(counted, game.plays), are_for_plays(estimated, game.plays)
  claim if explain_passages(listed, game, passages, counted, estimated) {
    explain_all(listed, game, counted, estimated)
  }

  passages_hold_all(passages, game.plays, counted)
  passages_hold_all(passages, game.plays, estimated)
}

proof fn passages_hold_all(passages: [Passage], plays: [Play], credits: [Credit]) {
  require possessions.is_partition(passages, plays.size), are_for_plays(credits, plays)
  require every passage in passages { possessions.has_fitting_plays(plays, passage) }
  claim every side: Side {
    every lineup: Lineup? {
      every measure: Measure {
        passages.sum(passage => total_in(passage, plays, credits, side, lineup, measure))
          == credit.total(credits, side, lineup, measure)
      }
    }
  } by {
    passages_hold_one(passages, plays, credits, side, lineup, measure)
  }
}

proof fn passages_hold_one(
  passages: [Passage],
  plays: [Play],
  credits: [Credit],
  side: Side,
  lineup: Lineup?,
  measure: Measure,
) {
  require possessions.is_partition(passages, plays.size), are_for_plays(credits, plays)
  require every passage in passages { possessions.has_fitting_plays(plays, passage) }
  claim passages.sum(passage => total_in(passage, plays, credits, side, lineup, measure))
    == credit.total(credits, side, lineup, measure)

  amounts = credits.map(given => given.amount_for(side, lineup, measure))
  sum_by_passages(passages, amounts, amounts.size)
  prove every passage in passages {
    total_in(passage, plays, credits, side, lineup, measure)
      == sum_below(passage, amounts, amounts.size)
  }
}

spec fn amount_below(amounts: [Int], at: Int, end: Int) -> Int {
  if at < end { amounts.get(at) else 0 } else { 0 }
}

spec fn sum_below(passage: Passage, amounts: [Int], end: Int) -> Int {
  passage.positions.sum(at => amount_below(amounts, at, end))
}

// Adding up the first `end` plays gives the same, whether it's done in order or by passages.
proof fn sum_by_passages(passages: [Passage], amounts: [Int], end: Int) {
  require possessions.is_partition(passages, amounts.size), 0 <= end <= amounts.size
  claim passages.sum(passage => sum_below(passage, amounts, end)) == amounts[..end].sum()
  decreases end

  if end == 0 { return }
  last = end - 1
  sum_by_passages(passages, amounts, last)
  if passages.find_where(passage => passage.positions.any(at => at == last)) is some(index) {
    positions = passages[index].positions
    if positions.find_where(at => at == last) is some(step) {
      sum_differs_at(
        positions,
        step,
        at => amount_below(amounts, at, end),
        at => amount_below(amounts, at, last),
      )
    }

    prove every other, passage in passages {
      other == index or sum_below(passage, amounts, end) == sum_below(passage, amounts, last)
    }
  }
}
