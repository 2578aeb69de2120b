// Decides which lineup each play counts against.
import ./court { Court, Lineup }
import ./credit { Count, Credit, Measure }
import ./fouls
import ./games { Play, Side }

pub spec fn are_opposite(credits: [Credit], charged: [Credit]) -> Bool {
  charged.size == credits.size and every at, given in credits {
    charged[at].side != given.side and charged[at].tally == given.tally
  }
}

// Returns each play's credit as the other side sees it: the same points and possessions, charged to
// the five that it had on court at the moment that decided the credit.
pub fn charges(count: Count) -> List<Credit> {
  claim are_opposite(count.credits, result)
  claim credit.are_decided_at(result, count.courts, count.earned_at)

  List.filled_by(count.credits.size, at => {
    given = count.credits[at]
    side = given.side.opponent()
    lineup = if count.earned_at[at] is some(moment) {
      count.courts[moment].rated_lineup(side)
    } else {
      none
    }

    Credit { side, lineup, tally: given.tally }
  })
}

spec fn are_both_on(on_court: Court, given: Credit, charge: Credit) -> Bool {
  given.lineup == on_court.rated_lineup(given.side)
    and charge.lineup == on_court.rated_lineup(charge.side)
}

// One court decides both who gets a play and who is charged with it. For a free throw it's the
// court at a foul that could award it, and for any other play it's the court at that play.
pub proof fn is_charged_where_credited(plays: [Play]) {
  claim if credit.count(plays) returns count and charges(count) returns charged {
    every at, play in plays {
      if play.action is not :free_throw(_) {
        are_both_on(count.courts[at], count.credits[at], charged[at])
      } else {
        (charged[at].lineup is none and fouls.is_missing(plays, at)) or any foul in 0..at {
          fouls.could_award(plays[foul], play)
            and are_both_on(count.courts[foul], count.credits[at], charged[at])
        }
      }
    }
  }

  // Nothing is rated at one end and left out at the other.
  claim if credit.count(plays) returns count and charges(count) returns charged {
    every at, given in count.credits { (charged[at].lineup is none) == (given.lineup is none) }
  }
}

// A coach or the bench can commit a technical foul, and the log needn't name who committed any.
spec fn could_have_committed(five: Lineup, foul: Play) -> Bool {
  foul.action is :foul(:technical)
    or foul.player == ""
    or foul.player == "?"
    or five.players.has(foul.player)
}

// Five players are never charged with a free throw unless one of them could have given it away.
pub proof fn nobody_pays_for_anothers_foul(plays: [Play]) {
  claim if credit.count(plays) returns count and charges(count) returns charged {
    every at, play in plays {
      if play.action is :free_throw(_) and charged[at].lineup is some(five) {
        any foul in 0..at {
          fouls.could_award(plays[foul], play) and could_have_committed(five, plays[foul])
        }
      }
    }
  }
}

// A side is charged with just what its opponents are given.
pub proof fn charges_all_credits(credits: [Credit], charged: [Credit], side: Side) {
  require are_opposite(credits, charged)
  claim every measure: Measure {
    credit.side_total(charged, side, measure)
      == credit.side_total(credits, side.opponent(), measure)
  }
}
