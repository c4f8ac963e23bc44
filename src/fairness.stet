// The brief's two rules for sharing, said of a finished list of offers. sharing.stet is proved to
// follow them. They call nothing there, so that one slip can't change both.
import ./sharing { Ledger, Offer, Standing }

// Whether each offer was the right one to make after those before it.
pub spec fn is_fair(ledger: Ledger, offers: [Offer]) -> Bool {
  every i in 0..offers.size { is_fair_offer(ledger, offers[..i], offers[i]) }
}

pub spec fn is_fair_offer(ledger: Ledger, earlier: [Offer], offer: Offer) -> Bool {
  is_true_standing(ledger, earlier, offer.to)
    and if offer.portion.is_prized {
      has_the_turn(ledger, earlier, offer.to.village_id)
    } else {
      has_least(ledger, earlier, offer.to) and follows_heavier(earlier, offer)
    }
}

// The offer goes to a village that shares, and says truly what that village had.
spec fn is_true_standing(ledger: Ledger, earlier: [Offer], to: Standing) -> Bool {
  any village in ledger.standings { stands_at(village, earlier, to) }
}

pub spec fn has_the_turn(ledger: Ledger, earlier: [Offer], village_id: Int) -> Bool {
  every other in ledger.standings {
    may_have_it_before(
      offered_after(ledger, earlier),
      turns_after(ledger, earlier),
      ledger.left_out,
      (village_id, count_after(ledger, earlier, village_id)),
      (other.village_id, count_after(ledger, earlier, other.village_id)),
    )
  }
}

// No village is offered a second cut, even if its first was lost, while the other has been offered
// none. One that's left out only gets its first cut, and only to keep another from a second.
pub spec fn may_have_it_before(
  offered: [Int],
  turns: [Int],
  left_out: [Int],
  village: (Int, Int),
  other: (Int, Int),
) -> Bool {
  if left_out.has(village.0) {
    not offered.has(village.0) and (left_out.has(other.0) or offered.has(other.0))
  } else if offered.has(village.0) {
    offered.has(other.0) and (left_out.has(other.0) or may_go_before(turns, village, other))
  } else {
    true
  }
}

// A village that has been offered a prized cut isn't offered another while the other has had fewer
// turns, or has had as many and waited longer. Each is given as its id and its count.
spec fn may_go_before(turns: [Int], village: (Int, Int), other: (Int, Int)) -> Bool {
  village.1 <= other.1 and every turn in 0..turns.size {
    if turns[turn] == village.0 and village.1 == other.1 {
      any since in turn..turns.size { turns[since] == other.0 }
    }
  }
}

// Other portions go to the village with the least per household, of those that aren't left out.
spec fn has_least(ledger: Ledger, earlier: [Offer], to: Standing) -> Bool {
  not ledger.left_out.has(to.village_id) and every other in ledger.standings {
    ledger.left_out.has(other.village_id)
      or to.kg.units * other.households <= weight_after(other, earlier) * to.households
  }
}

// They go heaviest first.
spec fn follows_heavier(earlier: [Offer], offer: Offer) -> Bool {
  every other in earlier {
    other.portion.is_prized or other.portion.weight >= offer.portion.weight
  }
}

// Whether `now` is how `village` stands once these offers have been made.
pub spec fn stands_at(village: Standing, offers: [Offer], now: Standing) -> Bool {
  now.village_id == village.village_id
    and now.households == village.households
    and now.kg.units == weight_after(village, offers)
}

// This is in tenths of a kilogram.
spec fn weight_after(village: Standing, offers: [Offer]) -> Int {
  village.kg.units + offers.sum(it => if it.to.village_id == village.village_id {
    it.portion.weight.units
  } else {
    0
  })
}

pub spec fn offered_after(ledger: Ledger, offers: [Offer]) -> [Int] {
  ledger.offered + offers.filter(it => it.portion.is_prized).map(it => it.to.village_id)
}

pub spec fn turns_after(ledger: Ledger, offers: [Offer]) -> [Int] {
  ledger.turns + offers.filter(it => it.portion.is_prized).map(it => it.to.village_id)
}

// Whether these are the counts of turns once those offers have been made.
pub spec fn are_counts_after(ledger: Ledger, offers: [Offer], counts: Map<Int, Int>) -> Bool {
  every id: Int { (counts.get(id) else 0) == count_after(ledger, offers, id) }
}

spec fn count_after(ledger: Ledger, offers: [Offer], village_id: Int) -> Int {
  (ledger.counts.get(village_id) else 0)
    + offers.count(it => it.portion.is_prized and it.to.village_id == village_id)
}
