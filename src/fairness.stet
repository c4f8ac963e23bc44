// The brief's two rules for sharing, said of a finished list of offers. sharing.stet is proved to
// follow them. They call nothing there, so that one slip can't change both.
import ./sharing { Ledger, Offer, Standing }

// Whether each offer was the right one to make after those before it.
pub spec fn is_fair(ledger: Ledger, offers: [Offer]) -> Bool {
  every i in 0..offers.size { is_fair_offer(ledger, offers[..i], offers[i]) }
}

pub spec fn is_fair_offer(ledger: Ledger, earlier: [Offer], offer: Offer) -> Bool {
  is_true_standing(ledger, earlier, offer.to)
    and if offer.portion.is_prized {
      has_waited(offer.to.village_id, ledger.standings, turns_after(ledger, earlier))
    } else {
      has_least(ledger, earlier, offer.to) and follows_heavier(earlier, offer)
    }
}

// The offer goes to a village that shares, and says truly what that village had.
spec fn is_true_standing(ledger: Ledger, earlier: [Offer], to: Standing) -> Bool {
  any village in ledger.standings { stands_at(village, earlier, to) }
}

// No village is offered a second prized cut before every village has been offered one.
pub spec fn has_waited(village_id: Int, villages: [Standing], turns: [Int]) -> Bool {
  every turn in 0..turns.size {
    if turns[turn] == village_id {
      every other in villages {
        any since in turn..turns.size { turns[since] == other.village_id }
      }
    }
  }
}

// Other portions go to the village with the least per household.
spec fn has_least(ledger: Ledger, earlier: [Offer], to: Standing) -> Bool {
  every other in ledger.standings {
    to.kg.units * other.households <= weight_after(other, earlier) * to.households
  }
}

// They go heaviest first.
spec fn follows_heavier(earlier: [Offer], offer: Offer) -> Bool {
  every other in earlier {
    other.portion.is_prized or other.portion.weight >= offer.portion.weight
  }
}

// Whether `now` is how `village` stands once these offers have been made.
pub spec fn stands_at(village: Standing, offers: [Offer], now: Standing) -> Bool {
  now.village_id == village.village_id
    and now.households == village.households
    and now.kg.units == weight_after(village, offers)
}

// This is in tenths of a kilogram.
spec fn weight_after(village: Standing, offers: [Offer]) -> Int {
  village.kg.units + offers.sum(it => if it.to.village_id == village.village_id {
    it.portion.weight.units
  } else {
    0
  })
}

pub spec fn turns_after(ledger: Ledger, offers: [Offer]) -> [Int] {
  ledger.turns + offers.filter(it => it.portion.is_prized).map(it => it.to.village_id)
}
