// What the saved harvests and confirmations come to, and the brief's two rules as they apply to
// those rows. This calls nothing that the server runs, so that one slip can't change both.
part proofs/history

import ./sharing { Ledger, Offer, Standing }
import ./state { DeliveryKey, Harvest, Move, State }

// Has the village of every prized cut that was ever offered or passed on, oldest first.
pub spec fn turns(db: State) -> [Int] {
  db.harvests.entries()
    .flat_map(((number, harvest)) => { turns_in(harvest.offers) + turns_passed_after(db, number) })
}

// These were passed on, from any harvest, after this one was offered and before the next was.
spec fn turns_passed_after(db: State, number: Int) -> [Int] {
  db.moves.entries().flat_map(((_, move)) => {
    if move.newest_harvest == number { turns_in(offers_in(move)) } else { [] }
  })
}

spec fn offers_in(move: Move) -> [Offer] {
  if move.kind is :passed_on(offers) { offers } else { [] }
}

spec fn turns_in(offers: [Offer]) -> [Int] {
  offers.filter(it => it.portion.is_prized).map(it => it.to.village_id)
}

// Cuts that were offered before turns were counted are left out.
pub spec fn turn_count(db: State, village_id: Int) -> Int {
  (db.villages.row(village_id)?.starting_turns else 0)
    + db.harvests.entries().sum(((_, harvest)) => if harvest.counts_turns {
      cuts_to(harvest.offers, village_id)
    } else {
      0
    })
    + db.moves.entries().sum(((_, move)) => cuts_to(offers_in(move), village_id))
}

spec fn cuts_to(offers: [Offer], village_id: Int) -> Int {
  offers.count(it => it.portion.is_prized and it.to.village_id == village_id)
}

// Whether there's a count for just the saved villages, and each is true.
pub spec fn are_true_counts(db: State, counts: Map<Int, Int>) -> Bool {
  every id: Int {
    if db.villages.row(id) is none {
      not counts.has(id)
    } else {
      counts.get(id) is some(count) and count == turn_count(db, id)
    }
  }
}

// A village that's added starts one turn below the highest count, and never below zero.
pub spec fn is_fair_start(db: State, start: Int) -> Bool {
  start >= 0
    and (every (id, _) in db.villages.entries() { turn_count(db, id) <= start + 1 })
    and (start == 0 or any (id, _) in db.villages.entries() { turn_count(db, id) == start + 1 })
}

// Weights here are in tenths of a kilogram.
pub spec fn season_weight(db: State, season: Int, village_id: Int) -> Int {
  db.harvests.entries().sum(((number, harvest)) => {
    if harvest.season == season { harvest_weight(db, number, harvest, village_id) } else { 0 }
  })
}

pub spec fn harvest_weight(db: State, number: Int, harvest: Harvest, village_id: Int) -> Int {
  delivery_weight(db, (number, village_id, 0), harvest.offers)
    + moves_of(db, number).sum(((round, move)) => if move.kind is :passed_on(offers) {
      delivery_weight(db, (number, village_id, round), offers)
    } else {
      0
    })
}

// A delivery counts at what arrived, whether that's less or more, and until then at what was sent.
// One that was handed back counts as nothing.
pub spec fn delivery_weight(db: State, key: DeliveryKey, offers: [Offer]) -> Int {
  match db.receipts.row(key) {
    some(receipt) => receipt.arrived.sum(weight => weight.units)
    none if is_handed_back(db, key) => 0
    none => offered_weight(offers, key.1)
  }
}

spec fn offered_weight(offers: [Offer], village_id: Int) -> Int {
  offers.sum(it => if it.to.village_id == village_id { it.portion.weight.units } else { 0 })
}

pub spec fn moves_of(db: State, number: Int) -> [(Int, Move)] {
  db.moves.entries().filter(((_, move)) => move.harvest_number == number)
}

spec fn is_handed_back(db: State, key: DeliveryKey) -> Bool {
  any (_, move) in moves_of(db, key.0) {
    move.kind is :handed_back(village_id, round, _) and village_id == key.1 and round == key.2
  }
}

spec fn shares(db: State, village_id: Int) -> Bool {
  db.villages.row(village_id)?.is_paused == false
}

// Whether the ledger has just the villages that share, with their true figures for this season.
pub spec fn is_true_ledger(db: State, season: Int, ledger: Ledger) -> Bool {
  ledger.turns == turns(db)
    and are_true_counts(db, ledger.counts)
    and (every standing in ledger.standings { is_truly_stated(db, season, [], standing) })
    and every id: Int {
      if shares(db, id) {
        any standing in ledger.standings { standing.village_id == id }
      }
    }
}

// Whether this is a village that shares, as it stands once the `earlier` offers have been added.
spec fn is_truly_stated(db: State, season: Int, earlier: [Offer], standing: Standing) -> Bool {
  shares(db, standing.village_id)
    and db.villages.row(standing.village_id)?.households == standing.households
    and standing.kg.units == weight_after(db, season, earlier, standing.village_id)
}

spec fn weight_after(db: State, season: Int, earlier: [Offer], village_id: Int) -> Int {
  season_weight(db, season, village_id) + offered_weight(earlier, village_id)
}

// ## The rules for a change

// state.stet proves this of every change. It doesn't mention a ledger or a proposal.
pub spec fn is_fair_change(before: State, after: State) -> Bool {
  keeps_turns(before, after)
    and keeps_starts(before, after)
    and every (number, harvest) in after.harvests.entries() {
      if before.harvests.row(number) is none {
        has_its_drafts_portions(before, harvest)
          and goes_by_turns(before, harvest)
          and goes_by_true_weights(before, harvest)
      }
    }
}

// Turns are only added.
spec fn keeps_turns(before: State, after: State) -> Bool {
  (had, has) = (turns(before), turns(after))
  had.size <= has.size and has[..had.size] == had
}

// A village's starting count is set as it's added, and never changes.
spec fn keeps_starts(before: State, after: State) -> Bool {
  every (id, village) in after.villages.entries() {
    match before.villages.row(id) {
      some(was) => village.starting_turns == was.starting_turns
      none => is_fair_start(before, village.starting_turns)
    }
  }
}

spec fn goes_by_turns(db: State, harvest: Harvest) -> Bool {
  harvest.counts_turns and every i, offer in harvest.offers {
    if offer.portion.is_prized { has_the_turn(db, harvest.offers[..i], offer.to.village_id) }
  }
}

// A village gets another prized cut only if every village that shares has had one, none has had
// fewer turns, and each that has had as many has had one since.
spec fn has_the_turn(db: State, earlier: [Offer], village_id: Int) -> Bool {
  so_far = turns(db) + turns_in(earlier)
  every last in 0..so_far.size {
    if so_far[last] == village_id {
      every (id, other) in db.villages.entries() {
        lead = count_after(db, earlier, village_id) - count_after(db, earlier, id)
        if not other.is_paused {
          so_far.has(id)
            and lead <= 0
            and if lead == 0 {
              any since in last..so_far.size { so_far[since] == id }
            }
        }
      }
    }
  }
}

spec fn count_after(db: State, earlier: [Offer], village_id: Int) -> Int {
  turn_count(db, village_id) + cuts_to(earlier, village_id)
}

spec fn has_its_drafts_portions(db: State, harvest: Harvest) -> Bool {
  db.drafts.row(harvest.draft_id) is some(draft)
    and is_permutation(harvest.offers.map(offer => offer.portion), draft.portions)
}

spec fn goes_by_true_weights(db: State, harvest: Harvest) -> Bool {
  every i, offer in harvest.offers {
    earlier = harvest.offers[..i]
    is_truly_stated(db, harvest.season, earlier, offer.to)
      and if not offer.portion.is_prized {
        has_least(db, harvest.season, earlier, offer.to) and every other in earlier {
          other.portion.is_prized or other.portion.weight >= offer.portion.weight
        }
      }
  }
}

spec fn has_least(db: State, season: Int, earlier: [Offer], to: Standing) -> Bool {
  every (id, other) in db.villages.entries() {
    if not other.is_paused {
      to.kg.units * other.households <= weight_after(db, season, earlier, id) * to.households
    }
  }
}
