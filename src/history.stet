// What the saved harvests, moves and confirmations come to, and the brief's two rules as they apply
// to those rows. This calls nothing that the server runs, so that one slip can't change both.
part proofs/history

import ./custody { offers_in }
import ./sharing { Ledger, Offer, Standing }
import ./state { DeliveryKey, Harvest, Move, PrizedCut, Receipt, State }

// Has every prized cut that was ever offered or passed on, oldest first.
pub spec fn cuts(db: State) -> [PrizedCut] { cuts_among(db.harvests.entries(), db.moves.entries()) }

pub spec fn cuts_among(harvests: [(Int, Harvest)], moves: [(Int, Move)]) -> [PrizedCut] {
  (number, harvest) = harvests.last() else return []
  cuts_among(harvests[..harvests.size - 1], moves)
    + first_cuts(number, harvest)
    + cuts_passed_after(moves, number)
}

// These were passed on, from any harvest, after this one was offered and before the next was.
pub spec fn cuts_passed_after(moves: [(Int, Move)], number: Int) -> [PrizedCut] {
  (move_number, move) = moves.last() else return []
  earlier = cuts_passed_after(moves[..moves.size - 1], number)
  if move.newest_harvest == number { earlier + passed_cuts(move_number, move) } else { earlier }
}

// These are just one harvest's, given its own moves.
pub spec fn cuts_of(number: Int, harvest: Harvest, moves: [(Int, Move)]) -> [PrizedCut] {
  first_cuts(number, harvest)
    + moves.flat_map(((move_number, move)) => passed_cuts(move_number, move))
}

spec fn first_cuts(number: Int, harvest: Harvest) -> [PrizedCut] {
  cuts_in(number, 0, harvest.offers, harvest.counts_turns)
}

// Passing on is counted, however old the harvest is.
spec fn passed_cuts(move_number: Int, move: Move) -> [PrizedCut] {
  cuts_in(move.harvest_number, move_number, offers_in(move), true)
}

// A confirmation has a weight for each of its village's offers, in their order.
pub spec fn cuts_in(
  number: Int,
  move_number: Int,
  offers: [Offer],
  is_counted: Bool,
) -> [PrizedCut] {
  require offers.size <= Int.max_value()  // so that a line fits in a PrizedCut
  claim villages_of(result) == offered_in(offers)
  claim every cut in result { cut.delivery.harvest_number == number }

  offer = offers.last() else return []
  (earlier, id) = (offers[..offers.size - 1], offer.to.village_id)
  cut = PrizedCut {
    portion: offer.portion,
    delivery: DeliveryKey { harvest_number: number, village_id: id, move_number },
    line: earlier.count(it => it.to.village_id == id),
    is_counted,
  }

  cuts_in(number, move_number, earlier, is_counted)
    + if offer.portion.is_prized { [cut] } else { [] }
}

spec fn receipt_of(db: State, key: DeliveryKey) -> Receipt? {
  db.receipts.row((key.harvest_number, key.village_id, key.move_number))
}

// A cut is lost while its confirmation says 0 kg, unless it's from before turns were counted.
pub spec fn is_lost(db: State, cut: PrizedCut) -> Bool {
  cut.is_counted and receipt_of(db, cut.delivery)?.arrived.get(cut.line)?.units == 0
}

pub spec fn without_lost(db: State, some_cuts: [PrizedCut]) -> [PrizedCut] {
  some_cuts.filter(cut => not is_lost(db, cut))
}

pub spec fn lost_count(db: State, village_id: Int) -> Int {
  cuts(db).count(cut => cut.delivery.village_id == village_id and is_lost(db, cut))
}

spec fn villages_of(some_cuts: [PrizedCut]) -> [Int] {
  some_cuts.map(cut => cut.delivery.village_id)
}

// These give the village of each prized cut. A lost cut was offered, but isn't a turn.
spec fn offered(db: State) -> [Int] { villages_of(cuts(db)) }
spec fn turns(db: State) -> [Int] { villages_of(without_lost(db, cuts(db))) }

// This is `offered`, for just these offers. None of them is lost when it's made, so each is then a
// turn too.
spec fn offered_in(offers: [Offer]) -> [Int] {
  offers.filter(it => it.portion.is_prized).map(it => it.to.village_id)
}

// A village's turns are its start, plus one for each of its counted cuts that isn't lost.
pub spec fn turn_count(db: State, village_id: Int) -> Int {
  (db.villages.row(village_id)?.starting_turns else 0) + turns_from(db, cuts(db), village_id)
}

spec fn turns_from(db: State, some_cuts: [PrizedCut], village_id: Int) -> Int {
  some_cuts.count(
    cut => cut.delivery.village_id == village_id and cut.is_counted and not is_lost(db, cut)
  )
}

spec fn cuts_to(offers: [Offer], village_id: Int) -> Int {
  offers.count(it => it.portion.is_prized and it.to.village_id == village_id)
}

// That list of cuts has each harvest's and each move's just once.
pub proof fn each_cut_counts_once(db: State, village_id: Int) {
  (harvests, moves) = (db.harvests.entries(), db.moves.entries())
  claim if db.is_valid() {
    turns_from(db, cuts(db), village_id)
      == harvests.sum(((number, it)) => turns_from(db, first_cuts(number, it), village_id))
        + moves.sum(((move_number, it)) => turns_from(db, passed_cuts(move_number, it), village_id))
  }

  if not db.is_valid() { return }
  prove every (_, move) in moves {
    any (it, _) in harvests { it == move.newest_harvest }
  }

  cuts_add_up(db, harvests, moves, village_id)
}

// Whether there's a count for just the saved villages, and each is true.
pub spec fn are_true_counts(db: State, counts: Map<Int, Int>) -> Bool {
  every id: Int {
    if db.villages.row(id) is none {
      not counts.has(id)
    } else {
      counts.get(id) is some(count) and count == turn_count(db, id)
    }
  }
}

// A village that's added starts one turn below the highest count, and never below zero.
pub spec fn is_fair_start(db: State, start: Int) -> Bool {
  start >= 0
    and (every (id, _) in db.villages.entries() { turn_count(db, id) <= start + 1 })
    and (start == 0 or any (id, _) in db.villages.entries() { turn_count(db, id) == start + 1 })
}

// Weights here are in tenths of a kilogram.
pub spec fn season_weight(db: State, season: Int, village_id: Int) -> Int {
  db.harvests.entries().sum(((number, harvest)) => {
    if harvest.season == season { harvest_weight(db, number, harvest, village_id) } else { 0 }
  })
}

pub spec fn harvest_weight(db: State, number: Int, harvest: Harvest, village_id: Int) -> Int {
  moves = moves_of(db, number)
  first = DeliveryKey { harvest_number: number, village_id, move_number: 0 }
  delivery_weight(db, moves, first, harvest.offers) + moves.sum(((move_number, move)) => {
    passed_weight(db, moves, DeliveryKey { ..first, move_number }, move)
  })
}

pub spec fn passed_weight(db: State, moves: [(Int, Move)], key: DeliveryKey, move: Move) -> Int {
  if move.kind is :passed_on(offers) { delivery_weight(db, moves, key, offers) } else { 0 }
}

// A delivery counts at what arrived, whether that's less or more, and until then at what was sent.
// One that was handed back counts as nothing.
pub spec fn delivery_weight(
  db: State,
  moves: [(Int, Move)],
  key: DeliveryKey,
  offers: [Offer],
) -> Int {
  match receipt_of(db, key) {
    some(receipt) => receipt.arrived.sum(weight => weight.units)
    none if custody.is_handed_back(moves, key.village_id, key.move_number) => 0
    none => offered_weight(offers, key.village_id)
  }
}

spec fn offered_weight(offers: [Offer], village_id: Int) -> Int {
  offers.sum(it => if it.to.village_id == village_id { it.portion.weight.units } else { 0 })
}

pub spec fn moves_of(db: State, number: Int) -> [(Int, Move)] {
  db.moves.entries().filter(((_, move)) => move.harvest_number == number)
}

spec fn shares(db: State, village_id: Int) -> Bool {
  db.villages.row(village_id)?.is_paused == false
}

// Whether the ledger has just the villages that share, with their true figures for this season.
pub spec fn is_true_ledger(db: State, season: Int, ledger: Ledger) -> Bool {
  ledger.offered == offered(db)
    and ledger.turns == turns(db)
    and are_true_counts(db, ledger.counts)
    and (every standing in ledger.standings { is_truly_stated(db, season, [], standing) })
    and every id: Int {
      if shares(db, id) {
        any standing in ledger.standings { standing.village_id == id }
      }
    }
}

// Whether this is a village that shares, as it stands once the `earlier` offers have been added.
spec fn is_truly_stated(db: State, season: Int, earlier: [Offer], standing: Standing) -> Bool {
  shares(db, standing.village_id)
    and db.villages.row(standing.village_id)?.households == standing.households
    and standing.kg.units == weight_after(db, season, earlier, standing.village_id)
}

spec fn weight_after(db: State, season: Int, earlier: [Offer], village_id: Int) -> Int {
  season_weight(db, season, village_id) + offered_weight(earlier, village_id)
}

// ## The rules for a change

// state.stet proves this of every change. It doesn't mention a ledger or a proposal.
pub spec fn is_fair_change(before: State, after: State) -> Bool {
  keeps_cuts(before, after)
    and keeps_starts(before, after)
    and (if accounts_for_none_twice(before) { accounts_for_none_twice(after) })
    and (every (number, harvest) in after.harvests.entries() {
      if before.harvests.row(number) is none {
        has_its_drafts_portions(before, harvest)
          and harvest.counts_turns
          and goes_by_turns(before, harvest.offers, [])
          and goes_by_true_weights(before, harvest.season, harvest.offers, [])
      }
    })
    and every (number, move) in after.moves.entries() {
      if before.moves.row(number) is none and move.kind is :passed_on(offers) {
        any (its_number, harvest) in before.harvests.entries() {
          its_number == move.harvest_number and is_fair_passing(before, its_number, harvest, offers)
        }
      }
    }
}

// This is true while nothing has been handed back, and so by the rule above, it stays true.
pub spec fn accounts_for_none_twice(db: State) -> Bool {
  every (number, harvest) in db.harvests.entries() {
    custody.accounts_for_none_twice(harvest, moves_of(db, number))
  }
}

pub proof fn accounts_for_none_twice_at_first(db: State) {
  claim if db.moves.entries().is_empty() { accounts_for_none_twice(db) }
}

// All that waits is offered, by both rules, and none of it to a village that has had it before.
pub spec fn is_fair_passing(db: State, number: Int, harvest: Harvest, offers: [Offer]) -> Bool {
  moves = moves_of(db, number)
  is_permutation(offers.map(offer => offer.portion), custody.waiting(harvest, moves))
    and goes_by_turns(db, offers, custody.left_out(moves))
    and goes_by_true_weights(db, harvest.season, offers, custody.left_out(moves))
    and every offer in offers { not custody.was_offered_before(harvest, moves, offer) }
}

// Cuts are only added. Losing one, or finding that it arrived after all, changes none of them.
spec fn keeps_cuts(before: State, after: State) -> Bool {
  (had, has) = (cuts(before), cuts(after))
  had.size <= has.size and has[..had.size] == had
}

// Whatever weights a village gives, no offer or start changes, and nor does another village's
// count.
pub spec fn moves_only_its_own_turns(before: State, after: State, village_id: Int) -> Bool {
  identical(after.harvests, before.harvests)
    and identical(after.moves, before.moves)
    and identical(after.villages, before.villages)
    and every id: Int {
      id == village_id or turn_count(after, id) == turn_count(before, id)
    }
}

// state.stet proves this of every change too. No cut becomes lost without a new line in the record.
pub spec fn loses_none_unseen(before: State, after: State) -> Bool {
  after.record.count_in(:all) > before.record.count_in(:all)
    or every cut in cuts(before) { is_lost(before, cut) or not is_lost(after, cut) }
}

// A village's starting count is set as it's added, and never changes.
spec fn keeps_starts(before: State, after: State) -> Bool {
  every (id, village) in after.villages.entries() {
    match before.villages.row(id) {
      some(was) => village.starting_turns == was.starting_turns
      none => is_fair_start(before, village.starting_turns)
    }
  }
}

spec fn goes_by_turns(db: State, offers: [Offer], left_out: [Int]) -> Bool {
  every i, offer in offers {
    if offer.portion.is_prized {
      has_the_turn(db, offers[..i], left_out, offer.to.village_id)
        and if left_out.has(offer.to.village_id) {
          stops_a_second_cut(db, offers[..i], left_out, offer.to.village_id)
        }
    }
  }
}

// A village that's left out only gets its first cut, and only once the rest have all had theirs.
spec fn stops_a_second_cut(db: State, earlier: [Offer], left_out: [Int], village_id: Int) -> Bool {
  so_far = offered(db) + offered_in(earlier)
  not so_far.has(village_id) and every (id, other) in db.villages.entries() {
    other.is_paused or left_out.has(id) or so_far.has(id)
  }
}

// A village is offered another prized cut only if every village that shares has been offered one,
// whether or not any was lost. Of those that aren't left out, none has had fewer turns, and each
// that has had as many has waited no longer.
spec fn has_the_turn(db: State, earlier: [Offer], left_out: [Int], village_id: Int) -> Bool {
  so_far = offered(db) + offered_in(earlier)
  if so_far.has(village_id) {
    every (id, other) in db.villages.entries() {
      lead = count_after(db, earlier, village_id) - count_after(db, earlier, id)
      if not other.is_paused {
        so_far.has(id)
          and if not left_out.has(id) {
            lead <= 0 and if lead == 0 { has_waited_as_long(db, earlier, village_id, id) }
          }
      }
    }
  }
}

// The other village has had a turn since each of this one's.
spec fn has_waited_as_long(db: State, earlier: [Offer], village_id: Int, other_id: Int) -> Bool {
  so_far = turns(db) + offered_in(earlier)
  every last in 0..so_far.size {
    if so_far[last] == village_id {
      any since in last..so_far.size { so_far[since] == other_id }
    }
  }
}

spec fn count_after(db: State, earlier: [Offer], village_id: Int) -> Int {
  turn_count(db, village_id) + cuts_to(earlier, village_id)
}

spec fn has_its_drafts_portions(db: State, harvest: Harvest) -> Bool {
  db.drafts.row(harvest.draft_id) is some(draft)
    and is_permutation(harvest.offers.map(offer => offer.portion), draft.portions)
}

spec fn goes_by_true_weights(db: State, season: Int, offers: [Offer], left_out: [Int]) -> Bool {
  every i, offer in offers {
    earlier = offers[..i]
    is_truly_stated(db, season, earlier, offer.to)
      and if not offer.portion.is_prized {
        has_least(db, season, earlier, left_out, offer.to) and every other in earlier {
          other.portion.is_prized or other.portion.weight >= offer.portion.weight
        }
      }
  }
}

spec fn has_least(db: State, season: Int, earlier: [Offer], left_out: [Int], to: Standing) -> Bool {
  not left_out.has(to.village_id) and every (id, other) in db.villages.entries() {
    if not other.is_paused and not left_out.has(id) {
      to.kg.units * other.households <= weight_after(db, season, earlier, id) * to.households
    }
  }
}
