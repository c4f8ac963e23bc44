// Carries a proposal's fairness, which is about a ledger, over to the rows that it's saved among.
part of history

import ../fairness

// `after` has one more harvest than `before`, and that one is fair by a true ledger.
pub proof fn proposal_is_fair_change(
  before: State,
  after: State,
  ledger: Ledger,
  number: Int,
  harvest: Harvest,
) {
  require number == before.harvests.count_in(:all) + 1
  require identical(after.harvests.row(number), some(harvest))
  require every other: Int {
    other == number or identical(after.harvests.row(other), before.harvests.row(other))
  }

  require identical(after.villages, before.villages) and identical(after.moves, before.moves)
  require is_true_ledger(before, harvest.season, ledger)
    and fairness.is_fair(ledger, harvest.offers)
  require has_its_drafts_portions(before, harvest) and harvest.counts_turns
  require ledger.left_out.is_empty()
  claim if before.is_valid() { is_fair_change(before, after) }

  if not before.is_valid() { return }

  // The new harvest comes last in the table, so its cuts come after all the others.
  spec joined = before.harvests.entries() + [(number, harvest)]

  same_members_sorted(after.harvests.entries(), joined, (a, b) => a.0 < b.0)
  nothing_passed_after(before.moves.entries(), number)
  prove moves_of(before, number).is_empty()
  prove cuts(after) == cuts(before) + first_cuts(number, harvest)

  fair_by_turns(before, harvest.season, ledger, harvest.offers, [])
  fair_by_weight(before, harvest.season, ledger, harvest.offers, [])
}

proof fn fair_by_weight(db: State, season: Int, ledger: Ledger, offers: [Offer], left_out: [Int]) {
  require is_true_ledger(db, season, ledger) and fairness.is_fair(ledger, offers)
  require ledger.left_out == left_out
  claim goes_by_true_weights(db, season, offers, left_out)
}

proof fn fair_by_turns(db: State, season: Int, ledger: Ledger, offers: [Offer], left_out: [Int]) {
  require is_true_ledger(db, season, ledger) and fairness.is_fair(ledger, offers)
  require ledger.left_out == left_out
  claim goes_by_turns(db, offers, left_out)
}

// ## Moves

pub proof fn proposal_is_fair_passing(
  db: State,
  ledger: Ledger,
  number: Int,
  harvest: Harvest,
  offers: [Offer],
) {
  spec moves = moves_of(db, number)

  require identical(db.harvests.row(number), some(harvest))
  require is_true_ledger(db, harvest.season, ledger) and fairness.is_fair(ledger, offers)
  require ledger.left_out == custody.left_out(moves)
  require is_permutation(offers.map(it => it.portion), custody.waiting(harvest, moves))

  claim if db.is_valid() { is_fair_passing(db, number, harvest, offers) }

  if not db.is_valid() { return }
  fair_by_turns(db, harvest.season, ledger, offers, custody.left_out(moves))
  fair_by_weight(db, harvest.season, ledger, offers, custody.left_out(moves))
  prove every offer in offers { not custody.was_offered_before(harvest, moves, offer) } by {
    only_new_villages(db, number, harvest, offers, offer)
  }
}

// A village that had a waiting portion is left out. All that it can still get is its first prized
// cut, and if this portion is prized, it has had that.
proof fn only_new_villages(
  db: State,
  number: Int,
  harvest: Harvest,
  offers: [Offer],
  offer: Offer,
) {
  spec moves = moves_of(db, number)

  require db.is_valid() and identical(db.harvests.row(number), some(harvest))
  require offers.has(offer) and custody.waiting(harvest, moves).has(offer.portion)
  require goes_by_turns(db, offers, custody.left_out(moves))
  require goes_by_true_weights(db, harvest.season, offers, custody.left_out(moves))

  claim not custody.was_offered_before(harvest, moves, offer)

  if not custody.was_offered_before(harvest, moves, offer) { return }
  custody.earlier_village_is_left_out(harvest, moves, offer)
  if offer.portion.is_prized { earlier_cut_was_offered(db, number, harvest, offer) }
}

proof fn earlier_cut_was_offered(db: State, number: Int, harvest: Harvest, offer: Offer) {
  require db.is_valid() and identical(db.harvests.row(number), some(harvest))
  require offer.portion.is_prized
    and custody.was_offered_before(harvest, moves_of(db, number), offer)
  claim offered(db).has(offer.to.village_id)

  spec harvests = db.harvests.entries()
  spec moves = db.moves.entries()
  every_cut_is_listed(harvests, moves, offer.to.village_id)
  prove every (_, move) in moves {
    any (it, _) in harvests { it == move.newest_harvest }
  }

  prove offered_in(harvest.offers).has(offer.to.village_id)
    or any (_, move) in moves { offered_in(offers_in(move)).has(offer.to.village_id) }
}

proof fn every_cut_is_listed(harvests: [(Int, Harvest)], moves: [(Int, Move)], village_id: Int) {
  claim every (number, harvest) in harvests {
    is_its = offered_in(harvest.offers).has(village_id) or any (_, move) in moves {
      move.newest_harvest == number and offered_in(offers_in(move)).has(village_id)
    }

    if is_its { villages_of(cuts_among(harvests, moves)).has(village_id) }
  }

  if harvests.is_empty() { return }
  every_cut_is_listed(harvests[..harvests.size - 1], moves, village_id)
  every_passed_cut_is_listed(moves, harvests[harvests.size - 1].0, village_id)
}

proof fn every_passed_cut_is_listed(moves: [(Int, Move)], number: Int, village_id: Int) {
  claim every (_, move) in moves {
    if move.newest_harvest == number and offered_in(offers_in(move)).has(village_id) {
      villages_of(cuts_passed_after(moves, number)).has(village_id)
    }
  }

  if not moves.is_empty() {
    every_passed_cut_is_listed(moves[..moves.size - 1], number, village_id)
  }
}

proof fn nothing_passed_after(moves: [(Int, Move)], number: Int) {
  require every (_, move) in moves { move.newest_harvest != number }
  claim cuts_passed_after(moves, number).is_empty()

  if not moves.is_empty() { nothing_passed_after(moves[..moves.size - 1], number) }
}

// `after` has one more move than `before`, which is of this harvest.
pub proof fn move_is_fair_change(before: State, after: State, harvest: Harvest, move: Move) {
  spec number = before.moves.size() + 1

  require identical(after.moves.row(number), some(move))
  require every other: Int {
    other == number or identical(after.moves.row(other), before.moves.row(other))
  }

  require identical(after.villages, before.villages) and identical(after.harvests, before.harvests)
  require identical(before.harvests.row(move.harvest_number), some(harvest))
  require move.newest_harvest == before.harvests.size()
  require custody.takes_only_waiting(harvest, moves_of(before, move.harvest_number), move.kind)
  require if before.is_valid() and move.kind is :passed_on(offers) {
    is_fair_passing(before, move.harvest_number, harvest, offers)
  }

  claim if before.is_valid() { is_fair_change(before, after) }

  if not before.is_valid() { return }
  spec joined = before.moves.entries() + [(number, move)]
  same_members_sorted(after.moves.entries(), joined, (a, b) => a.0 < b.0)

  // The newest harvest comes last in its table, so this move's cuts come after all the others.
  spec harvests = before.harvests.entries()
  newest_harvest_is_last(before, move.newest_harvest)
  cuts_of_move_come_last(harvests, before.moves.entries(), number, move)
  move_accounts_for_none_twice(before, after, harvest, number, move)
}

proof fn newest_harvest_is_last(db: State, newest: Int) {
  spec harvests = db.harvests.entries()

  require db.is_valid() and newest == db.harvests.size() and newest > 0

  claim harvests.size > 0 and harvests[harvests.size - 1].0 == newest
  claim every i in 0..harvests.size - 1 { harvests[i].0 != newest }

  prove db.harvests.row(newest) is not none
}

proof fn cuts_of_move_come_last(
  harvests: [(Int, Harvest)],
  moves: [(Int, Move)],
  number: Int,
  move: Move,
) {
  require every i in 0..harvests.size - 1 { harvests[i].0 != move.newest_harvest }

  spec is_newest = harvests.size > 0 and harvests[harvests.size - 1].0 == move.newest_harvest
  claim cuts_among(harvests, moves + [(number, move)])
    == cuts_among(harvests, moves) + if is_newest { passed_cuts(number, move) } else { [] }

  if harvests.is_empty() { return }
  cuts_of_move_come_last(harvests[..harvests.size - 1], moves, number, move)
}

proof fn move_accounts_for_none_twice(
  before: State,
  after: State,
  harvest: Harvest,
  number: Int,
  move: Move,
) {
  spec moves = moves_of(before, move.harvest_number)

  require identical(after.harvests, before.harvests)
  require identical(after.moves.entries(), before.moves.entries() + [(number, move)])
  require identical(before.harvests.row(move.harvest_number), some(harvest))
  require custody.takes_only_waiting(harvest, moves, move.kind)

  claim if accounts_for_none_twice(before) { accounts_for_none_twice(after) }

  custody.move_accounts_for_none_twice(harvest, moves, number, move)
}

// ## Counting turns

proof fn cuts_add_up(db: State, harvests: [(Int, Harvest)], moves: [(Int, Move)], id: Int) {
  require every i in 0..harvests.size {
    every j in 0..i { harvests[j].0 != harvests[i].0 }
  }

  claim turns_from(db, cuts_among(harvests, moves), id)
    == harvests.sum(((number, it)) => turns_from(db, first_cuts(number, it), id))
      + moves.sum(((move_number, move)) => {
        is_among = harvests.any(it => it.0 == move.newest_harvest)
        if is_among { turns_from(db, passed_cuts(move_number, move), id) } else { 0 }
      })

  (number, _) = harvests.last() else return
  cuts_add_up(db, harvests[..harvests.size - 1], moves, id)
  passed_cuts_add_up(db, moves, number, id)
}

proof fn passed_cuts_add_up(db: State, moves: [(Int, Move)], number: Int, id: Int) {
  claim turns_from(db, cuts_passed_after(moves, number), id) == moves.sum(((move_number, move)) => {
    if move.newest_harvest == number {
      turns_from(db, passed_cuts(move_number, move), id)
    } else {
      0
    }
  })

  if not moves.is_empty() { passed_cuts_add_up(db, moves[..moves.size - 1], number, id) }
}

// ## One harvest's cuts

// So to see what a confirmation has lost, it's enough to look at its own harvest.
pub proof fn cuts_of_misses_none(db: State, number: Int, harvest: Harvest) {
  require identical(db.harvests.row(number), some(harvest))
  claim every cut in cuts(db) {
    if cut.delivery.harvest_number == number {
      cuts_of(number, harvest, moves_of(db, number)).has(cut)
    }
  }

  prove every cut in cuts(db) {
    if cut.delivery.harvest_number == number {
      cuts_of(number, harvest, moves_of(db, number)).has(cut)
    }
  } by {
    cut_has_a_source(db.harvests.entries(), db.moves.entries(), cut)
  }
}

proof fn cut_has_a_source(harvests: [(Int, Harvest)], moves: [(Int, Move)], cut: PrizedCut) {
  claim if cuts_among(harvests, moves).has(cut) {
    is_from_a_move(moves, cut) or any (number, harvest) in harvests {
      number == cut.delivery.harvest_number and first_cuts(number, harvest).has(cut)
    }
  }

  (number, _) = harvests.last() else return
  cut_has_a_source(harvests[..harvests.size - 1], moves, cut)
  passed_cut_has_a_source(moves, number, cut)
}

proof fn passed_cut_has_a_source(moves: [(Int, Move)], number: Int, cut: PrizedCut) {
  claim if cuts_passed_after(moves, number).has(cut) { is_from_a_move(moves, cut) }

  if not moves.is_empty() {
    passed_cut_has_a_source(moves[..moves.size - 1], number, cut)
  }
}

spec fn is_from_a_move(moves: [(Int, Move)], cut: PrizedCut) -> Bool {
  any (move_number, move) in moves {
    move.harvest_number == cut.delivery.harvest_number and passed_cuts(move_number, move).has(cut)
  }
}
