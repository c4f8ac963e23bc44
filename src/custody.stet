// Who has each of a harvest's portions, going by its offers and its moves. whereabouts.stet is
// proved to agree. This calls nothing there, so that one slip can't change both.
part proofs/custody

import ./sharing { Offer, Portion }
import ./state { Harvest, Move }

pub spec fn offers_in(move: Move) -> [Offer] {
  if move.kind is :passed_on(offers) { offers } else { [] }
}

pub spec fn is_handed_back(moves: [(Int, Move)], village_id: Int, move_number: Int) -> Bool {
  any (_, move) in moves {
    move.kind is :handed_back(by, of, _) and by == village_id and of == move_number
  }
}

pub spec fn left_out(moves: [(Int, Move)]) -> [Int] {
  moves.flat_map(((_, move)) => if move.kind is :handed_back(by, _, _) { [by] } else { [] })
}

// How many deliveries that haven't been handed back have this portion, plus how many times it has
// been written off.
pub spec fn times_accounted_for(harvest: Harvest, moves: [(Int, Move)], portion: Portion) -> Int {
  times_held(moves, 0, harvest.offers, portion)
    + moves.sum(((move_number, move)) => times_accounted_for_by(moves, move_number, move, portion))
}

spec fn times_accounted_for_by(
  moves: [(Int, Move)],
  move_number: Int,
  move: Move,
  portion: Portion,
) -> Int {
  claim result >= 0

  match move.kind {
    :handed_back(_, _, _) => 0
    :passed_on(offers) => times_held(moves, move_number, offers, portion)
    :written_off(portions, _) => portions.count(it => it == portion)
  }
}

pub spec fn times_held(
  moves: [(Int, Move)],
  move_number: Int,
  offers: [Offer],
  portion: Portion,
) -> Int {
  offers.count(
    it => it.portion == portion and not is_handed_back(moves, it.to.village_id, move_number)
  )
}

// Whatever isn't accounted for is waiting, so nothing is lost.
pub spec fn waiting(harvest: Harvest, moves: [(Int, Move)]) -> [Portion] {
  harvest.offers
    .map(it => it.portion)
    .filter(portion => times_accounted_for(harvest, moves, portion) == 0)
}

// Portions are numbered, so each is in its harvest's first offers once.
pub spec fn accounts_for_none_twice(harvest: Harvest, moves: [(Int, Move)]) -> Bool {
  every offer in harvest.offers {
    times_accounted_for(harvest, moves, offer.portion)
      <= harvest.offers.count(it => it.portion == offer.portion)
  }
}

// Whether this offer's portion has been offered to its village before.
pub spec fn was_offered_before(harvest: Harvest, moves: [(Int, Move)], offer: Offer) -> Bool {
  has_its_like(harvest.offers, offer)
    or any (_, move) in moves { has_its_like(offers_in(move), offer) }
}

spec fn has_its_like(offers: [Offer], offer: Offer) -> Bool {
  any other in offers {
    other.portion == offer.portion and other.to.village_id == offer.to.village_id
  }
}
