// Shows that no move leaves a portion accounted for twice.
part of custody

import ../state { MoveKind }

pub spec fn takes_only_waiting(harvest: Harvest, moves: [(Int, Move)], kind: MoveKind) -> Bool {
  every offer in harvest.offers {
    times_taken(kind, offer.portion) <= waiting(harvest, moves).count(it => it == offer.portion)
  }
}

spec fn times_taken(kind: MoveKind, portion: Portion) -> Int {
  match kind {
    :handed_back(_, _, _) => 0
    :passed_on(offers) => offers.map(it => it.portion).count(it => it == portion)
    :written_off(portions, _) => portions.count(it => it == portion)
  }
}

pub proof fn move_accounts_for_none_twice(
  harvest: Harvest,
  moves: [(Int, Move)],
  number: Int,
  move: Move,
) {
  require takes_only_waiting(harvest, moves, move.kind)
  claim if accounts_for_none_twice(harvest, moves) {
    accounts_for_none_twice(harvest, moves + [(number, move)])
  }

  prove every offer in harvest.offers {
    times_accounted_for(harvest, moves + [(number, move)], offer.portion)
      <= times_accounted_for(harvest, moves, offer.portion) + times_taken(move.kind, offer.portion)
  } by {
    adds_only_what_it_takes(harvest, moves, number, move, offer.portion)
  }
}

proof fn adds_only_what_it_takes(
  harvest: Harvest,
  moves: [(Int, Move)],
  number: Int,
  move: Move,
  portion: Portion,
) {
  claim times_accounted_for(harvest, moves + [(number, move)], portion)
    <= times_accounted_for(harvest, moves, portion) + times_taken(move.kind, portion)
}

// A village that was offered a portion which is now waiting has handed it back.
pub proof fn earlier_village_is_left_out(harvest: Harvest, moves: [(Int, Move)], offer: Offer) {
  require waiting(harvest, moves).has(offer.portion) and was_offered_before(harvest, moves, offer)
  claim left_out(moves).has(offer.to.village_id)

  prove times_accounted_for(harvest, moves, offer.portion) == 0
  prove every (move_number, move) in moves {
    times_accounted_for_by(moves, move_number, move, offer.portion) == 0
  }

  prove times_held(moves, 0, harvest.offers, offer.portion) == 0
  prove any move_number: Int { is_handed_back(moves, offer.to.village_id, move_number) }
}
