// Where a harvest's portions are now. That's worked out from its offers and its moves, and isn't
// saved. `moves` is always one harvest's, oldest first.
import server/backend { Tx }
import ./custody
import ./history
import ./sharing { Offer, Portion }
import ./state { DeliveryKey, Harvest, Move, MoveKind, State, first_offers }

pub fn moves_of(db: State, number: Int) -> List<(Int, Move)> {
  claim identical(result, history.moves_of(db, number))

  found = db.moves.all_with_key(it => it.harvest, number).to_list()

  // The index gives the same rows as a filter would, and both are in order.
  spec wanted = history.moves_of(db, number)
  prove every row in found {
    identical(db.moves.row(row.0), some(row.1)) and row.1.harvest_number == number
  }

  prove every key: Int {
    if db.moves.row(key)?.harvest_number == number {
      any row in found { row.0 == key }
    }
  }

  prove every i in 1..found.size { found[i - 1].0 < found[i].0 }
  prove every i in 1..wanted.size { wanted[i - 1].0 < wanted[i].0 }
  proof same_members_sorted(found, wanted, (a, b) => a.0 < b.0)
  found
}

pub fn add_move(edit db: State, tx: Tx, harvest_number: Int, harvest: Harvest, kind: MoveKind) {
  proved require identical(db.harvests.row(harvest_number), some(harvest))
  proved require custody.takes_only_waiting(harvest, history.moves_of(db, harvest_number), kind)
  proved require if db.is_valid() and kind is :passed_on(offers) {
    history.is_fair_passing(db, harvest_number, harvest, offers)
  }

  claim if (old db).is_valid() { history.is_fair_change(old db, db) }
  claim db.moves.row(db.moves.size()) is some(added)
    and added.harvest_number == harvest_number
    and identical(added.kind, kind)

  move = Move {
    harvest_number,
    kind,
    author_id: tx.user_id,
    at: tx.now,
    newest_harvest: db.harvests.size(),
  }

  spec saved = move
  db.moves.insert(db.moves.size() + 1, move)
  proof history.move_is_fair_change(old db, db, harvest, saved)
}

// ## Deliveries

// Gives all of a harvest's deliveries, even those that were handed back. They go by village, and
// then oldest first.
pub fn deliveries(
  harvest_number: Int,
  harvest: Harvest,
  moves: [(Int, Move)],
) -> List<DeliveryKey> {
  first = harvest.offers.map(offer => delivery_with(harvest_number, first_offers, offer))
  later = moves.flat_map(((move_number, move)) => {
    move.offers().map(offer => delivery_with(harvest_number, move_number, offer))
  })

  Set.of(first + later).keys().sorted()
}

// Gives just one village's, oldest first.
pub fn deliveries_to(
  village_id: Int,
  harvest_number: Int,
  harvest: Harvest,
  moves: [(Int, Move)],
) -> List<DeliveryKey> {
  var numbers: List<Int> = if has_any_for(harvest.offers, village_id) { [first_offers] } else { [] }
  for (move_number, move) in moves {
    if has_any_for(move.offers(), village_id) { numbers.push(move_number) }
  }

  numbers.map(move_number => DeliveryKey { harvest_number, village_id, move_number })
}

fn has_any_for(offers: [Offer], village_id: Int) -> Bool {
  offers.any(it => it.to.village_id == village_id)
}

pub fn delivery_with(harvest_number: Int, move_number: Int, offer: Offer) -> DeliveryKey {
  DeliveryKey { harvest_number, village_id: offer.to.village_id, move_number }
}

// This is empty if there's no such delivery.
pub fn portions_in(harvest: Harvest, moves: [(Int, Move)], key: DeliveryKey) -> List<Portion> {
  offers_made(harvest, moves, key.move_number)
    .filter_map(it => if it.to.village_id == key.village_id { copy it.portion } else { none })
}

fn offers_made(harvest: Harvest, moves: [(Int, Move)], move_number: Int) -> [Offer] {
  if move_number == first_offers { return harvest.offers }
  at = moves.find_where(((number, _)) => number == move_number) else return []
  moves[at].1.offers()
}

pub type Stage = awaited | confirmed | handed_back

pub fn stage(db: State, moves: [(Int, Move)], key: DeliveryKey) -> Stage {
  if db.receipts.has(key.receipt_key()) { return :confirmed }
  if is_handed_back(moves, key) { :handed_back } else { :awaited }
}

pub fn awaited(
  db: State,
  number: Int,
  harvest: Harvest,
  moves: [(Int, Move)],
) -> List<DeliveryKey> {
  deliveries(number, harvest, moves).filter(key => stage(db, moves, key) is :awaited)
}

pub fn is_handed_back(moves: [(Int, Move)], key: DeliveryKey) -> Bool {
  claim result == custody.is_handed_back(moves, key.village_id, key.move_number)

  moves.any(((_, move)) => hands_back(move, key))
}

pub fn hands_back(move: Move, key: DeliveryKey) -> Bool {
  move.kind is :handed_back(village_id, move_number, _)
    and village_id == key.village_id
    and move_number == key.move_number
}

// Gives the village of each delivery that was handed back.
pub fn left_out(moves: [(Int, Move)]) -> List<Int> {
  claim result == custody.left_out(moves)

  moves.flat_map(((_, move)) => if move.kind is :handed_back(by, _, _) { [by] } else { [] })
}

// ## Portions

// These are in the order that they were first decided.
pub fn waiting(number: Int, harvest: Harvest, moves: [(Int, Move)]) -> List<Portion> {
  claim result == custody.waiting(harvest, moves)

  if moves.is_empty() { return [] }
  harvest.offers
    .map(it => it.portion)
    .filter(portion => not is_accounted_for(number, harvest, moves, portion))
}

fn is_accounted_for(number: Int, harvest: Harvest, moves: [(Int, Move)], portion: Portion) -> Bool {
  claim result == (custody.times_accounted_for(harvest, moves, portion) != 0)

  is_held(moves, number, first_offers, harvest.offers, portion)
    or moves.any(((move_number, move)) => match move.kind {
      :handed_back(_, _, _) => false
      :passed_on(offers) => is_held(moves, number, move_number, offers, portion)
      :written_off(portions, _) => portions.has(portion)
    })
}

// Whether the portion is still with a village that these offers sent it to.
fn is_held(
  moves: [(Int, Move)],
  number: Int,
  move_number: Int,
  offers: [Offer],
  portion: Portion,
) -> Bool {
  claim result == (custody.times_held(moves, move_number, offers, portion) > 0)

  offers.any(
    it => it.portion == portion
      and not is_handed_back(moves, delivery_with(number, move_number, it))
  )
}

pub fn written_off(moves: [(Int, Move)]) -> List<Portion> {
  moves.flat_map(((_, move)) => if move.kind is :written_off(portions, _) { portions } else { [] })
}
