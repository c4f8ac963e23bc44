// Where a harvest's portions are now. That's worked out from its offers and its moves, and isn't
// saved. `moves` is always one harvest's, oldest first.
import server/backend { Tx }
import ./custody
import ./history
import ./sharing { Offer, Portion }
import ./state { Harvest, Move, MoveKind, State }

pub fn moves_of(db: State, number: Int) -> List<(Int, Move)> {
  claim identical(result, history.moves_of(db, number))

  found = db.moves.all_with_key(it => it.harvest, number).to_list()

  // The index gives the same rows as a filter would, and both are in order.
  spec wanted = history.moves_of(db, number)
  prove every row in found {
    identical(db.moves.row(row.0), some(row.1)) and row.1.harvest_number == number
  }

  prove every key: Int {
    if db.moves.row(key)?.harvest_number == number {
      any row in found { row.0 == key }
    }
  }

  prove every i in 1..found.size { found[i - 1].0 < found[i].0 }
  prove every i in 1..wanted.size { wanted[i - 1].0 < wanted[i].0 }
  proof same_members_sorted(found, wanted, (a, b) => a.0 < b.0)
  found
}

pub fn add_move(edit db: State, tx: Tx, harvest_number: Int, harvest: Harvest, kind: MoveKind) {
  proved require identical(db.harvests.row(harvest_number), some(harvest))
  proved require custody.takes_only_waiting(harvest, history.moves_of(db, harvest_number), kind)
  proved require if db.is_valid() and kind is :passed_on(offers) {
    history.is_fair_passing(db, harvest_number, harvest, offers)
  }

  claim if (old db).is_valid() { history.is_fair_change(old db, db) }
  claim db.moves.row(db.moves.size()) is some(added)
    and added.harvest_number == harvest_number
    and identical(added.kind, kind)

  move = Move {
    harvest_number,
    kind,
    author_id: tx.user_id,
    at: tx.now,
    newest_harvest: db.harvests.size(),
  }

  spec saved = move
  db.moves.insert(db.moves.size() + 1, move)
  proof history.move_is_fair_change(old db, db, harvest, saved)
}

// ## Deliveries

// Gives each delivery's village and round, in that order, even if it was handed back.
pub fn deliveries(harvest: Harvest, moves: [(Int, Move)]) -> List<(Int, Int)> {
  first = harvest.offers.map(it => (it.to.village_id, 0))
  later = moves.flat_map(((round, move)) => move.offers().map(it => (it.to.village_id, round)))
  Set.of(first + later).keys().sorted()
}

pub fn rounds(moves: [(Int, Move)]) -> List<Int> {
  [0] + moves.filter(((_, move)) => move.kind is :passed_on(_)).map(((round, _)) => round)
}

pub fn portions_for(
  harvest: Harvest,
  moves: [(Int, Move)],
  village_id: Int,
  round: Int,
) -> List<Portion> {
  if round == 0 { return harvest.portions_for(village_id) }
  (_, move) = moves.first_where(it => it.0 == round) else return []
  move.offers().filter(it => it.to.village_id == village_id).map(it => it.portion)
}

pub fn is_handed_back(moves: [(Int, Move)], village_id: Int, round: Int) -> Bool {
  claim result == custody.is_handed_back(moves, village_id, round)

  moves.any(
    ((_, move)) => move.kind is :handed_back(by, of, _) and by == village_id and of == round
  )
}

// Gives the village of each delivery that was handed back.
pub fn left_out(moves: [(Int, Move)]) -> List<Int> {
  claim result == custody.left_out(moves)

  moves.flat_map(((_, move)) => if move.kind is :handed_back(by, _, _) { [by] } else { [] })
}

// ## Portions

// These are in the order that they were first decided.
pub fn waiting(harvest: Harvest, moves: [(Int, Move)]) -> List<Portion> {
  claim result == custody.waiting(harvest, moves)

  if moves.is_empty() { return [] }
  harvest.offers.map(it => it.portion).filter(portion => not is_placed(harvest, moves, portion))
}

fn is_placed(harvest: Harvest, moves: [(Int, Move)], portion: Portion) -> Bool {
  claim result == (custody.places(harvest, moves, portion) != 0)

  is_held(moves, 0, harvest.offers, portion) or moves.any(((round, move)) => match move.kind {
    :handed_back(_, _, _) => false
    :passed_on(offers) => is_held(moves, round, offers, portion)
    :written_off(portions, _) => portions.has(portion)
  })
}

// Whether the portion is still with a village that this round offered it to.
fn is_held(moves: [(Int, Move)], round: Int, offers: [Offer], portion: Portion) -> Bool {
  claim result == (custody.times_held(moves, round, offers, portion) > 0)

  offers.any(it => it.portion == portion and not is_handed_back(moves, it.to.village_id, round))
}

pub fn written_off(moves: [(Int, Move)]) -> List<Portion> {
  moves.flat_map(((_, move)) => if move.kind is :written_off(portions, _) { portions } else { [] })
}
