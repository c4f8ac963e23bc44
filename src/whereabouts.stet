// Where a harvest's portions are now. That's worked out from its offers and its moves, and isn't
// saved. `moves` is always one harvest's, oldest first.
import server/backend { Tx }
import ./history
import ./sharing { Portion }
import ./state { Harvest, Move, MoveKind, State }

pub fn moves_of(db: State, number: Int) -> List<(Int, Move)> {
  claim identical(result, history.moves_of(db, number))

  db.moves.all_with_key(it => it.harvest, number).to_list()
}

pub fn add_move(edit db: State, tx: Tx, harvest_number: Int, kind: MoveKind) {
  move = Move { harvest_number, kind, author_id: tx.user_id, at: tx.now }
  db.moves.insert(db.moves.size() + 1, move)
}

pub fn is_handed_back(moves: [(Int, Move)], village_id: Int) -> Bool {
  moves.any(((_, move)) => move.kind is :handed_back(by, _) and by == village_id)
}

// These are in the order that they were first decided.
pub fn waiting(harvest: Harvest, moves: [(Int, Move)]) -> List<Portion> {
  if moves.is_empty() { return [] }
  held = harvest.offers.filter(it => not is_handed_back(moves, it.to.village_id))
  placed = held.map(it => it.portion) + written_off(moves)
  harvest.offers.map(it => it.portion).filter(portion => not placed.has(portion))
}

pub fn written_off(moves: [(Int, Move)]) -> List<Portion> {
  moves.flat_map(((_, move)) => if move.kind is :written_off(portions, _) { portions } else { [] })
}
