// Where a harvest's portions are now. That's worked out from its offers and its moves, and isn't
// saved. `moves` is always one harvest's, oldest first.
import server/backend { Tx }
import ./history
import ./state { Move, MoveKind, State }

pub fn moves_of(db: State, number: Int) -> List<(Int, Move)> {
  claim identical(result, history.moves_of(db, number))

  db.moves.all_with_key(it => it.harvest, number).to_list()
}

pub fn add_move(edit db: State, tx: Tx, harvest_number: Int, kind: MoveKind) {
  move = Move { harvest_number, kind, author_id: tx.user_id, at: tx.now }
  db.moves.insert(db.moves.size() + 1, move)
}

pub fn is_handed_back(moves: [(Int, Move)], village_id: Int) -> Bool {
  moves.any(((_, move)) => move.kind is :handed_back(by, _) and by == village_id)
}
