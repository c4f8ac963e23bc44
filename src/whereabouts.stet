// Where a harvest's portions are now. That's worked out from its offers and its moves, and isn't
// saved. `moves` is always one harvest's, oldest first.
import server/backend { Tx }
import ./history
import ./sharing { Offer, Portion }
import ./state { Harvest, Move, MoveKind, State }

pub fn moves_of(db: State, number: Int) -> List<(Int, Move)> {
  claim identical(result, history.moves_of(db, number))

  db.moves.all_with_key(it => it.harvest, number).to_list()
}

pub fn add_move(edit db: State, tx: Tx, harvest_number: Int, kind: MoveKind) {
  move = Move {
    harvest_number,
    kind,
    author_id: tx.user_id,
    at: tx.now,
    newest_harvest: db.harvests.size(),
  }

  db.moves.insert(db.moves.size() + 1, move)
}

// ## Deliveries

// Gives each delivery's village and round, in that order, even if it was handed back.
pub fn deliveries(harvest: Harvest, moves: [(Int, Move)]) -> List<(Int, Int)> {
  first = harvest.offers.map(it => (it.to.village_id, 0))
  later = moves.flat_map(((round, move)) => move.offers().map(it => (it.to.village_id, round)))
  Set.of(first + later).keys().sorted()
}

pub fn rounds(moves: [(Int, Move)]) -> List<Int> {
  [0] + moves.filter(((_, move)) => move.kind is :passed_on(_)).map(((round, _)) => round)
}

pub fn portions_for(
  harvest: Harvest,
  moves: [(Int, Move)],
  village_id: Int,
  round: Int,
) -> List<Portion> {
  if round == 0 { return harvest.portions_for(village_id) }
  (_, move) = moves.first_where(it => it.0 == round) else return []
  move.offers().filter(it => it.to.village_id == village_id).map(it => it.portion)
}

pub fn is_handed_back(moves: [(Int, Move)], village_id: Int, round: Int) -> Bool {
  moves.any(
    ((_, move)) => move.kind is :handed_back(by, of, _) and by == village_id and of == round
  )
}

// Gives the village of each delivery that was handed back.
pub fn left_out(moves: [(Int, Move)]) -> List<Int> {
  moves.flat_map(((_, move)) => if move.kind is :handed_back(by, _, _) { [by] } else { [] })
}

// ## Portions

// These are in the order that they were first decided.
pub fn waiting(harvest: Harvest, moves: [(Int, Move)]) -> List<Portion> {
  if moves.is_empty() { return [] }
  placed = held(moves, 0, harvest.offers)
    + moves.flat_map(((round, move)) => held(moves, round, move.offers()))
    + written_off(moves)
  harvest.offers.map(it => it.portion).filter(portion => not placed.has(portion))
}

// Gives the portions of one round that are still with the villages that they were offered to.
fn held(moves: [(Int, Move)], round: Int, offers: [Offer]) -> List<Portion> {
  offers.filter(it => not is_handed_back(moves, it.to.village_id, round)).map(it => it.portion)
}

pub fn written_off(moves: [(Int, Move)]) -> List<Portion> {
  moves.flat_map(((_, move)) => if move.kind is :written_off(portions, _) { portions } else { [] })
}
