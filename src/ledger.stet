// Works out how the villages stand from the saved harvests and receipts. No total is saved, so none
// can drift from the rows that it adds up.
import ../share/measures { Kg }
import ./custody
import ./history
import ./sharing { Ledger, Offer, Standing }
import ./state { DeliveryKey, Harvest, Move, PrizedCut, State, Village, first_offers }
import ./whereabouts

// What the next harvest will be shared by.
pub fn current(db: State) -> Ledger {
  claim history.is_true_ledger(db, db.seasons.size(), result) and result.left_out.is_empty()

  // So `sharing.propose` can be given any draft.
  claim if db.is_valid() and db.drafts.size() > 0 { result.has_a_taker() }

  villages = without_paused(db.villages.all().to_list())
  cuts = prized_cuts(db)
  kept = without_lost(db, cuts)
  Ledger {
    standings: standings(db, villages, harvests_in(db, db.current_season())),
    offered: cuts.map(cut => cut.delivery.village_id),
    turns: kept.map(cut => cut.delivery.village_id),
    counts: turn_counts(db, kept),
  }
}

// What a harvest's waiting portions will be shared by.
pub fn for_passing_on(db: State, number: Int) -> Ledger {
  claim history.is_true_ledger(db, db.seasons.size(), result)
  claim result.left_out == custody.left_out(history.moves_of(db, number))

  Ledger { ..current(db), left_out: whereabouts.left_out(whereabouts.moves_of(db, number)) }
}

fn without_paused(villages: [(Int, Village)]) -> List<(Int, Village)> {
  villages.filter(((_, village)) => not village.is_paused)
}

pub fn standings(
  db: State,
  villages: [(Int, Village)],
  harvests: [(Int, Harvest)],
) -> List<Standing> {
  claim result.size == villages.size
  claim every i, standing in result {
    (id, village) = villages[i]
    standing.village_id == id
      and standing.households == village.households
      and standing.kg.units
        == harvests.sum(((number, harvest)) => history.harvest_weight(db, number, harvest, id))
  }

  villages.map(((id, village)) => Standing {
    village_id: id,
    households: village.households,
    kg: harvests.sum(((number, harvest)) => counted_kg(db, number, harvest, id)),
  })
}

// Gives the oldest first.
pub fn harvests_in(db: State, season: Int) -> List<(Int, Harvest)> {
  claim identical(result, db.harvests.entries().filter(((_, harvest)) => harvest.season == season))

  found = db.harvests.all_with_key(it => it.season, season).to_list()

  // The index gives the same rows as a filter would, and both are in order.
  spec wanted = db.harvests.entries().filter(((_, harvest)) => harvest.season == season)
  prove every row in found {
    identical(db.harvests.row(row.0), some(row.1)) and row.1.season == season
  }

  prove every number: Int {
    if db.harvests.row(number)?.season == season {
      any row in found { row.0 == number }
    }
  }

  prove every i in 1..found.size { found[i - 1].0 < found[i].0 }
  prove every i in 1..wanted.size { wanted[i - 1].0 < wanted[i].0 }
  proof same_members_sorted(found, wanted, (a, b) => a.0 < b.0)
  found
}

// What a village's deliveries from one harvest come to.
pub fn counted_kg(db: State, number: Int, harvest: Harvest, village_id: Int) -> Kg {
  claim result.units == history.harvest_weight(db, number, harvest, village_id)

  moves = whereabouts.moves_of(db, number)
  first = DeliveryKey { harvest_number: number, village_id, move_number: first_offers }
  delivery_kg(db, moves, first, harvest.offers) + moves.sum(((move_number, move)) => {
    passed_kg(db, moves, DeliveryKey { ..first, move_number }, move)
  })
}

fn passed_kg(db: State, moves: [(Int, Move)], key: DeliveryKey, move: Move) -> Kg {
  claim result.units == history.passed_weight(db, moves, key, move)

  if move.kind is :passed_on(offers) { delivery_kg(db, moves, key, offers) } else { 0 }
}

// A delivery counts at the weight that was sent until it's confirmed, and then at what arrived.
// One that's handed back counts as nothing.
fn delivery_kg(db: State, moves: [(Int, Move)], key: DeliveryKey, offers: [Offer]) -> Kg {
  claim result.units == history.delivery_weight(db, moves, key, offers)

  if db.receipts.get(key.receipt_key()) is some(receipt) { return receipt.kg() }
  if whereabouts.is_handed_back(moves, key) { return 0 }
  offers.filter(it => it.to.village_id == key.village_id).sum(it => it.portion.weight)
}

// ## Prized cuts

// Gives the oldest first. The rotation runs on through every season.
pub fn prized_cuts(db: State) -> List<PrizedCut> {
  claim result == history.cuts(db)

  (harvests, moves) = (db.harvests.all().to_list(), db.moves.all().to_list())
  var so_far = List<PrizedCut>()
  for done, (number, harvest) in harvests {
    invariant so_far == history.cuts_among(harvests[..done], moves)

    so_far += first_cuts(number, harvest)
    so_far += cuts_passed_after(moves, number)
  }

  so_far
}

fn cuts_passed_after(moves: [(Int, Move)], number: Int) -> List<PrizedCut> {
  claim result == history.cuts_passed_after(moves, number)

  var so_far = List<PrizedCut>()
  for (move_number, move) in moves {
    if move.newest_harvest == number { so_far += passed_cuts(move_number, move) }
  }

  so_far
}

// These are just one harvest's, whether they were first offered or passed on.
pub fn cuts_of(number: Int, harvest: Harvest, moves: [(Int, Move)]) -> List<PrizedCut> {
  claim result == history.cuts_of(number, harvest, moves)

  first_cuts(number, harvest)
    + moves.flat_map(((move_number, move)) => passed_cuts(move_number, move))
}

fn first_cuts(number: Int, harvest: Harvest) -> List<PrizedCut> {
  cuts_in(number, first_offers, harvest.offers, harvest.counts_turns)
}

// Passing on is counted, however old the harvest is.
fn passed_cuts(move_number: Int, move: Move) -> List<PrizedCut> {
  cuts_in(move.harvest_number, move_number, move.offers(), true)
}

fn cuts_in(number: Int, move_number: Int, offers: [Offer], is_counted: Bool) -> List<PrizedCut> {
  claim result == history.cuts_in(number, move_number, offers, is_counted)

  var so_far = List<PrizedCut>()
  for done, offer in offers {
    if not offer.portion.is_prized { continue }
    delivery = whereabouts.delivery_with(number, move_number, offer)
    line = offers[..done].count(it => it.to.village_id == delivery.village_id)
    so_far.push(PrizedCut { portion: offer.portion, delivery, line, is_counted })
  }

  so_far
}

fn without_lost(db: State, cuts: [PrizedCut]) -> List<PrizedCut> {
  claim result == history.without_lost(db, cuts)

  cuts.filter(cut => not is_lost(db, cut))
}

pub fn only_lost(db: State, cuts: [PrizedCut]) -> List<PrizedCut> {
  claim result == cuts.filter(cut => history.is_lost(db, cut))

  cuts.filter(cut => is_lost(db, cut))
}

// Gives those of these cuts that were lost from one delivery.
pub fn lost_in(db: State, cuts: [PrizedCut], key: DeliveryKey) -> List<PrizedCut> {
  claim result == cuts.filter(cut => cut.delivery == key and history.is_lost(db, cut))

  cuts.filter(cut => cut.delivery == key and is_lost(db, cut))
}

// This goes by the confirmation as it is now, so a correction has nothing to undo.
pub fn is_lost(db: State, cut: PrizedCut) -> Bool {
  claim result == history.is_lost(db, cut)

  cut.is_counted
    and db.receipts.read(cut.delivery.receipt_key(), it => it.arrived[cut.line] == 0) == true
}

fn turn_counts(db: State, kept: [PrizedCut]) -> Map<Int, Int> {
  proved require kept == history.without_lost(db, history.cuts(db))
  claim history.are_true_counts(db, result)

  villages = db.villages.all().to_list()
  counted = kept.filter(cut => cut.is_counted).map(cut => cut.delivery.village_id)
  var counts = Map<Int, Int>()
  for done, (id, village) in villages {
    invariant every it, count in counts {
      db.villages.row(it) is not none and count == history.turn_count(db, it)
    }

    invariant every (it, _) in villages[..done] { counts.has(it) }

    counts[id] = village.starting_turns + counted.count(it => it == id)
  }

  counts
}

// The count of turns that a village starts from, if it's added now.
pub fn starting_turns(db: State) -> Int {
  claim history.is_fair_start(db, result)

  sharing.turns_due(turn_counts(db, without_lost(db, prized_cuts(db))))
}

// ## What's waiting

// Gives the numbers of the open season's harvests that have portions waiting.
pub fn with_waiting(db: State) -> List<Int> {
  claim result.is_empty() == every (number, harvest) in db.harvests.entries() {
    harvest.season != db.seasons.size()
      or custody.waiting(harvest, history.moves_of(db, number)).is_empty()
  }

  harvests_in(db, db.current_season())
    .filter(((number, harvest)) => {
      not whereabouts.waiting(number, harvest, whereabouts.moves_of(db, number)).is_empty()
    })
    .map(((number, _)) => number)
}
