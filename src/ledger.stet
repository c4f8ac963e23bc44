// Works out how the villages stand from the saved harvests and receipts. No total is saved, so none
// can drift from the rows that it adds up.
import ../share/measures { Kg }
import ./sharing { Ledger, Standing }
import ./state { Harvest, State, Village }

// What the next harvest will be shared by.
pub fn current(db: State) -> Ledger {
  villages = without_paused(db.villages.all().to_list())
  Ledger {
    standings: standings(db, villages, harvests_in(db, db.current_season())),
    turns: turns(db),
  }
}

pub fn without_paused(villages: [(Int, Village)]) -> List<(Int, Village)> {
  villages.filter(((_, village)) => not village.is_paused)
}

pub fn standings(
  db: State,
  villages: [(Int, Village)],
  harvests: [(Int, Harvest)],
) -> List<Standing> {
  villages.map(((id, village)) => Standing {
    village_id: id,
    households: village.households,
    kg: harvests.sum(((number, harvest)) => counted_kg(db, number, harvest, id)),
  })
}

// Gives the oldest first.
pub fn harvests_in(db: State, season: Int) -> List<(Int, Harvest)> {
  db.harvests.all_with_key(it => it.season, season).to_list()
}

// A delivery counts at the weight that was sent until it's confirmed, and then at what arrived.
pub fn counted_kg(db: State, number: Int, harvest: Harvest, village_id: Int) -> Kg {
  if db.receipts.get((number, village_id)) is some(receipt) { return receipt.kg() }
  harvest.portions_for(village_id).sum(portion => portion.weight)
}

// The rotation runs on through every season.
fn turns(db: State) -> List<Int> {
  db.harvests.all().values().flat_map(harvest => {
    harvest.offers.filter(offer => offer.portion.is_prized).map(offer => offer.to.village_id)
  })
}

// The villages in a harvest whose deliveries haven't been confirmed.
pub fn awaited(db: State, number: Int, harvest: Harvest) -> List<Int> {
  harvest.village_ids().filter(id => not db.receipts.has((number, id)))
}
