// What the saved harvests and confirmations come to. This reads the rows themselves, and calls
// nothing that the server runs, so that one slip can't change both.
import ./sharing { Ledger, Offer, Standing }
import ./state { Harvest, State, Village }

// Has the village of every prized cut that was ever offered, oldest first.
pub spec fn turns(db: State) -> [Int] {
  db.harvests.entries().flat_map(((_, harvest)) => turns_in(harvest.offers))
}

pub spec fn turns_in(offers: [Offer]) -> [Int] {
  offers.filter(it => it.portion.is_prized).map(it => it.to.village_id)
}

// Weights here are in tenths of a kilogram.
pub spec fn season_weight(db: State, season: Int, village_id: Int) -> Int {
  db.harvests.entries().sum(((number, harvest)) => {
    if harvest.season == season { delivery_weight(db, number, harvest, village_id) } else { 0 }
  })
}

// A delivery counts at what arrived, whether that's less or more, and until then at what was sent.
pub spec fn delivery_weight(db: State, number: Int, harvest: Harvest, village_id: Int) -> Int {
  match db.receipts.row((number, village_id)) {
    some(receipt) => receipt.arrived.sum(weight => weight.units)
    none => offered_weight(harvest.offers, village_id)
  }
}

pub spec fn offered_weight(offers: [Offer], village_id: Int) -> Int {
  offers.sum(it => if it.to.village_id == village_id { it.portion.weight.units } else { 0 })
}

pub spec fn shares(db: State, village_id: Int) -> Bool {
  db.villages.row(village_id)?.is_paused == false
}

// Whether the ledger has just the villages that share, with their true figures for this season.
pub spec fn is_true_ledger(db: State, season: Int, ledger: Ledger) -> Bool {
  ledger.turns == turns(db)
    and (every standing in ledger.standings { is_true_standing(db, season, standing) })
    and every id: Int {
      if shares(db, id) {
        any standing in ledger.standings { standing.village_id == id }
      }
    }
}

spec fn is_true_standing(db: State, season: Int, standing: Standing) -> Bool {
  shares(db, standing.village_id)
    and db.villages.row(standing.village_id)?.households == standing.households
    and standing.kg.units == season_weight(db, season, standing.village_id)
}
