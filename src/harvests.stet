// The harvests that have been offered, as every member sees them.
import fields
import time
import server/backend { User }
import ../share/measures { Kg }
import ./access
import ./account
import ./deliveries { Delivery }
import ./ledger
import ./offers { ShownOffer }
import ./state { Harvest, HarvestDetails, State }
import ./whereabouts

pub data ListedHarvest {
  key number: Int,
  animals: Text,
  date: time.Date,
  season: Text,
  kg: Kg,
  prized_cuts: Int,
  awaited: Int,     // how many of its deliveries haven't been confirmed or handed back
  has_moved: Bool,  // whether any of it has been handed back
}

pub ListedHarvest is fields.Fields

// Gives the newest first.
export query list(user: User, db: State) -> List<ListedHarvest> {
  access.harvests(db, user).reversed().map(((number, harvest)) => listed(db, number, harvest))
}

fn listed(db: State, number: Int, harvest: Harvest) -> ListedHarvest {
  ListedHarvest {
    number,
    animals: harvest.details.animals,
    date: harvest.details.date,
    season: db.season(harvest.season).name,
    kg: harvest.offers.sum(offer => offer.portion.weight),
    prized_cuts: harvest.offers.count(offer => offer.portion.is_prized),
    awaited: ledger.awaited(db, number, harvest).size,
    has_moved: not whereabouts.moves_of(db, number).is_empty(),
  }
}

pub data ShownHarvest {
  details: HarvestDetails,
  ranger: Text,
  offered_at: Moment,
  offers: List<ShownOffer>,
  deliveries: List<Delivery>,
}

export query one(user: User, db: State, number: Int) -> ShownHarvest {
  harvest = access.harvest(db, user, number)
  ShownHarvest {
    details: harvest.details,
    ranger: account.name_of(db, harvest.ranger_id),
    offered_at: harvest.offered_at,
    offers: harvest.offers.map(offer => offers.shown(db, harvest.season, offer)),
    deliveries: deliveries.of_harvest(db, user, number, harvest),
  }
}
