// The harvests that have been offered, as every member sees them.
import fields
import time
import server/backend { User }
import ../share/measures { Kg }
import ../share/titles
import ./access
import ./account
import ./proposals { ShownOffer }
import ./sharing { Portion }
import ./shown_deliveries { Delivery }
import ./state { DeliveryKey, Harvest, HarvestDetails, Move, State }
import ./whereabouts

pub data ListedHarvest {
  key number: Int,
  title: Text,  // what its row reads, which is a field so that the list's search can find it
  animals: Text,
  date: time.Date,
  season: Text,
  kg: Kg,
  prized_cuts: Int,
  awaited: Int,     // how many of its deliveries haven't been confirmed or handed back
  has_moved: Bool,  // whether any of it has been handed back
}

pub ListedHarvest is fields.Fields

// Gives the newest first.
export query list(user: User, db: State) -> List<ListedHarvest> {
  access.harvests(db, user).reversed().map(((number, harvest)) => listed(db, number, harvest))
}

fn listed(db: State, number: Int, harvest: Harvest) -> ListedHarvest {
  moves = whereabouts.moves_of(db, number)
  ListedHarvest {
    number,
    title: titles.harvest(number, harvest.details.animals),
    animals: harvest.details.animals,
    date: harvest.details.date,
    season: db.season(harvest.season).name,
    kg: harvest.offers.sum(offer => offer.portion.weight),
    prized_cuts: harvest.offers.count(offer => offer.portion.is_prized),
    awaited: whereabouts.awaited(db, number, harvest, moves).size,
    has_moved: not moves.is_empty(),
  }
}

pub data ShownHarvest {
  details: HarvestDetails,
  ranger: Text,
  offered_at: Moment,
  offers: List<ShownOffer>,
  deliveries: List<Delivery>,
  waiting: List<Portion>,
  written_off: List<Portion>,
  moves: List<ShownMove>,  // The oldest is first.
}

pub data ShownMove { key number: Int, author: Text, at: Moment, kind: ShownKind }

// `left_out` has the villages that had handed back by then, in the order that they were added.
pub type ShownKind =
  | handed_back(village: Text, portions: List<Portion>, reason: Text)
  | passed_on(offers: List<ShownOffer>, left_out: List<Text>)
  | written_off(portions: List<Portion>, reason: Text)

export query one(user: User, db: State, number: Int) -> ShownHarvest {
  harvest = access.harvest(db, user, number)
  moves = whereabouts.moves_of(db, number)
  ShownHarvest {
    details: harvest.details,
    ranger: account.name_of(db, harvest.ranger_id),
    offered_at: harvest.offered_at,
    offers: harvest.offers.map(offer => proposals.shown(db, harvest.season, offer)),
    deliveries: shown_deliveries.of_harvest(db, user, number, harvest),
    waiting: whereabouts.waiting(number, harvest, moves),
    written_off: whereabouts.written_off(moves),
    moves: List.filled_by(moves.size, i => shown_move(db, harvest, moves[..i], moves[i])),
  }
}

fn shown_move(db: State, harvest: Harvest, earlier: [(Int, Move)], row: (Int, Move)) -> ShownMove {
  (number, move) = row
  kind: ShownKind = match move.kind {
    :handed_back(village_id, move_number, reason) => {
      key = DeliveryKey { harvest_number: move.harvest_number, village_id, move_number }
      portions = whereabouts.portions_in(harvest, earlier, key)
      :handed_back(db.village_name(harvest.season, village_id), portions, reason)
    }
    :passed_on(passed) => {
      left_out = whereabouts.left_out(earlier)
      :passed_on(
        passed.map(it => proposals.shown(db, harvest.season, it, left_out: left_out)),
        Set.of(left_out).keys().sorted().map(id => Text(db.village_name(harvest.season, id))),
      )
    }
    :written_off(portions, reason) => :written_off(portions, reason)
  }

  ShownMove { number, author: account.name_of(db, move.author_id), at: move.at, kind }
}
