// A delivery as one person sees it, with what they may do about it.
import time
import server/backend { User }
import ../share/measures { Kg }
import ./access
import ./account
import ./arrivals { Report, is_as_sent, report_of }
import ./ledger
import ./sharing { Portion }
import ./state { DeliveryKey, Harvest, Move, PrizedCut, Receipt, State, Village }
import ./whereabouts

// `different` is for weights that differ from what was sent, but come to at least as much.
pub type Status = awaited | arrived | different | short | missing | handed_back

pub data Confirmation { report: Report, kg: Kg, representative: Text, at: Moment }

pub data HandingBack { reason: Text, author: Text, at: Moment }

// Whom a ranger should call about a delivery.
pub data Contact { name: Text, phone: Text }

pub data Delivery {
  harvest_number: Int,
  animals: Text,
  date: time.Date,
  village_id: Int,
  village: Text,
  round: Int,  // This is its key's `move_number`.
  portions: List<Portion>,
  lost_cuts: List<Int>,  // These are the numbers of the portions whose turns were given back.
  kg: Kg,
  status: Status,
  confirmation: Confirmation?,
  handing_back: HandingBack?,
  contact: Contact?,
  may_confirm: Bool,
  may_correct: Bool,
  may_hand_back: Bool,
}

pub fn of_harvest(db: State, user: User, number: Int, harvest: Harvest) -> List<Delivery> {
  moves = whereabouts.moves_of(db, number)
  all_shown(db, user, harvest, moves, whereabouts.deliveries(number, harvest, moves))
}

// Gives this season's deliveries and any older ones that are still awaited, newest first.
pub fn of_village(db: State, user: User, village_id: Int) -> List<Delivery> {
  var found = List<Delivery>()
  for _, (number, harvest) in reverse access.harvests(db, user) {
    moves = whereabouts.moves_of(db, number)
    is_open = harvest.season == db.current_season()
    keys = whereabouts.deliveries_to(village_id, number, harvest, moves)
      .reversed()
      .filter(key => is_open or whereabouts.stage(db, moves, key) is :awaited)
    found += all_shown(db, user, harvest, moves, keys)
  }

  found
}

// The keys are all from this harvest.
fn all_shown(
  db: State,
  user: User,
  harvest: Harvest,
  moves: [(Int, Move)],
  keys: [DeliveryKey],
) -> List<Delivery> {
  first = keys.first() else return []
  cuts = ledger.cuts_of(first.harvest_number, harvest, moves)
  keys.map(key => shown(db, user, harvest, moves, cuts, key))
}

fn shown(
  db: State,
  user: User,
  harvest: Harvest,
  moves: [(Int, Move)],
  cuts: [PrizedCut],
  key: DeliveryKey,
) -> Delivery {
  DeliveryKey { harvest_number, village_id, move_number } = key
  portions = whereabouts.portions_in(harvest, moves, key)
  (village, receipt) = (db.village(village_id), db.receipts.get(key.receipt_key()))
  (is_theirs, is_open) = (access.represents(user, village), harvest.season == db.current_season())
  status: Status = match whereabouts.stage(db, moves, key) {
    :awaited => :awaited
    :confirmed => status_of(portions, receipt else panic("it's confirmed"))
    :handed_back => :handed_back
  }

  Delivery {
    harvest_number,
    animals: harvest.details.animals,
    date: harvest.details.date,
    village_id,
    village: db.village_name(harvest.season, village_id),
    round: move_number,
    portions,
    lost_cuts: ledger.lost_in(db, cuts, key).map(cut => cut.portion.number),
    kg: portions.sum(portion => portion.weight),
    status,
    confirmation: receipt.map(it => confirmation(db, portions, it)),
    handing_back: handing_back_of(db, moves, key),
    contact: if status is :awaited and not is_theirs { contact(db, user, village) } else { none },
    may_confirm: is_theirs and status is :awaited,
    may_correct: is_theirs and receipt is not none and is_open,
    may_hand_back: access.may_hand_back(user, village) and status is :awaited and is_open,
  }
}

fn confirmation(db: State, portions: [Portion], receipt: Receipt) -> Confirmation {
  Confirmation {
    report: report_of(portions, receipt),
    kg: receipt.kg(),
    representative: account.name_of(db, receipt.representative_id),
    at: receipt.at,
  }
}

fn handing_back_of(db: State, moves: [(Int, Move)], key: DeliveryKey) -> HandingBack? {
  for (_, move) in moves {
    if whereabouts.hands_back(move, key) and move.kind is :handed_back(_, _, reason) {
      return HandingBack { reason, author: account.name_of(db, move.author_id), at: move.at }
    }
  }

  none
}

fn contact(db: State, user: User, village: Village) -> Contact? {
  person_id = try village.representative_id
  Contact { name: account.name_of(db, person_id), phone: try access.phone(db, user, person_id) }
}

fn status_of(portions: [Portion], receipt: Receipt) -> Status {
  if is_as_sent(portions, receipt.arrived) { return :arrived }
  if receipt.kg() == 0 { return :missing }
  if receipt.kg() < portions.sum(portion => portion.weight) { :short } else { :different }
}
