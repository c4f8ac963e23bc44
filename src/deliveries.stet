// A delivery is one village's part of a harvest, or of what was passed on from one. Its
// representative confirms what arrived, or hands it back.
import calls { Edit }
import time
import server/backend { Tx, User }
import ../share/measures { ArrivedWeight, Kg }
import ./access
import ./account
import ./history
import ./ledger
import ./record
import ./sharing { Portion }
import ./state { DeliveryKey, Harvest, Move, Note, PrizedCut, Reason, Receipt, State, Village }
import ./whereabouts

// What a representative says arrived. It has a line for each portion, in the delivery's order.
pub data Report { lines: List<Line>, note: Note = "" }
pub data Line { key number: Int, arrived: ArrivedWeight }

// ## Confirming

export mutation confirm(
  user: User,
  edit db: State,
  edit tx: Tx,
  harvest_number: Int,
  village_id: Int,
  report: Report,
  round: Int = 0,
) {
  claim if succeeds { history.moves_only_its_own_turns(old db, db, village_id) }

  key = DeliveryKey { harvest_number, village_id, move_number: round }
  portions = access.delivery_to_confirm(db, user, key)
  check_awaited(db, key)
  db.receipts.insert(key.receipt_key(), receipt_for(tx, portions, report))
  record_loss(edit db, tx, key, access.harvest(db, user, harvest_number), report.note)
}

// Nobody checks a 0 kg, and for a prized cut it wins another turn, so members have to see it.
fn record_loss(edit db: State, tx: Tx, key: DeliveryKey, harvest: Harvest, note: Str) {
  moves = whereabouts.moves_of(db, key.harvest_number)
  cuts = ledger.cuts_of(key.harvest_number, harvest, moves).filter(cut => cut.delivery == key)
  lost = ledger.only_lost(db, cuts)
  if lost.is_empty() { return }
  delivery = name_of(db, key)
  record.write(edit db, tx, "Confirmed {delivery} with {describe_loss(lost, note)}")
}

fn describe_loss(lost: [PrizedCut], note: Str) -> Text {
  cuts = lost.map(it => "portion {it.portion.number}, {it.portion.cut}, of {it.portion.weight} kg")
  "{lost.size.with_noun("prized cut", "prized cuts")} lost: {cuts.join("; ")} (“{note}”)."
}

fn check_awaited(db: State, key: DeliveryKey) {
  match whereabouts.stage(db, whereabouts.moves_of(db, key.harvest_number), key) {
    :awaited => {}
    :confirmed => fail calls.invalid("This delivery has already been confirmed.")
    :handed_back => fail calls.invalid("This delivery has been handed back.")
  }
}

export mutation correct(
  user: User,
  edit db: State,
  edit tx: Tx,
  harvest_number: Int,
  village_id: Int,
  change: Edit<Report>,
  round: Int = 0,
) -> Report {
  claim if succeeds { history.moves_only_its_own_turns(old db, db, village_id) }

  key = DeliveryKey { harvest_number, village_id, move_number: round }
  portions = access.delivery_to_confirm(db, user, key)
  saved = db.receipts.get(key.receipt_key())
    else fail calls.invalid("This delivery hasn't been confirmed yet.")
  if db.harvests.get(harvest_number)?.season != db.current_season() {
    fail calls.invalid("That season has ended, so this can no longer be corrected.")
  }

  report = change.over(report_of(portions, saved))
  if report == report_of(portions, saved) { return report }
  receipt = receipt_for(tx, portions, report)
  db.receipts.put(key.receipt_key(), receipt)
  delivery = name_of(db, key)
  record.write(edit db, tx, "Corrected {delivery}, {describe_change(db, portions, saved, receipt)}")
  report
}

fn name_of(db: State, key: DeliveryKey) -> Text {
  noun = if key.was_passed_on() { "passed-on delivery" } else { "delivery" }
  "{db.village(key.village_id).name}'s {noun} from harvest {key.harvest_number}"
}

fn receipt_for(tx: Tx, portions: [Portion], report: Report) -> Receipt {
  if report.lines.map(it => it.number) != portions.map(it => it.number) {
    fail calls.invalid("Give a weight for each portion in this delivery.")
  }

  arrived = report.lines.map(line => line.arrived)
  if report.note.is_blank() and not is_as_sent(portions, arrived) {
    fail calls.invalid("Say what happened, since this isn't what was sent.", field: "note")
  }

  Receipt { arrived, note: report.note, representative_id: tx.user_id, at: tx.now }
}

fn is_as_sent(portions: [Portion], arrived: [ArrivedWeight]) -> Bool {
  arrived.map(weight => weight.units) == portions.map(portion => portion.weight.units)
}

fn report_of(portions: [Portion], receipt: Receipt) -> Report {
  lines = List.filled_by(portions.size, i => Line {
    number: portions[i].number,
    arrived: receipt.arrived[i],
  })

  Report { lines, note: receipt.note }
}

// The earlier receipt is replaced, so this is all that's left of it.
fn describe_change(db: State, portions: [Portion], was: Receipt, now: Receipt) -> Text {
  var text: Text = "from {summary(was)} to {summary(now)}."
  for i, portion in portions {
    if was.arrived[i] != now.arrived[i] {
      text += " Portion {portion.number} went from {was.arrived[i]} to {now.arrived[i]} kg."
    }
  }

  if was.representative_id != now.representative_id {
    text += " {account.name_of(db, was.representative_id)} gave the earlier report."
  }

  text
}

fn summary(receipt: Receipt) -> Text {
  if receipt.note.is_blank() { return "{receipt.kg()} kg" }
  "{receipt.kg()} kg (“{receipt.note}”)"
}

// ## Handing back

export mutation hand_back(
  user: User,
  edit db: State,
  edit tx: Tx,
  harvest_number: Int,
  village_id: Int,
  reason: Reason,
  round: Int = 0,
) {
  claim if succeeds and (old db).is_valid() { history.is_fair_change(old db, db) }

  key = DeliveryKey { harvest_number, village_id, move_number: round }
  portions = access.delivery_to_hand_back(db, user, key)
  check_awaited(db, key)
  harvest = access.harvest(db, user, harvest_number)
  if harvest.season != db.current_season() {
    fail calls.invalid("That season has ended, so this can no longer be handed back.")
  }

  whereabouts.add_move(
    edit db,
    tx,
    harvest_number,
    harvest,
    :handed_back(village_id, key.move_number, reason),
  )
  delivery = name_of(db, key)
  record.write(edit db, tx, "Handed back {delivery}: {record.describe(portions)} (“{reason}”).")
}

// ## Showing

// `different` is for weights that differ from what was sent, but come to at least as much.
pub type Status = awaited | arrived | different | short | missing | handed_back

pub data Confirmation { report: Report, kg: Kg, representative: Text, at: Moment }

pub data HandingBack { reason: Text, author: Text, at: Moment }

// Whom a ranger should call about a delivery.
pub data Contact { name: Text, phone: Text }

pub data Delivery {
  harvest_number: Int,
  animals: Text,
  date: time.Date,
  village_id: Int,
  village: Text,
  round: Int,  // This is its key's `move_number`.
  portions: List<Portion>,
  lost_cuts: List<Int>,  // These are the numbers of the portions whose turns were given back.
  kg: Kg,
  status: Status,
  confirmation: Confirmation?,
  handing_back: HandingBack?,
  contact: Contact?,
  may_confirm: Bool,
  may_correct: Bool,
  may_hand_back: Bool,
}

pub fn of_harvest(db: State, user: User, number: Int, harvest: Harvest) -> List<Delivery> {
  moves = whereabouts.moves_of(db, number)
  all_shown(db, user, harvest, moves, whereabouts.deliveries(number, harvest, moves))
}

// The keys are all from this harvest.
fn all_shown(
  db: State,
  user: User,
  harvest: Harvest,
  moves: [(Int, Move)],
  keys: [DeliveryKey],
) -> List<Delivery> {
  first = keys.first() else return []
  lost = ledger.only_lost(db, ledger.cuts_of(first.harvest_number, harvest, moves))
  keys.map(key => shown(db, user, harvest, moves, lost, key))
}

fn shown(
  db: State,
  user: User,
  harvest: Harvest,
  moves: [(Int, Move)],
  lost: [PrizedCut],
  key: DeliveryKey,
) -> Delivery {
  DeliveryKey { harvest_number, village_id, move_number } = key
  portions = whereabouts.portions_in(harvest, moves, key)
  (village, receipt) = (db.village(village_id), db.receipts.get(key.receipt_key()))
  (is_theirs, is_open) = (access.represents(user, village), harvest.season == db.current_season())
  status: Status = match whereabouts.stage(db, moves, key) {
    :awaited => :awaited
    :confirmed => status_of(portions, receipt else panic("it's confirmed"))
    :handed_back => :handed_back
  }

  Delivery {
    harvest_number,
    animals: harvest.details.animals,
    date: harvest.details.date,
    village_id,
    village: db.village_name(harvest.season, village_id),
    round: move_number,
    portions,
    lost_cuts: lost.filter(cut => cut.delivery == key).map(cut => cut.portion.number),
    kg: portions.sum(portion => portion.weight),
    status,
    confirmation: receipt.map(it => confirmation(db, portions, it)),
    handing_back: handing_back_of(db, moves, key),
    contact: if status is :awaited and not is_theirs { contact(db, user, village) } else { none },
    may_confirm: is_theirs and status is :awaited,
    may_correct: is_theirs and receipt is not none and is_open,
    may_hand_back: access.may_hand_back(user, village) and status is :awaited and is_open,
  }
}

fn confirmation(db: State, portions: [Portion], receipt: Receipt) -> Confirmation {
  Confirmation {
    report: report_of(portions, receipt),
    kg: receipt.kg(),
    representative: account.name_of(db, receipt.representative_id),
    at: receipt.at,
  }
}

fn handing_back_of(db: State, moves: [(Int, Move)], key: DeliveryKey) -> HandingBack? {
  for (_, move) in moves {
    if whereabouts.hands_back(move, key) and move.kind is :handed_back(_, _, reason) {
      return HandingBack { reason, author: account.name_of(db, move.author_id), at: move.at }
    }
  }

  none
}

fn contact(db: State, user: User, village: Village) -> Contact? {
  person_id = try village.representative_id
  Contact { name: account.name_of(db, person_id), phone: try access.phone(db, user, person_id) }
}

fn status_of(portions: [Portion], receipt: Receipt) -> Status {
  if is_as_sent(portions, receipt.arrived) { return :arrived }
  if receipt.kg() == 0 { return :missing }
  if receipt.kg() < portions.sum(portion => portion.weight) { :short } else { :different }
}

// Gives this season's deliveries and any older ones that are still awaited, newest first.
export query to_village(user: User, db: State, village_id: Int) -> List<Delivery> {
  _ = access.village(db, user, village_id)
  access.harvests(db, user).reversed().flat_map(((number, harvest)) => {
    moves = whereabouts.moves_of(db, number)
    is_open = harvest.season == db.current_season()
    keys = whereabouts.deliveries_to(village_id, number, harvest, moves)
      .reversed()
      .filter(key => is_open or whereabouts.stage(db, moves, key) is :awaited)
    all_shown(db, user, harvest, moves, keys)
  })
}
