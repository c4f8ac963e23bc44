// A delivery is one village's part of a harvest, or of what was passed on from one. Its
// representative confirms what arrived, or hands it back. shown_deliveries.stet has how one is
// shown.
import calls { Edit }
import server/backend { Tx, User }
import ./access
import ./account
import ./arrivals { Report, receipt_for, report_of }
import ./history
import ./ledger
import ./record
import ./sharing { Portion }
import ./shown_deliveries { Delivery }
import ./state { DeliveryKey, Harvest, Note, PrizedCut, Reason, Receipt, State }
import ./whereabouts

// ## Confirming

export mutation confirm(
  user: User,
  edit db: State,
  edit tx: Tx,
  harvest_number: Int,
  village_id: Int,
  report: Report,
  round: Int = 0,
) {
  claim if succeeds { history.moves_only_its_own_turns(old db, db, village_id) }

  key = DeliveryKey { harvest_number, village_id, move_number: round }
  portions = access.delivery_to_confirm(db, user, key)
  check_awaited(db, key)
  db.receipts.insert(key.receipt_key(), receipt_for(tx, portions, report))
  record_loss(edit db, tx, key, access.harvest(db, user, harvest_number), report.note)
}

// Nobody checks a 0 kg, and for a prized cut it wins another turn, so members have to see it.
fn record_loss(edit db: State, tx: Tx, key: DeliveryKey, harvest: Harvest, note: Str) {
  proved require identical(db.harvests.row(key.harvest_number), some(harvest))

  proof history.cuts_of_misses_none(db, key.harvest_number, harvest)
  moves = whereabouts.moves_of(db, key.harvest_number)
  lost = ledger.lost_in(db, ledger.cuts_of(key.harvest_number, harvest, moves), key)
  if lost.is_empty() { return }
  delivery = name_of(db, key)
  record.write(edit db, tx, "Confirmed {delivery} with {describe_loss(lost, note)}")
}

fn describe_loss(lost: [PrizedCut], note: Str) -> Text {
  cuts = lost.map(it => "portion {it.portion.number}, {it.portion.cut}, of {it.portion.weight} kg")
  "{lost.size.with_noun("prized cut", "prized cuts")} lost: {cuts.join("; ")} (“{note}”)."
}

fn check_awaited(db: State, key: DeliveryKey) {
  match whereabouts.stage(db, whereabouts.moves_of(db, key.harvest_number), key) {
    :awaited => {}
    :confirmed => fail calls.invalid("This delivery has already been confirmed.")
    :handed_back => fail calls.invalid("This delivery has been handed back.")
  }
}

export mutation correct(
  user: User,
  edit db: State,
  edit tx: Tx,
  harvest_number: Int,
  village_id: Int,
  change: Edit<Report>,
  round: Int = 0,
) -> Report {
  claim if succeeds { history.moves_only_its_own_turns(old db, db, village_id) }

  key = DeliveryKey { harvest_number, village_id, move_number: round }
  portions = access.delivery_to_confirm(db, user, key)
  saved = db.receipts.get(key.receipt_key())
    else fail calls.invalid("This delivery hasn't been confirmed yet.")
  if db.harvests.get(harvest_number)?.season != db.current_season() {
    fail calls.invalid("That season has ended, so this can no longer be corrected.")
  }

  report = change.over(report_of(portions, saved))
  if report == report_of(portions, saved) { return report }
  receipt = receipt_for(tx, portions, report)
  db.receipts.put(key.receipt_key(), receipt)
  delivery = name_of(db, key)
  record.write(edit db, tx, "Corrected {delivery}, {describe_change(db, portions, saved, receipt)}")
  report
}

fn name_of(db: State, key: DeliveryKey) -> Text {
  noun = if key.was_passed_on() { "passed-on delivery" } else { "delivery" }
  "{db.village(key.village_id).name}'s {noun} from harvest {key.harvest_number}"
}

// The earlier receipt is replaced, so this is all that's left of it.
fn describe_change(db: State, portions: [Portion], was: Receipt, now: Receipt) -> Text {
  var text: Text = "from {summary(was)} to {summary(now)}."
  for i, portion in portions {
    if was.arrived[i] != now.arrived[i] {
      text += " Portion {portion.number} went from {was.arrived[i]} to {now.arrived[i]} kg."
    }
  }

  if was.representative_id != now.representative_id {
    text += " {account.name_of(db, was.representative_id)} gave the earlier report."
  }

  text
}

fn summary(receipt: Receipt) -> Text {
  if receipt.note.is_blank() { return "{receipt.kg()} kg" }
  "{receipt.kg()} kg (“{receipt.note}”)"
}

// ## Handing back

export mutation hand_back(
  user: User,
  edit db: State,
  edit tx: Tx,
  harvest_number: Int,
  village_id: Int,
  reason: Reason,
  round: Int = 0,
) {
  claim if succeeds and (old db).is_valid() { history.is_fair_change(old db, db) }

  key = DeliveryKey { harvest_number, village_id, move_number: round }
  portions = access.delivery_to_hand_back(db, user, key)
  check_awaited(db, key)
  harvest = access.harvest(db, user, harvest_number)
  if harvest.season != db.current_season() {
    fail calls.invalid("That season has ended, so this can no longer be handed back.")
  }

  whereabouts.add_move(
    edit db,
    tx,
    harvest_number,
    harvest,
    :handed_back(village_id, key.move_number, reason),
  )
  delivery = name_of(db, key)
  record.write(edit db, tx, "Handed back {delivery}: {record.describe(portions)} (“{reason}”).")
}

// ## Listing

export query to_village(user: User, db: State, village_id: Int) -> List<Delivery> {
  _ = access.village(db, user, village_id)
  shown_deliveries.of_village(db, user, village_id)
}
