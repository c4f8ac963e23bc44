// The villages that share the meat, which the committee keeps.
import calls { Edit }
import fields
import server/backend { Staff, Tx, User }
import ../share/measures { Households }
import ./access
import ./account
import ./ledger
import ./naming
import ./record
import ./state { Name, State, Village }

// What the committee decides about a village.
pub data Details {
  name: Name,
  households: Households,
  representative_id: Text? = none,
  is_paused: Bool = false,
}

pub data ListedVillage { key id: Int, details: Details, representative: Text? }

pub ListedVillage is fields.Fields
pub Details is fields.Fields

export query list(user: User, db: State) -> List<ListedVillage> {
  access.villages(db, user).map(((id, village)) => listed(db, id, village))
}

export query one(user: User, db: State, id: Int) -> ListedVillage {
  listed(db, id, access.village(db, user, id))
}

fn listed(db: State, id: Int, village: Village) -> ListedVillage {
  representative = village.representative_id.map(it => account.name_of(db, it))
  ListedVillage { id, details: details_of(village), representative }
}

export mutation add(_: Staff, edit db: State, edit tx: Tx, details: Details) -> Int {
  id = db.villages.size() + 1
  village = checked_village(db, tx, id, details, ledger.starting_turns(db))
  db.villages.insert(id, village)
  record.write(edit db, tx, describe_new(db, village))
  id
}

export mutation update(
  _: Staff,
  edit db: State,
  edit tx: Tx,
  id: Int,
  change: Edit<Details>,
) -> Details {
  saved = db.villages.get(id) else fail calls.not_found("There's no such village.")
  village = checked_village(db, tx, id, change.over(details_of(saved)), saved.starting_turns)
  replace_village(edit db, tx, id, saved, village)
  details_of(village)
}

// Ends the appointment of someone who can no longer sign in, so that the vacancy shows.
pub fn dismiss_representative(edit db: State, tx: Tx, person_id: Str) {
  (id, saved) = db.villages.find(it => it.representative, person_id) else return
  replace_village(edit db, tx, id, saved, Village { ..saved, representative_id: none })
}

fn replace_village(edit db: State, tx: Tx, id: Int, saved: Village, village: Village) {
  if village == saved { return }
  db.villages.put(id, village)
  record.write(edit db, tx, describe_change(db, saved, village))
}

fn details_of(village: Village) -> Details {
  Village { name, households, representative_id, is_paused, starting_turns: _ } = village
  Details { name, households, representative_id, is_paused }
}

// ## Checking what was typed

fn checked_village(db: State, tx: Tx, id: Int, details: Details, starting_turns: Int) -> Village {
  Details { name, households, representative_id, is_paused } = details
  check_name_is_free(db, id, name)
  if is_paused { check_another_shares(db, id) }
  if representative_id is some(person_id) { check_can_represent(db, tx, id, person_id) }
  Village { name, households, representative_id, is_paused, starting_turns }
}

// A village that was entered twice would get two shares.
fn check_name_is_free(db: State, id: Int, name: Str) {
  for (other_id, other) in db.villages.all().to_list() {
    if other_id != id and naming.look_alike(other.name, name) {
      fail calls.invalid("There's already a village called {other.name}.", field: "name")
    }
  }
}

fn check_another_shares(db: State, id: Int) {
  claim succeeds == any other: Int { other != id and db.villages.row(other)?.is_paused == false }

  if db.villages.all().to_list().all(((other_id, other)) => other_id == id or other.is_paused) {
    fail calls.invalid("The meat has to go somewhere, so the last village can't be paused.")
  }
}

fn check_can_represent(db: State, tx: Tx, id: Int, person_id: Str) {
  // Otherwise they could confirm a delivery that nobody had trusted them with.
  if person_id == tx.user_id and db.villages.get(id)?.representative_id != person_id {
    fail calls.invalid(
      "You can't appoint yourself. Another of the committee has to make this appointment.",
      field: "representative_id",
    )
  }

  if not (tx.members.get(person_id) is some(person) and access.may_represent(person)) {
    fail calls.invalid("Choose someone who has been let in.", field: "representative_id")
  }

  (other_id, other) = db.villages.find(it => it.representative, person_id) else return
  if other_id != id {
    name = account.name_of(db, person_id)
    fail calls.invalid("{name} already represents {other.name}.", field: "representative_id")
  }
}

// ## What the record says

fn describe_new(db: State, village: Village) -> Text {
  households = village.households.with_noun("household", "households")
  var text: Text = "Added {village.name}, with {households}."
  if village.representative_id is some(id) { text += " {describe_appointment(db, id, village)}" }
  if village.is_paused { text += " Paused {village.name}." }
  text
}

fn describe_change(db: State, was: Village, now: Village) -> Text {
  var sentences = List<Text>()
  if now.name != was.name { sentences.push("Renamed {was.name} to {now.name}.") }
  if now.households != was.households {
    sentences.push("Changed {now.name} from {was.households} to {now.households} households.")
  }

  if now.representative_id != was.representative_id {
    if was.representative_id is some(id) {
      sentences.push("{account.name_of(db, id)} no longer represents {now.name}.")
    }

    if now.representative_id is some(id) { sentences.push(describe_appointment(db, id, now)) }
  }

  if now.is_paused != was.is_paused {
    sentences.push(if now.is_paused { "Paused {now.name}." } else { "Resumed {now.name}." })
  }

  sentences.join(" ")
}

fn describe_appointment(db: State, person_id: Str, village: Village) -> Text {
  "Appointed {account.name_of(db, person_id)} to represent {village.name}."
}
