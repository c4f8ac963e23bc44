// These tests break each rule on purpose. The mutations never do, so nothing else would notice if a
// rule were weakened or removed.
import ./conservancy { oryx }

const east = Village { name: "East", households: 10 }
const open_season = Season { name: "Dry", started_at: Moment.epoch() }

fn entry_by(author_id: Str) -> Entry { Entry { at: Moment.epoch(), author_id, text: "A change." } }

fn starting_state() -> State {
  var db = State {}
  db.villages.insert(1, east)
  ending = Ending { at: Moment.epoch(), villages: [(1, east)] }
  db.seasons.insert(1, Season { ..open_season, name: "Wet", ending })
  db.seasons.insert(2, open_season)
  db.record.insert(1, entry_by("chair"))
  db
}

// Returns the name of the rule that stops this person from making this edit, or none if they may.
fn refusal(user_id: Str, role: Role, make_edit: fn(edit State)) -> Text? {
  before = starting_state()
  var after = copy before, tx = saved_state.fake_tx(user_id, Moment.epoch(), role.rank())
  make_edit(edit after)
  saved_state.run_rules(before, after, edit tx)
  tx.broken_rule.map(rule => "{rule.text()}")
}

test "only the committee can set someone else's name" {
  expect refusal("ann", :waiting, db => db.names.put("ann", "Ann")) is none
  expect refusal("bo", :committee, db => db.names.put("ann", "Ann")) is none
  expect refusal("bo", :ranger, db => db.names.put("ann", "Ann"))
    == "only the committee can set someone else's name"
}

// The same, for an edit that comes with a line in the record.
fn recorded_refusal(role: Role, make_edit: fn(edit State)) -> Text? {
  refusal("bo", role, db => {
    make_edit(edit db)
    db.record.insert(2, entry_by("bo"))
  })
}

test "only the committee changes a village, and nobody removes one" {
  larger = Village { ..east, households: 99 }
  expect recorded_refusal(:committee, db => db.villages.put(1, larger)) is none
  expect recorded_refusal(:ranger, db => db.villages.put(each(1, 9), larger))
    == "only the committee changes a village"
  expect recorded_refusal(:committee, db => db.villages.remove(1)) == "a village is never removed"
}

test "a village isn't changed off the record, and the record isn't rewritten" {
  expect refusal("bo", :committee, db => db.villages.put(1, Village { ..east, is_paused: true }))
    == "every change to a village or a season is recorded"
  expect refusal("bo", :committee, db => db.seasons.put(3, open_season))
    == "every change to a village or a season is recorded"

  only_grows = "the record is only added to, in one's own name"
  expect refusal("bo", :committee, db => db.record.remove(1)) == only_grows
  expect refusal("bo", :committee, db => db.record.put(1, entry_by("bo"))) == only_grows
  expect refusal("bo", :committee, db => db.record.put(2, entry_by("chair"))) == only_grows
}

test "only the committee starts a season, and one that has ended is fixed" {
  expect recorded_refusal(:committee, db => db.seasons.put(3, open_season)) is none
  expect recorded_refusal(:ranger, db => db.seasons.put(3, open_season))
    == "only the committee changes a season"
  expect recorded_refusal(:committee, db => db.seasons.put(1, open_season))
    == "a season that has ended never changes"
}

test "only a ranger or the committee enters a harvest" {
  draft = DraftHarvest { details: oryx(), ranger_id: "bo" }
  expect refusal("bo", each(:ranger, :committee), db => db.drafts.put("new", draft)) is none
  expect refusal("bo", :member, db => db.drafts.put("new", draft))
    == "only a ranger enters a harvest"
}
