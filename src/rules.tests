// These tests break each rule on purpose. The mutations never do, so nothing else would notice if a
// rule were weakened or removed.

const east = Village { name: "East", households: 10 }

fn conservancy() -> State {
  var db = State {}
  db.villages.insert(1, east)
  db
}

// Returns the name of the rule that stops this person from making this edit, or none if they may.
fn refusal(user_id: Str, role: Role, make_edit: fn(edit State)) -> Text? {
  before = conservancy()
  var after = copy before, tx = saved_state.fake_tx(user_id, Moment.epoch(), role.rank())
  make_edit(edit after)
  saved_state.run_rules(before, after, edit tx)
  tx.broken_rule.map(rule => "{rule.text()}")
}

test "only the committee can set someone else's name" {
  expect refusal("ann", :waiting, db => db.names.put("ann", "Ann")) is none
  expect refusal("bo", :committee, db => db.names.put("ann", "Ann")) is none
  expect refusal("bo", :ranger, db => db.names.put("ann", "Ann"))
    == "only the committee can set someone else's name"
}

test "only the committee changes a village, and nobody removes one" {
  larger = Village { ..east, households: 99 }
  expect refusal("bo", :committee, db => db.villages.put(1, larger)) is none
  expect refusal("bo", :ranger, db => db.villages.put(each(1, 2), larger))
    == "only the committee changes a village"
  expect refusal("bo", :committee, db => db.villages.remove(1)) == "a village is never removed"
}
