// These tests break each rule on purpose. The mutations never do, so nothing else would notice if a
// rule were weakened or removed.
import ./conservancy { oryx }
import ./sharing { Standing }

const east = Village { name: "East", households: 10, representative_id: "bo" }
const west = Village { name: "West", households: 10, representative_id: "cy" }
const open_season = Season { name: "Dry", started_at: Moment.epoch() }
const liver = Portion { number: 1, cut: "Liver", weight: 2, is_prized: true }

// Bo's offer of one liver to a village that has had nothing.
fn harvest_to(village_id: Int) -> Harvest {
  offers: List<Offer> = [
    Offer { portion: liver, to: Standing { village_id, households: 10, kg: 0 } },
  ]
  Harvest {
    season: 2,
    draft_id: "d",
    details: oryx(),
    ranger_id: "bo",
    offered_at: Moment.epoch(),
    offers,
    counts_turns: true,
  }
}

fn entry_by(author_id: Str) -> Entry { Entry { at: Moment.epoch(), author_id, text: "A change." } }

// East has had a prized cut, and another is in a draft.
fn starting_state() -> State {
  var db = State {}
  db.villages.insert(1, east)
  ending = Ending { at: Moment.epoch(), villages: [(1, east)] }
  db.villages.insert(2, west)
  db.harvests.insert(1, harvest_to(1))
  db.drafts.insert("d", DraftHarvest { details: oryx(), ranger_id: "bo", portions: [liver] })
  db.seasons.insert(1, Season { ..open_season, name: "Wet", ending })
  db.seasons.insert(2, open_season)
  db.record.insert(1, entry_by("chair"))
  db
}

fn refusal(user_id: Str, role: Role, make_edit: fn(edit State)) -> Text? {
  refusal_from(starting_state(), user_id, role, make_edit)
}

// Returns the name of the rule that stops this person from making this edit, or none if they may.
fn refusal_from(before: State, user_id: Str, role: Role, make_edit: fn(edit State)) -> Text? {
  now = oryx().date.start_of_day()
  var after = copy before, tx = saved_state.fake_tx(user_id, now, role.rank())
  make_edit(edit after)
  saved_state.run_rules(before, after, edit tx)
  tx.broken_rule.map(rule => "{rule.text()}")
}

// The rules and the mutations both go by these, and every saved account holds one.
test "the roles' ranks keep their meaning" {
  expect [0, 1, 2, 5].map(roles.with_rank) == [:waiting, :member, :ranger, :committee]
  expect [Role.waiting, :member, :ranger, :committee].map(role => role.rank()) == [0, 1, 2, 5]
}

test "only the committee can set someone else's name" {
  expect refusal("ann", :waiting, db => db.names.put("ann", "Ann")) is none
  expect refusal("bo", :committee, db => db.names.put("ann", "Ann")) is none
  expect refusal("bo", :ranger, db => db.names.put("ann", "Ann"))
    == "only the committee can set someone else's name"
}

test "a member's new name is recorded, whoever gives it" {
  var named = starting_state()
  named.names.insert("ann", "Ann")
  expect refusal_from(named, "ann", :waiting, db => db.names.put("ann", "Zed")) is none

  (user_id, role) = each(("ann", Role.member), ("bo", Role.committee))
  expect refusal_from(named, user_id, role, db => db.names.put("ann", "Zed"))
    == "a member's new name is recorded"
  expect refusal_from(named, user_id, role, db => {
    db.names.put("ann", "Zed")
    db.record.insert(2, entry_by(user_id))
  }) is none
}

test "nobody sets someone else's phone number" {
  phone: Phone = "081 555 0101"
  expect refusal("ann", :waiting, db => db.phones.put("ann", Private("ann", phone))) is none
  expect refusal("bo", :committee, db => db.phones.put("ann", Private(each("ann", "bo"), phone)))
    == "nobody sets someone else's phone number"
}

test "only the committee invites, each in their own name" {
  expect refusal("bo", :committee, db => db.inviters.put("ann", "bo")) is none

  (role, inviter_id) = each((Role.ranger, "bo"), (Role.committee, "cy"))
  expect refusal("bo", role, db => db.inviters.put("ann", inviter_id))
    == "only the committee invites, each in their own name"
}

// This is `refusal`, for an edit that comes with a line in the record.
fn recorded_refusal(role: Role, make_edit: fn(edit State)) -> Text? {
  refusal("bo", role, db => {
    make_edit(edit db)
    db.record.insert(2, entry_by("bo"))
  })
}

test "only the committee changes a village, and nobody removes one" {
  larger = Village { name: "East", households: 99 }
  expect recorded_refusal(:committee, db => db.villages.put(1, larger)) is none
  expect recorded_refusal(:ranger, db => db.villages.put(each(1, 9), larger))
    == "only the committee changes a village"
  expect recorded_refusal(:committee, db => db.villages.remove(1)) == "a village is never removed"
}

test "nobody appoints themselves, but a representative may stay or step down" {
  expect recorded_refusal(:committee, db => db.villages.put(1, Village { ..east, households: 11 }))
    is none
  expect recorded_refusal(:committee, db => db.villages.put(1, Village {
    ..east,
    representative_id: none,
  })) is none

  expect recorded_refusal(:committee, db => {
    db.villages.put(1, Village { ..east, representative_id: none })
    db.villages.put(each(2, 3), Village { ..west, representative_id: "bo" })
  }) == "nobody appoints themselves"
}

test "a village isn't changed off the record, and the record isn't rewritten" {
  expect refusal("bo", :committee, db => db.villages.put(1, Village { ..east, is_paused: true }))
    == "every change to a village or a season is recorded"
  expect refusal("bo", :committee, db => db.seasons.put(3, open_season))
    == "every change to a village or a season is recorded"

  only_grows = "the record is only added to, in one's own name"
  expect refusal("bo", :committee, db => db.record.remove(1)) == only_grows
  expect refusal("bo", :committee, db => db.record.put(1, entry_by("bo"))) == only_grows
  expect refusal("bo", :committee, db => db.record.put(2, entry_by("chair"))) == only_grows
}

const ended_season = Season {
  ..open_season,
  ending: Ending { at: Moment.epoch(), villages: [(1, east), (2, west)] },
}

fn start_next_season(edit db: State) {
  db.seasons.put(2, ended_season)
  db.seasons.put(3, open_season)
}

test "only the committee starts a season, and one that has ended is fixed" {
  expect recorded_refusal(:committee, start_next_season) is none
  expect recorded_refusal(:ranger, start_next_season) == "only the committee changes a season"
  expect recorded_refusal(:committee, db => db.seasons.put(1, open_season))
    == "a season that has ended never changes"
  expect recorded_refusal(:committee, db => db.seasons.remove(2)) == "a season is never removed"
}

fn ending_refusal(villages: List<(Int, Village)>, edited_west: Village = west) -> Text? {
  recorded_refusal(:committee, db => {
    db.villages.put(2, edited_west)
    db.seasons.put(2, Season { ..open_season, ending: Ending { at: Moment.epoch(), villages } })
    db.seasons.put(3, open_season)
  })
}

test "a season ends with the villages as they were" {
  expect ending_refusal([(1, east), (2, west)]) is none

  ends_truly = "a season ends with the villages as they were"
  other_west = each(Village { ..west, households: 11 }, Village { ..west, is_paused: true })
  expect ending_refusal([]) == ends_truly
  expect ending_refusal([(1, east)]) == ends_truly
  expect ending_refusal([(1, west), (2, east)]) == ends_truly
  expect ending_refusal([(1, east), (2, other_west)]) == ends_truly
  expect ending_refusal([(1, east), (2, other_west)], edited_west: other_west) == ends_truly
}

test "only a ranger or the committee enters a harvest" {
  draft = DraftHarvest { details: oryx(), ranger_id: "bo" }
  expect refusal("bo", each(:ranger, :committee), db => db.drafts.put("new", draft)) is none
  expect refusal("bo", :member, db => db.drafts.put("new", draft))
    == "only a ranger enters a harvest"
}

test "a date that's entered is today or in the 180 days before, but a saved one stays" {
  (id, (date, is_allowed)) = (
    each("new", "d"),
    each(("2027-03-02", false), ("2027-02-28", true), ("2026-09-02", true), ("2026-09-01", false)),
  )
  draft = DraftHarvest { details: oryx(date), ranger_id: "bo" }
  expect refusal("bo", :ranger, db => db.drafts.put(id, draft))
    == if is_allowed { none } else { "a date that's entered is today or in the 180 days before" }

  var saved = starting_state()
  saved.drafts.put(id, draft)
  expect refusal_from(saved, "bo", :ranger, db => db.drafts.put(id, DraftHarvest {
    ..draft,
    portions: [liver],
  })) is none
}

fn offer_refusal(role: Role, number: Int, harvest: Harvest) -> Text? {
  refusal("bo", role, db => {
    db.harvests.put(number, harvest)
    if role is not :member { db.drafts.remove("d") }
  })
}

test "a harvest can only be offered as it was proposed" {
  expect offer_refusal(:ranger, 2, harvest_to(2)) is none

  as_proposed = "a draft is offered once, just as it was proposed"
  expect offer_refusal(:ranger, 2, harvest_to(1)) == as_proposed
  expect offer_refusal(:ranger, 2, Harvest { ..harvest_to(2), offers: [] }) == as_proposed
  expect offer_refusal(:ranger, 2, Harvest { ..harvest_to(2), draft_id: "gone" }) == as_proposed
  expect refusal("bo", :ranger, db => db.harvests.put(2, harvest_to(2))) == as_proposed
}

test "a harvest keeps its draft's animals, date and permit" {
  details = each(HarvestDetails { ..oryx(), animals: "Kudu" }, oryx("2027-02-28"), HarvestDetails {
    ..oryx(),
    permit: "P-18",
  })

  expect offer_refusal(:ranger, 2, Harvest { ..harvest_to(2), details })
    == "a harvest keeps its draft's animals, date and permit"
}

test "an offer is a ranger's own, in the open season, and is final" {
  is_next = "a ranger offers one harvest at a time, in the open season"
  expect offer_refusal(:member, 2, harvest_to(2)) == is_next
  expect offer_refusal(:ranger, 3, harvest_to(2)) == is_next
  expect offer_refusal(:ranger, 2, Harvest { ..harvest_to(2), season: 1 }) == is_next
  expect offer_refusal(:ranger, 2, Harvest { ..harvest_to(2), ranger_id: "cy" }) == is_next

  is_final = "an offer is never changed or taken back"
  expect offer_refusal(:committee, 1, harvest_to(2)) == is_final
  expect refusal("bo", :committee, db => db.harvests.remove(1)) == is_final
}

test "a season takes no harvest in the change that ends it" {
  expect recorded_refusal(:committee, db => {
    db.harvests.put(2, harvest_to(2))
    db.drafts.remove("d")
    start_next_season(edit db)
  }) == "a season that has ended takes no more harvests"
}

fn receipt_by(representative_id: Str) -> Receipt {
  Receipt { arrived: [2], note: "", representative_id, at: Moment.epoch() }
}

test "only a village's own representative confirms its delivery, and in full" {
  expect refusal("bo", :member, db => db.receipts.put((1, 1, 0), receipt_by("bo"))) is none

  by_representative = "only a village's own representative confirms its delivery"
  expect refusal("cy", :committee, db => db.receipts.put((1, 1, 0), receipt_by("cy")))
    == by_representative
  expect refusal("cy", :committee, db => db.receipts.put((1, 1, 0), receipt_by("bo")))
    == by_representative
  expect refusal("bo", :member, db => db.receipts.put((1, 1, 0), receipt_by("cy")))
    == by_representative

  is_complete = "a confirmation has a weight for each portion"
  expect refusal("cy", :member, db => db.receipts.put((1, 2, 0), receipt_by("cy"))) == is_complete
  expect refusal("bo", :member, db => db.receipts.put((7, 1, 0), receipt_by("bo"))) == is_complete
}

test "a confirmation has no weight too few or too many" {
  var receipt = receipt_by("bo")
  receipt.arrived = if each(true, false) { [] } else { [1, 1] }
  expect refusal("bo", :member, db => db.receipts.put((1, 1, 0), receipt))
    == "a confirmation has a weight for each portion"
}

test "nobody appoints themselves and confirms in one change, or takes a confirmation back" {
  by_representative = "only a village's own representative confirms its delivery"
  expect refusal("di", :committee, db => {
    db.villages.put(1, Village { ..east, representative_id: "di" })
    db.record.insert(2, entry_by("di"))
    db.receipts.put((1, 1, 0), receipt_by("di"))
  }) == by_representative

  var confirmed = starting_state()
  confirmed.receipts.insert((1, 1, 0), receipt_by("bo"))
  expect refusal_from(confirmed, "bo", :committee, db => {
    db.receipts.remove((1, 1, 0))
    db.record.insert(2, entry_by("bo"))
  }) == by_representative
}

test "a correction is recorded, and comes before the season ends" {
  var confirmed = starting_state()
  confirmed.receipts.insert((1, 1, 0), receipt_by("bo"))
  (is_recorded, has_ended) = (each(true, false), each(true, false))
  if has_ended { start_next_season(edit confirmed) }
  broken_rule = refusal_from(confirmed, "bo", :member, db => {
    db.receipts.put((1, 1, 0), Receipt { ..receipt_by("bo"), arrived: [0] })
    if is_recorded { db.record.insert(2, entry_by("bo")) }
  })

  expect (broken_rule is none) == (is_recorded and not has_ended)
}

// ## Moves

fn move_by(author_id: Str, kind: MoveKind) -> Move {
  Move { harvest_number: 1, kind, author_id, at: Moment.epoch(), newest_harvest: 1 }
}

const east_hands_back = MoveKind.handed_back(1, 0, "The river is up")

fn once_handed_back() -> State {
  var db = starting_state()
  db.moves.insert(1, move_by("bo", east_hands_back))
  db
}

// This is `refusal_from`, for the next move, with a line in the record.
fn move_refusal(before: State, user_id: Str, role: Role, kind: MoveKind) -> Text? {
  refusal_from(before, user_id, role, db => {
    db.moves.insert(db.moves.size() + 1, move_by(user_id, kind))
    db.record.insert(2, entry_by(user_id))
  })
}

test "only its own representative or the committee hands a delivery back" {
  expect move_refusal(starting_state(), "bo", :member, east_hands_back) is none
  expect move_refusal(starting_state(), "di", :committee, east_hands_back) is none
  expect move_refusal(starting_state(), "cy", each(:member, :ranger), east_hands_back)
    == "only its own representative or the committee hands a delivery back"
}

test "no delivery is both confirmed and handed back, or is handed back twice" {
  var confirmed = starting_state()
  confirmed.receipts.insert((1, 1, 0), receipt_by("bo"))
  was_awaited = "only a delivery that's awaited is handed back"
  expect move_refusal(confirmed, "bo", :member, east_hands_back) == was_awaited
  expect move_refusal(once_handed_back(), "bo", :member, east_hands_back) == was_awaited
  expect move_refusal(starting_state(), "cy", :member, :handed_back(2, 0, "None came"))
    == was_awaited
  expect recorded_refusal(:member, db => {
    db.moves.insert(1, move_by("bo", east_hands_back))
    db.receipts.insert((1, 1, 0), receipt_by("bo"))
  }) == was_awaited

  expect refusal_from(
    once_handed_back(),
    "bo",
    :member,
    db => db.receipts.put((1, 1, 0), receipt_by("bo")),
  ) == "a delivery that was handed back is never confirmed"
}

test "a move is one's own, in the open season, is recorded, and is final" {
  is_next = "moves come one at a time, in one's own name and the open season"
  (number, author_id) = each((2, "bo"), (1, "cy"))
  expect recorded_refusal(:member, db => db.moves.put(number, move_by(author_id, east_hands_back)))
    == is_next

  expect recorded_refusal(:member, db => {
    db.moves.put(1, Move { ..move_by("bo", east_hands_back), newest_harvest: each(0, 2) })
  }) == is_next

  var ended = starting_state()
  start_next_season(edit ended)
  expect move_refusal(ended, "bo", :member, east_hands_back) == is_next
  expect refusal("bo", :member, db => db.moves.put(1, move_by("bo", east_hands_back)))
    == "each handing back and writing off is recorded"
  expect refusal_from(once_handed_back(), "bo", :committee, db => db.moves.remove(1))
    == "a move is never changed or taken back"
}

const spoiled = MoveKind.written_off([liver], "It spoiled")

test "only a ranger writes a portion off, and only while it's waiting" {
  expect move_refusal(once_handed_back(), "bo", each(:ranger, :committee), spoiled) is none
  expect move_refusal(once_handed_back(), "bo", :member, spoiled)
    == "only a ranger passes on or writes off"

  var gone = once_handed_back()
  gone.moves.insert(2, move_by("bo", spoiled))
  was_waiting = "only a portion that's waiting is written off"
  expect move_refusal(gone, "bo", :ranger, spoiled) == was_waiting
  expect move_refusal(starting_state(), "bo", :ranger, spoiled) == was_waiting
}

test "a ranger passes on what waits, just as it was proposed" {
  (to_east, to_west) =
    (MoveKind.passed_on(harvest_to(1).offers), MoveKind.passed_on(harvest_to(2).offers))
  expect move_refusal(once_handed_back(), "bo", :ranger, to_west) is none
  expect move_refusal(once_handed_back(), "bo", :member, to_west)
    == "only a ranger passes on or writes off"

  as_proposed = "what waits is passed on just as it was proposed"
  expect move_refusal(once_handed_back(), "bo", :ranger, to_east) == as_proposed
  expect move_refusal(once_handed_back(), "bo", :ranger, :passed_on([])) == as_proposed
  expect move_refusal(starting_state(), "bo", :ranger, to_west) == as_proposed
}

test "no season starts while a portion waits" {
  expect refusal_from(once_handed_back(), "bo", :committee, db => {
    start_next_season(edit db)
    db.record.insert(2, entry_by("bo"))
  }) == "no season starts while a portion waits"
}

// ## The rows as a whole

test "some village always shares" {
  paused_east = Village { ..east, is_paused: true }
  expect recorded_refusal(:committee, db => db.villages.put(1, paused_east)) is none
  expect recorded_refusal(:committee, db => {
    db.villages.put(1, paused_east)
    db.villages.put(2, Village { ..west, is_paused: true })
  }) == "some village always shares"

  expect refusal_from(State {}, "chair", :committee, db => {
    db.villages.put(1, paused_east)
    db.record.insert(1, entry_by("chair"))
  }) == "some village always shares"
}

test "a harvest isn't entered before there's a village and a season" {
  draft = DraftHarvest { details: oryx(), ranger_id: "bo" }
  expect refusal_from(State {}, "bo", :ranger, db => db.drafts.put("new", draft))
    == "a draft has a village to go to"

  var with_village = State {}
  with_village.villages.insert(1, east)
  expect refusal_from(with_village, "bo", :ranger, db => db.drafts.put("new", draft))
    == "a draft has a season to go in"
}

test "the newest season is open, and no other is" {
  one_open = "the newest season is open, and no other is"
  expect recorded_refusal(:committee, db => db.seasons.put(3, open_season)) == one_open
  expect recorded_refusal(:committee, db => db.seasons.put(2, ended_season)) == one_open
  expect recorded_refusal(:committee, db => {
    db.seasons.put(2, ended_season)
    db.seasons.put(each(0, 4), open_season)
  }) == one_open
}

test "no harvest is numbered ahead of its turn" {
  var with_gap = starting_state()
  with_gap.harvests.insert(3, harvest_to(2))
  expect refusal_from(with_gap, "bo", :member, db => db.names.put("bo", "Bo"))
    == "no harvest is numbered ahead of its turn"
}

test "the newest harvest's number is how many there are" {
  var shifted = starting_state()
  shifted.harvests.insert(0, harvest_to(2))
  expect refusal_from(shifted, "bo", :member, db => db.names.put("bo", "Bo"))
    == "the newest harvest's number is how many there are"
}

test "moves are numbered in order, and their harvests exist" {
  (number, harvest_number, newest_harvest) = each((0, 1, 1), (2, 1, 1), (1, 2, 1), (1, 1, 2))
  var odd = starting_state()
  odd.moves.insert(number, Move {
    ..move_by("bo", east_hands_back),
    harvest_number,
    newest_harvest,
  })

  expect refusal_from(odd, "bo", :member, db => db.names.put("bo", "Bo"))
    == "moves are numbered in order, and their harvests exist"
}
