// A rule that allowed too much would be proved too. So these check that the rules about saved
// harvests accept a fair one and refuse each kind of unfair one.
import ../share/measures { ArrivedWeight, Households, Kg, Weight }
import ./conservancy { oryx }
import ./sharing { Portion }
import ./state { DraftHarvest, MoveKind, Receipt, Village }

fn plain(weight: Weight) -> Portion { Portion { number: 0, cut: "Ribs", weight, is_prized: false } }
const liver = Portion { ..plain(2), is_prized: true }

fn offer(portion: Portion, village_id: Int, kg: Kg, households: Households = 10) -> Offer {
  Offer { portion, to: Standing { village_id, households, kg } }
}

fn harvest_of(offers: List<Offer>, season: Int = 2) -> Harvest {
  Harvest {
    season,
    draft_id: "d",
    details: oryx(),
    ranger_id: "bo",
    offered_at: Moment.epoch(),
    offers,
    counts_turns: true,
  }
}

fn receipt_of(arrived: List<ArrivedWeight>) -> Receipt {
  Receipt { arrived, note: "", representative_id: "", at: Moment.epoch() }
}

// Village 1 had a prized cut and 50 kg last season. This season it was sent 4 kg, but 9 arrived,
// and village 2 has been sent 6. Village 3 is paused.
fn starting_state() -> State {
  var db = State {}
  db.villages.insert(1, Village { name: "East", households: 10 })
  db.villages.insert(2, Village { name: "West", households: 10 })
  db.villages.insert(3, Village { name: "North", households: 10, is_paused: true })
  db.harvests.insert(1, harvest_of([offer(liver, 1, 0), offer(plain(50), 1, 2)], season: 1))
  db.harvests.insert(2, harvest_of([offer(plain(6), 2, 0), offer(plain(4), 1, 0)]))
  db.receipts.insert((2, 1, 0), receipt_of([9]))
  db
}

// Gives the rows before and after a draft of just these portions is offered.
fn offering(offers: List<Offer>, from: State = starting_state()) -> (State, State) {
  var before = copy from
  portions = offers.map(it => it.portion)
  before.drafts.insert("d", DraftHarvest { details: oryx(), ranger_id: "bo", portions })
  var after = copy before
  after.harvests.insert(3, harvest_of(offers))
  (before, after)
}

test "a season's weight leaves out other seasons, and counts what arrived" {
  db = starting_state()
  claim season_weight(db, 2, 1) == 90 and season_weight(db, 2, 2) == 60
  claim season_weight(db, 1, 1) == 520 and turns(db) == [1]
}

test "a fair harvest is accepted" {
  (before, after) = offering([
    offer(liver, 2, 6),
    offer(liver, 1, 9),
    offer(plain(5), 2, 8),
    offer(plain(1), 1, 11),
  ])
  claim is_fair_change(before, after)
}

test "an unfair harvest is refused" {
  unfair: List<List<Offer>> = [
    [offer(liver, 1, 9)],                      // Village 2 is still waiting.
    [offer(liver, 2, 6), offer(liver, 2, 8)],  // Village 1 is next.
    [offer(liver, 3, 0)],                      // That one is paused.
    [offer(plain(5), 1, 9)],                   // Village 2 has less.
    [offer(plain(5), 1, 4)],                   // That's what was sent, and not what arrived.
    [offer(plain(5), 2, 6, households: 11)],
    [offer(plain(1), 2, 6), offer(plain(2), 2, 7)],  // The heavier goes first.
  ]
  (before, after) = offering(unfair[each(0..7)])
  claim not is_fair_change(before, after)
}

test "a harvest is refused if it leaves out a portion, or wipes out an earlier turn" {
  (before, _) = offering([offer(plain(5), 2, 6)])
  var emptied = copy before, wiped = copy before
  emptied.harvests.insert(3, harvest_of([]))
  wiped.harvests.remove(1)
  claim not is_fair_change(before, emptied)
  claim not is_fair_change(before, wiped)
}

// Village 2 has now had a cut too, and so has waited less than village 1.
fn both_have_had_one(first_started_at: Int) -> State {
  var db = starting_state()
  db.harvests.put(1, harvest_of([offer(liver, 1, 0), offer(liver, 2, 0)], season: 1))
  db.villages.put(1, Village { name: "East", households: 10, starting_turns: first_started_at })
  db
}

test "a cut is only fair for the village with the fewest turns, and then the longest wait" {
  (first_started_at, next) = each((0, 1), (1, 2))
  to = each(offer(liver, 1, 9), offer(liver, 2, 6))
  is_its_turn = to.to.village_id == next
  (before, after) = offering([to], from: both_have_had_one(first_started_at))
  claim is_fair_change(before, after) == is_its_turn
}

test "a new harvest's turns have to be counted" {
  offers: List<Offer> = [offer(liver, 2, 6)]
  (before, _) = offering(offers)
  var after = copy before
  after.harvests.insert(3, Harvest { ..harvest_of(offers), counts_turns: false })
  claim not is_fair_change(before, after)
}

test "a village starts one below the highest count, even a paused village's, or else at zero" {
  var db = starting_state()
  db.villages.put(3, Village { name: "North", households: 10, is_paused: true, starting_turns: 4 })
  start = each(-1..6)
  claim is_fair_start(db, start) == (start == 3)
  claim is_fair_start(State {}, start) == (start == 0)
}

test "a village is added with that count, and its start never changes" {
  var before = starting_state()
  before.villages.put(1, Village { name: "East", households: 10, starting_turns: 2 })  // It has 3.
  (id, starting_turns) = (each(2, 4), each(0..4))
  var after = copy before
  after.villages.put(id, Village { name: "Other", households: 10, starting_turns })
  claim is_fair_change(before, after) == (starting_turns == if id == 4 { 2 } else { 0 })
}

// Villages 1 and 2 were each sent ribs and then two cuts, and village 2 has confirmed these
// weights.
fn confirmed_as(arrived: List<ArrivedWeight>, counts_turns: Bool = true) -> State {
  var db = starting_state()
  offers = [plain(5), liver, liver].flat_map(it => [offer(it, 1, 0), offer(it, 2, 0)])
  db.harvests.put(1, Harvest { ..harvest_of(offers, season: 1), counts_turns })
  db.receipts.insert((1, 2, 0), receipt_of(arrived))
  db
}

test "a cut isn't a turn if its own weight is 0 kg, unless it's from before turns were counted" {
  (lost, short) = (confirmed_as([5, 0, 2]), confirmed_as([0, 0.1, 2]))
  older = confirmed_as([0, 0, 0], counts_turns: false)
  claim offered(lost) == [1, 2, 1, 2] and turns(lost) == [1, 1, 2]
  claim turn_count(lost, 1) == 2 and turn_count(lost, 2) == 1
  claim turns(short) == [1, 2, 1, 2] and turn_count(short, 2) == 2
  claim turns(older) == [1, 2, 1, 2] and turn_count(older, 2) == 0
}

test "a cut is fair for a village that lost one, but not before another's first" {
  var db = confirmed_as([0, 0, 0])
  is_resumed = each(false, true)
  db.villages.put(3, Village { name: "North", households: 10, is_paused: not is_resumed })
  to = each(offer(liver, 1, 9), offer(liver, 2, 6), offer(liver, 3, 0))
  is_its_turn = to.to.village_id == if is_resumed { 3 } else { 2 }
  (before, after) = offering([to], from: db)
  claim is_fair_change(before, after) == is_its_turn
}

// ## Moves

fn with_move(from: State, kind: MoveKind, harvest_number: Int = 3) -> State {
  var db = copy from
  move = Move { harvest_number, kind, author_id: "bo", at: Moment.epoch(), newest_harvest: 3 }
  db.moves.insert(db.moves.size() + 1, move)
  db
}

// Village 3 has been resumed with nothing. Harvest 3 was sent to it, and it has handed that back.
fn handed_back(portion: Portion) -> State {
  var db = starting_state()
  db.villages.put(3, Village { name: "North", households: 10 })
  db.harvests.insert(3, harvest_of([offer(portion, 3, 0)]))
  with_move(db, :handed_back(3, 0, "The river is up"))
}

fn passing(from: State, to: Offer) -> State { with_move(from, :passed_on([to])) }

test "a passed-on cut counts for both villages, but its weight only for the one that has it" {
  db = passing(handed_back(liver), offer(liver, 2, 6))
  claim season_weight(db, 2, 3) == 0 and season_weight(db, 2, 2) == 80
  claim turns(db) == [1, 3, 2] and turn_count(db, 3) == 1 and turn_count(db, 2) == 1
}

test "a cut that's passed on from an older harvest takes its turn after the newer one's" {
  var db = with_move(handed_back(liver), :passed_on([offer(liver, 2, 6)]), harvest_number: 2)
  db.harvests.insert(4, harvest_of([offer(liver, 1, 9)]))
  claim turns(db) == [1, 3, 2, 1]
}

test "a portion is only passed on fairly to the next village that isn't left out" {
  portion = each(liver, plain(5))
  to = each(offer(portion, 1, 9), offer(portion, 2, 6), offer(portion, 3, 0))
  before = handed_back(portion)
  after = passing(before, to)
  claim is_fair_change(before, after) == (to.to.village_id == 2)
}

test "a village that's left out has its first cut before another has a second" {
  var before = handed_back(liver)
  before.harvests.put(3, harvest_of([offer(liver, 3, 0), offer(plain(1), 2, 6)]))
  before =
    with_move(with_move(before, :handed_back(2, 0, "Away")), :written_off([plain(1)], "Lost"))
  to = each(offer(liver, 1, 9), offer(liver, 2, 6), offer(liver, 3, 0))
  after = passing(before, to)
  claim is_fair_change(before, after) == (to.to.village_id == 2)
}

test "a passing on is refused if it leaves out what waits, or takes what doesn't" {
  before = handed_back(plain(5))
  after =
    with_move(before, :passed_on(if each(true, false) { [] } else { [offer(plain(4), 2, 6)] }))
  claim not is_fair_change(before, after)
}

test "a portion is accounted for twice if it's passed on or written off while it isn't waiting" {
  kinds: List<MoveKind> = [:passed_on([offer(liver, 2, 6)]), :written_off([liver], "Lost")]
  once = with_move(handed_back(liver), kinds[each(0, 1)])
  twice = with_move(once, kinds[each(0, 1)])
  claim accounts_for_none_twice(once) and not accounts_for_none_twice(twice)
  claim not is_fair_change(once, twice)
}
