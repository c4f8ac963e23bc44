// Plays generated seasons through the server, and compares each offer, and every season's figures
// after each step, with a model that keeps running totals and a plain list of turns.
import calls { Edit, Seen }
import server/scenarios { TestClient }
import ../share/measures { ArrivedWeight, Kg, KgPerHousehold, Weight, max_portions }
import ./arrivals { Report }
import ./conservancy { Cast, liver, report, ribs, set_up, west }
import ./deliveries
import ./main { play }
import ./overview { Spread }
import ./harvests
import ./people { id_of, invited }
import ./record { record_size }
import ./seasons
import ./state { Name }
import ./villages { Details }
import ./waiting

type Pick = Int where 0 <= it <= 11          // This wraps round whatever there is to pick from.
type FewHouseholds = Int where 1 <= it <= 5  // Small numbers make ties likely.
type Person = nora | ann | bo | rudi | admin
type Cut = plain(Weight) | prized(Weight)
type Cuts = List<Cut> where it.size <= 8  // The largest harvest has a test of its own.

// A portion arrives as it was sent unless there's a weight for it here.
type Arrivals = List<ArrivedWeight?>

type Step =
  | offer(first: Cut, others: Cuts)
  | confirm(delivery: Pick, Arrivals)
  | lose(delivery: Pick)
  | correct(delivery: Pick, Arrivals)
  | hand_back(delivery: Pick)
  | pass_on(harvest: Pick)
  | write_off(harvest: Pick, every_nth: Pick)
  | add_village(FewHouseholds, is_paused: Bool)
  | recount(village: Pick, FewHouseholds)
  | pause_or_resume(village: Pick)
  | appoint(village: Pick, Person?)
  | start_season

// A village in one season. The model knows a village by its index in that season's list, which is
// its id less one.
data Tally {
  households: Int,
  is_paused: Bool = false,
  tenths: Int = 0,
  awaited_tenths: Int = 0,
  prized_cuts: Int = 0,
}

data Piece { harvest: Int, number: Int, weight: Weight, is_prized: Bool }

data Delivery {
  harvest: Int,
  move_number: Int,
  season: Int,
  village: Int,
  sent: List<Piece>,
  report: Report? = none,
  is_handed_back: Bool = false,
}

// A prized cut that was sent to a village, as the portion with this number.
data Turn { village: Int, harvest: Int, number: Int, is_lost: Bool = false }

data Model {
  seasons: List<List<Tally>> = [
    [Tally { households: 10 }, Tally { households: 20 }, Tally { households: 40 }],
  ],
  representatives: List<Person?> = [:nora, :ann, none],
  never_prized: List<Int> = [0, 1, 2],  // These go ahead of the rest.
  taken: List<Turn> = [],               // This has the oldest first.
  turns: List<Int> = [0, 0, 0],
  ever_passed_over: List<Int> = [],  // These have been paused, left out or set back by a lost cut.
  deliveries: List<Delivery> = [],
  harvests: Int = 0,
  moves: Int = 0,
  waiting: List<Piece> = [],
  written_off_tenths: List<Int> = [0],  // This has one for each season.
  // This is another of the committee, who is invited when they're needed.
  deputy: TestClient? = none,
}

fn Model.villages(self) -> edit List<Tally> { @seasons[@seasons.size - 1] }
fn Model.shares(self, village: Int) -> Bool { not @villages()[village].is_paused }

fn Model.was_offered(self, season: Int, village: Int) -> Bool {
  @deliveries.any(it => it.season == season and it.village == village)
}

// As in `neediest`, the divisions by households are exact until they're rounded to hundredths.
fn Model.spread(self, season: Int) -> Spread {
  var counted = List<Tally>()
  for village, tally in @seasons[season - 1] {
    if not tally.is_paused or @was_offered(season, village) { counted.push(tally) }
  }

  levels = counted.map(it => it.tenths * 120 / it.households).sorted()
  (least, most) = (levels[0], levels[levels.size - 1])
  households = counted.sum(it => it.households)
  Spread {
    least: KgPerHousehold.units((least + 6) / 12),
    average: KgPerHousehold.units(
      (20 * counted.sum(it => it.tenths) + households) / (2 * households)
    ),
    most: KgPerHousehold.units((most + 6) / 12),
    evenness: if most == 0 { none } else { 100 * least / most },
  }
}

fn Model.most_turns(self) -> Int { @turns.max() else panic("there are villages") }

fn Model.owed(self, village: Int) -> Int { max(0, @most_turns() - @turns[village] - 1) }

fn Model.line(self) -> List<Int> {
  rest = List
    .filled_by(@turns.size, village => Int(village))
    .filter(village => not @never_prized.has(village))
    .sorted_by(village => (@turns[village], @last_turn(village) else -1))
  (@never_prized + rest).filter(it => @shares(it))
}

fn Model.last_turn(self, village: Int) -> Int? {
  @taken.find_last_where(it => it.village == village and not it.is_lost)
}

// Gives each village that's owed turns, and how many.
fn Model.debts(self) -> List<(Int, Int)> {
  List
    .filled_by(@turns.size, village => (Int(village), @owed(village)))
    .filter(((_, owed)) => owed > 0)
}

// No two villages are the same size at first, and West has no representative.
fn set_up_as_modeled() -> Cast {
  cast = set_up(households: [10, 20, 40])
  cast.change_village(west, it => { it.representative_id = none })
  cast
}

fn name_of(village: Int) -> Name {
  Name.of(["North", "East", "West"].get(village) else "Village {village + 1}")
    else panic("it's short")
}

fn client_of(cast: Cast, person: Person) -> TestClient {
  match person {
    :nora => cast.nora
    :ann => cast.ann
    :bo => cast.bo
    :rudi => cast.ranger
    :admin => cast.chair
  }
}

// ## Offering

// The villages that may be offered some of this harvest, in the order of the line.
fn Model.takers(self, harvest: Int) -> List<Int> {
  @line().filter(village => {
    not @deliveries.any(it => it.harvest == harvest and it.village == village and it.is_handed_back)
  })
}

fn Model.whose_turn(self, harvest: Int) -> Int {
  usual = @takers(harvest)[0]
  if @never_prized.has(usual) { return usual }
  @never_prized.filter(it => @shares(it)).min() else usual
}

fn Model.take_turn(edit self, village: Int, piece: Piece) {
  @never_prized.retain(it => it != village)
  @taken.push(Turn { village, harvest: piece.harvest, number: piece.number })
  @turns[village] += 1
  @villages()[village].prized_cuts += 1
}

// 120 is a multiple of every count of households here, so the division is exact.
fn Model.neediest(self, harvest: Int) -> Int {
  @takers(harvest)
    .sorted_by(village => {
      Tally { households, tenths, .. } = @villages()[village]
      (tenths * 120 / households, -households, village)
    })[0]
}

fn Model.send(edit self, village: Int, move_number: Int, piece: Piece) {
  @villages()[village].tenths += piece.weight.units
  @villages()[village].awaited_tenths += piece.weight.units
  (harvest, season) = (piece.harvest, @seasons.size)
  if @deliveries.find_where(
    it => (it.harvest, it.move_number, it.village) == (harvest, move_number, village)
  ) is some(at) {
    @deliveries[at].sent.push(piece)
  } else {
    @deliveries.push(Delivery { harvest, move_number, season, village, sent: [piece] })
  }
}

// Returns each portion's number and village, and whether it makes up a turn.
fn Model.share_out(edit self, move_number: Int, pieces: [Piece]) -> List<(Int, Text, Bool)> {
  var decided = List<(Int, Text, Bool)>()
  for piece in pieces.sorted_by(it => (not it.is_prized, -it.weight.units, it.number)) {
    village = if piece.is_prized { @whose_turn(piece.harvest) } else { @neediest(piece.harvest) }
    decided.push((piece.number, name_of(village), piece.is_prized and @owed(village) > 0))
    if piece.is_prized { @take_turn(village, piece) }
    @send(village, move_number, piece)
  }

  decided
}

fn Model.offer(edit self, cast: Cast, cuts: [Cut]) {
  @harvests += 1
  pieces = List.filled_by(cuts.size, i => {
    (:plain(weight) | :prized(weight)) = cuts[i]
    Piece { harvest: @harvests, number: i + 1, weight, is_prized: cuts[i] is :prized(_) }
  })

  expected = @share_out(0, pieces)
  portions = cuts.map(cut => match cut {
    :prized(kg) => liver(kg)
    :plain(kg) => ribs(kg)
  })

  harvest = cast.ann.send(Server.harvests.one(cast.offer(portions)))
  expect harvest.offers.map(it => (it.portion.number, it.village, it.makes_up_turn)) == expected
}

// ## Confirming

fn Delivery.report_of(self, arrivals: [ArrivedWeight?]) -> Report {
  var lines = List<(Int, ArrivedWeight)>()
  for i, portion in @sent {
    lines.push((portion.number, (arrivals.get(i) else none) else ArrivedWeight(portion.weight)))
  }

  report(lines, "Weighed here.")
}

fn tenths_in(arrived: Report) -> Int { arrived.lines.sum(line => line.arrived.units) }

// It may be from any season, but its village has to have a representative.
fn Model.pick_delivery(self, pick: Pick, is_confirmed: Bool) -> (Int, Person)? {
  var choices = List<(Int, Person)>()
  for at, delivery in @deliveries {
    person = @representatives[delivery.village] else continue
    if delivery.is_handed_back { continue }
    if (delivery.report is not none) == is_confirmed { choices.push((at, person)) }
  }

  if choices.is_empty() { none } else { choices[pick % choices.size] }
}

fn Model.confirm(edit self, cast: Cast, pick: Pick, arrivals: [ArrivedWeight?]) {
  (at, representative) = @pick_delivery(pick, false) else return
  edit delivery = @deliveries[at]
  arrived = delivery.report_of(arrivals)
  confirming = Server.deliveries.confirm(
    delivery.harvest,
    delivery.village + 1,
    arrived,
    round: delivery.move_number,
  )
  for other in Person.all.filter(it => it != representative) {
    expect client_of(cast, other).send(confirming) fails e and e.kind is :forbidden
  }

  lines = record_size(cast.bo)
  client_of(cast, representative).send(confirming)
  loses_a_cut = arrived.lines.any(line => {
    line.arrived == 0 and delivery.sent.any(it => it.number == line.number and it.is_prized)
  })

  expect record_size(cast.bo) == lines + if loses_a_cut { 1 } else { 0 }
  sent_tenths = delivery.sent.sum(it => it.weight.units)
  edit tally = @seasons[delivery.season - 1][delivery.village]
  tally.tenths += tenths_in(arrived) - sent_tenths
  tally.awaited_tenths -= sent_tenths
  delivery.report = arrived
  @settle_turns(copy delivery, arrived)
}

// Gives back the turn for each cut that's newly at 0 kg, and uses it again for each that was.
fn Model.settle_turns(edit self, delivery: Delivery, arrived: Report) {
  village = delivery.village
  for line in arrived.lines {
    at = @taken.find_where(it => {
      (it.village, it.harvest, it.number) == (village, delivery.harvest, line.number)
    }) else continue

    is_lost = line.arrived == 0
    if is_lost == @taken[at].is_lost { continue }
    @taken[at].is_lost = is_lost
    change = if is_lost { -1 } else { 1 }
    @turns[village] += change
    @seasons[delivery.season - 1][village].prized_cuts += change
    @ever_passed_over += if is_lost { [village] } else { @debts().map(it => it.0) }
  }
}

fn Model.correct(edit self, cast: Cast, pick: Pick, arrivals: [ArrivedWeight?]) {
  (at, representative) = @pick_delivery(pick, true) else return
  edit delivery = @deliveries[at]
  (was, now) = (copy delivery.report else panic("it's confirmed"), delivery.report_of(arrivals))
  correcting = Server.deliveries.correct(
    delivery.harvest,
    delivery.village + 1,
    Edit.of(was, now),
    round: delivery.move_number,
  )
  for other in Person.all.filter(it => it != representative) {
    expect client_of(cast, other).send(correcting) fails e and e.kind is :forbidden
  }

  if delivery.season < @seasons.size {
    expect client_of(cast, representative).send(correcting) fails e
      and e.message.starts_with("That season has ended")
    return
  }

  lines = record_size(cast.bo)
  expect client_of(cast, representative).send(correcting) == now
  expect record_size(cast.bo) == lines + if now == was { 0 } else { 1 }
  @seasons[delivery.season - 1][delivery.village].tenths += tenths_in(now) - tenths_in(was)
  delivery.report = now
  @settle_turns(copy delivery, now)
}

// ## Handing back, passing on and writing off

// This picks any delivery at all, so it's often refused.
fn Model.hand_back(edit self, cast: Cast, pick: Pick) {
  if @deliveries.is_empty() { return }
  edit delivery = @deliveries[@deliveries.size - 1 - pick % @deliveries.size]
  Delivery { harvest, village, move_number, .. } = copy delivery
  handing_back =
    Server.deliveries.hand_back(harvest, village + 1, "The river is up", round: move_number)
  person = @representatives[village] else Person.admin
  for other in Person.all.filter(it => it != person and it != :admin) {
    expect client_of(cast, other).send(handing_back) fails e and e.kind is :forbidden
  }

  if delivery.report is not none or delivery.is_handed_back or delivery.season < @seasons.size {
    expect client_of(cast, person).send(handing_back) fails e and e.kind is :invalid
    return
  }

  client_of(cast, person).send(handing_back)
  delivery.is_handed_back = true
  sent = copy delivery.sent
  @villages()[village].tenths -= sent.sum(it => it.weight.units)
  @villages()[village].awaited_tenths -= sent.sum(it => it.weight.units)
  @waiting += sent
  @ever_passed_over.push(village)
  @moves += 1
}

fn Model.pick_waiting(self, pick: Pick) -> (Int, List<Piece>)? {
  if @waiting.is_empty() { return none }
  harvest = @waiting[pick % @waiting.size].harvest
  (harvest, @waiting.filter(it => it.harvest == harvest))
}

fn Model.pass_on(edit self, cast: Cast, pick: Pick) {
  (harvest, pieces) = @pick_waiting(pick) else return
  found = cast.ranger.send(Server.waiting.one(harvest)).proposal
  expect (found is none) == @takers(harvest).is_empty()
  proposal = found else return
  @moves += 1
  expect proposal.offers.map(it => (it.portion.number, it.village, it.makes_up_turn))
    == @share_out(@moves, pieces)
  cast.ranger.send(Server.waiting.pass_on(Seen.of(proposal.plan)))
  @waiting.retain(it => it.harvest != harvest)
  expect_no_harm(cast, harvest)
}

fn Model.write_off(edit self, cast: Cast, pick: Pick, every_nth: Pick) {
  (harvest, pieces) = @pick_waiting(pick) else return
  chosen = pieces.chunks(every_nth % 3 + 1).map(chunk => chunk[0])
  cast.ranger.send(Server.waiting.write_off(harvest, chosen.map(it => it.number), "It spoiled"))
  @waiting.retain(it => not chosen.has(it))
  @written_off_tenths[@seasons.size - 1] += chosen.sum(it => it.weight.units)
  @moves += 1
  expect_no_harm(cast, harvest)
}

// Whatever the rules, each portion is accounted for once, and hasn't been to the same village
// twice.
fn expect_no_harm(cast: Cast, number: Int) {
  harvest = cast.bo.send(Server.harvests.one(number))
  held = harvest.deliveries.filter(it => it.status is not :handed_back).flat_map(it => it.portions)
  expect (held + harvest.waiting + harvest.written_off).map(it => it.number).sorted()
    == harvest.offers.map(it => it.portion.number).sorted()
  trips = harvest.deliveries.flat_map(to => to.portions.map(it => (it.number, to.village_id)))
  expect Set.of(trips).size == trips.size
}

// ## The committee's changes

fn Model.add_village(edit self, cast: Cast, households: FewHouseholds, is_paused: Bool) {
  village = @villages().size
  details = Details { name: name_of(village), households, is_paused }
  expect cast.chair.send(Server.villages.add(details)) == village + 1
  @villages().push(Tally { households, is_paused })
  @representatives.push(none)
  @never_prized.push(village)
  @turns.push(max(0, @most_turns() - 1))

  // Another newcomer may have a higher start, from before some cuts were found to be lost.
  starts_behind = @never_prized.any(other => @turns[other] > @turns[village])
  if is_paused or starts_behind { @ever_passed_over.push(village) }
}

fn Model.pause_or_resume(edit self, cast: Cast, village: Int) {
  if @line() == [village] {
    expect cast.pause(village + 1) fails e
      and e.message.ends_with("the last village can't be paused.")
    return
  }

  before = cast.figures()
  cast.change_village(village + 1, it => { it.is_paused = not it.is_paused })

  // Whatever the rule, this mustn't hide how a village that was offered meat has fared.
  if @was_offered(@seasons.size, village) {
    after = cast.figures()
    expect (after.spread, after.steps) == (before.spread, before.steps)
  }

  @villages()[village].is_paused = @shares(village)
  @ever_passed_over.push(village)
}

// Someone who represents another village leaves that one first.
fn Model.appoint(edit self, cast: Cast, village: Int, person: Person?) {
  if person is not none and @representatives.find(person) is some(other) {
    cast.change_village(other + 1, it => { it.representative_id = none })
    @representatives[other] = none
  }

  id = person.map(it => id_of(cast.chair, it.name))
  var committee = copy cast
  if person == :admin {
    expect cast.change_village(village + 1, it => { it.representative_id = copy id }) fails e
      and e.message.starts_with("You can't appoint yourself.")

    committee.chair = copy @deputy else invited("Deputy", :committee).0
    @deputy = committee.chair
  }

  committee.change_village(village + 1, it => { it.representative_id = copy id })
  @representatives[village] = person
}

fn Model.start_season(edit self, cast: Cast) {
  name = Name.of("After {@seasons.size}") else panic("it's short")
  starting = Server.seasons.start(Seen.of(@seasons.size), name)
  if not @waiting.is_empty() {
    expect cast.chair.send(starting) fails e
      and @waiting.all(it => e.message.contains("harvest {it.harvest} "))
    return
  }

  cast.chair.send(starting)
  @written_off_tenths.push(0)
  @seasons.push(@villages().map(it => Tally { households: it.households, is_paused: it.is_paused }))
}

// ## Playing

fn Model.follow(edit self, cast: Cast, step: Step) {
  count = @villages().size
  match step {
    :offer(first, others) => @offer(cast, [first] + others)
    :confirm(pick, arrivals) => @confirm(cast, pick, arrivals)
    :lose(pick) => @confirm(cast, pick, List.filled(max_portions, some(ArrivedWeight(0))))
    :correct(pick, arrivals) => @correct(cast, pick, arrivals)
    :hand_back(pick) => @hand_back(cast, pick)
    :pass_on(pick) => @pass_on(cast, pick)
    :write_off(pick, every_nth) => @write_off(cast, pick, every_nth)
    :add_village(households, is_paused) => @add_village(cast, households, is_paused)
    :recount(pick, households) => {
      cast.change_village(pick % count + 1, it => { it.households = households })
      @villages()[pick % count].households = households
    }
    :pause_or_resume(pick) => @pause_or_resume(cast, pick % count)
    :appoint(pick, person) => @appoint(cast, pick % count, person)
    :start_season => @start_season(cast)
  }
}

// This looks again at the seasons that have ended too.
fn Model.compare(self, cast: Cast) {
  for i, tallies in @seasons {
    is_open = i + 1 == @seasons.size
    season = cast.figures(if is_open { none } else { i + 1 })
    shown = season.shares.sorted_by(it => it.id).map(share => Tally {
      households: share.households,
      is_paused: share.is_paused,
      tenths: share.kg.units,
      awaited_tenths: share.awaited_kg.units,
      prized_cuts: share.prized_cuts,
    })

    expect shown == tallies
    expect season.spread == @spread(i + 1)
    if season.steps.last() is some(step) { expect step.spread == @spread(i + 1) }
    expect season.waiting_kg.units == if is_open { @waiting.sum(it => it.weight.units) } else { 0 }
    expect season.written_off_kg.units == @written_off_tenths[i]
    expect season.rotation.map(it => it.village_id - 1) == if is_open { @line() } else { [] }

    owed = (season.rotation + season.paused_in_line)
      .filter(it => it.owed != 0)
      .map(it => (it.village_id - 1, it.owed))
    expect owed.sorted() == if is_open { @debts() } else { [] }

    // Whatever the rule, no other village may fall behind.
    expect owed.all(((village, _)) => @ever_passed_over.has(village))

    // This has a village once for each of its lost cuts, whether or not it's paused.
    lost = (season.rotation + season.paused_in_line).flat_map(
      it => List.filled(it.lost, it.village_id - 1)
    )
    expect lost.sorted()
      == @taken.filter(it => is_open and it.is_lost).map(it => it.village).sorted()
  }
}

fn play_steps(steps: [Step]) {
  play(() => {
    cast = set_up_as_modeled()
    var model = Model {}
    for step in steps {
      model.follow(cast, step)
      model.compare(cast)
    }
  })
}

test "the server shares any run of seasons as a plain model does" (steps: List<Step>)
    with scenarios {
  set_time_limit(5m)
  play_steps(steps)
}

test "the server agrees with the model when meat is handed back and passed on after every step" (
  steps: List<(Step, Pick, Pick)>,
) with scenarios {
  set_time_limit(5m)
  hunt = Step.offer(:prized(2), [:plain(12), :plain(30), :plain(12), :plain(5)])
  play_steps(
    [hunt] + steps.flat_map(((step, delivery, harvest)) => {
      [:hand_back(delivery), step, :pass_on(harvest)]
    })
  )
}

// Generated runs are mostly short, so this one is sure to have each kind of step after the others.
test "three eventful seasons go as the model says" with scenarios {
  hunt = Step.offer(:plain(12), [:prized(2), :plain(30), :prized(4), :plain(12), :plain(0.1)])
  play_steps([
    hunt,
    :confirm(0, [none, 5]),  // Part of it is short.
    :add_village(2, is_paused: false),
    :add_village(5, is_paused: true),
    :pause_or_resume(0),
    hunt,
    :appoint(2, :nora),  // Nora moves from North to West.
    :appoint(0, :admin),
    :correct(0, [9]),  // North's new representative says that it was heavier.
    :lose(1),
    :start_season,
    :recount(1, 3),
    :pause_or_resume(4),
    hunt,
    :confirm(0, [1]),  // This is from the first season.
    :correct(0, []),   // That's too late.
    :pause_or_resume(0),
    :appoint(3, :rudi),
    :offer(:prized(1), List.filled(7, Cut.prized(3))),
    :start_season,
    :pause_or_resume(0),
    :pause_or_resume(1),
    :pause_or_resume(2),
    :pause_or_resume(3),
    :pause_or_resume(4),  // That's the last one.
    hunt,
    :pause_or_resume(1),
    :confirm(5, []),
    hunt,
  ])
}

test "a wet season in which two harvests are passed on by turns goes as the model says"
    with scenarios {
  hunt = Step.offer(:prized(3), [:prized(2), :prized(2), :plain(30), :plain(12), :plain(12)])
  play_steps([
    hunt,
    :add_village(2, is_paused: false),
    :add_village(3, is_paused: false),
    :offer(:prized(1), [:plain(9)]),
    :hand_back(0),  // The second newcomer hands back its ribs, and has never had a cut.
    :hand_back(1),
    :hand_back(2),  // This is from the first harvest.
    :start_season,  // That's refused.
    :pass_on(0),    // The newer harvest's cut goes first.
    :pass_on(0),
    :hand_back(0),
    hunt,
    :pause_or_resume(0),
    :write_off(0, 1),
    :pass_on(0),
    :confirm(3, [1]),
    :hand_back(0),
    :hand_back(1),
    :pass_on(0),
    :pass_on(0),
    :start_season,
    :hand_back(0),  // That's too late.
    :confirm(6, []),
    hunt,
  ])
}

test "the server agrees with the model when prized cuts keep being lost and found" (
  steps: List<(Step, Pick, Pick)>,
) with scenarios {
  set_time_limit(5m)
  hunt = Step.offer(:prized(3), [:prized(2), :prized(2), :prized(1), :plain(12)])
  play_steps(steps.flat_map(((step, lost, found)) => {
    [hunt, :lose(lost), step, :correct(found, [none, 0])]
  }))
}

test "the server agrees with the model when a village is paused or resumed after every step" (
  steps: List<(Step, Pick)>,
) with scenarios {
  set_time_limit(5m)
  hunt = Step.offer(:plain(30), [:plain(12)])
  play_steps([hunt] + steps.flat_map(((step, village)) => [step, :pause_or_resume(village)]))
}

test "a harvest of 200 portions goes as the model says" with scenarios {
  cuts = List.filled_by(max_portions, i => {
    weight = Weight(Kg.units(5_000 - i * 37 % 90 * 55))
    if i % 7 == 0 { Cut.prized(weight) } else { Cut.plain(weight) }
  })

  play(() => {
    cast = set_up_as_modeled()
    var model = Model {}
    model.offer(cast, cuts)
    model.confirm(cast, 1, [0, none, 500])
    model.hand_back(cast, 0)
    model.write_off(cast, 0, 2)
    model.pass_on(cast, 0)
    model.compare(cast)
  })
}
