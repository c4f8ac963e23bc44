// The conservancy that the scenes share, what its people do, and what a member then reads.
import calls { Edit, Seen }
import time
import server/scenarios { TestClient }
import ../share/measures { ArrivedWeight, Households, Kg, Weight }
import ./account { signed_in }
import ./arrivals { Line, Report }
import ./deliveries
import ./drafts { NewPortions }
import ./harvests
import ./offers { Plan }
import ./overview { Overview }
import ./people { invited }
import ./proposals { Proposal }
import ./seasons
import ./shown_deliveries { Status }
import ./state { HarvestDetails, Name }
import ./villages { Details }
import ./waiting

// These are the villages' ids.
pub const north = 1
pub const east = 2
pub const west = 3

// Nora represents North, Ann represents East, and Bo represents West. The ranger is Rudi.
pub data Cast {
  chair: TestClient,
  ranger: TestClient,
  nora: TestClient,
  ann: TestClient,
  bo: TestClient,
}

// Adds North, East and West with these households, and starts a season.
pub fn set_up(households: [Households] = [10, 10, 20]) -> Cast {
  chair = signed_in("admin")
  nora = add_represented(chair, "North", households[0], "Nora")
  ann = add_represented(chair, "East", households[1], "Ann")
  bo = add_represented(chair, "West", households[2], "Bo")
  chair.send(Server.seasons.start(Seen.of(0), "Wet season"))
  Cast { chair, ranger: invited("Rudi", :ranger).0, nora, ann, bo }
}

// Adds a village, and returns its representative.
pub fn add_represented(
  chair: TestClient,
  name: Name,
  households: Households,
  person: Str,
) -> TestClient {
  (representative, representative_id) = invited(person)
  _ = chair.send(Server.villages.add(Details { name, households, representative_id }))
  representative
}

// Harvest 1 has sent this, and nothing is confirmed:
//
//   North   10 households   1 Fillet (prized) 4 kg, 2 Ribs 10 kg, 3 Neck 6 kg
//   East    10 households   4 Shoulder 20 kg
//   West    20 households   5 Hindquarter 40 kg
pub fn after_one_harvest() -> Cast {
  cast = set_up()
  _ = cast.offer([
    NewPortions { cut: "Fillet", weight: 4, is_prized: true },
    NewPortions { cut: "Ribs", weight: 10 },
    NewPortions { cut: "Neck", weight: 6 },
    NewPortions { cut: "Shoulder", weight: 20 },
    NewPortions { cut: "Hindquarter", weight: 40 },
  ])

  cast
}

// ## What people type

pub fn oryx(date: Str = "2027-03-01") -> HarvestDetails {
  HarvestDetails {
    animals: "Oryx",
    date: time.Date.parse(date) else panic("that's a date"),
    permit: "P-17",
  }
}

pub fn ribs(weight: Weight) -> NewPortions { NewPortions { cut: "Ribs", weight } }

pub fn liver(weight: Weight) -> NewPortions {
  NewPortions { cut: "Liver", weight, is_prized: true }
}

pub fn livers(count: Size) -> List<NewPortions> { List.filled(count, liver(2)) }

// Each line is a portion's number and the weight that arrived.
pub fn report(lines: [(Int, ArrivedWeight)], note: Str = "") -> Report {
  Report { lines: lines.map(((number, arrived)) => Line { number, arrived }), note }
}

// ## What a ranger does

// Returns the new draft's id.
pub fn Cast.enter(self, portions: [NewPortions]) -> Text {
  id = @ranger.send(Server.drafts.start(oryx()))
  for portion in portions { @ranger.send(Server.drafts.add_portions(id, portion)) }
  id
}

pub fn Cast.plan(self, portions: [NewPortions]) -> Plan {
  @ranger.send(Server.offers.proposal(@enter(portions))).plan
}

// The villages that these portions would go to, if they were offered now.
pub fn Cast.proposed(self, portions: [NewPortions]) -> List<Text> {
  @ranger.send(Server.offers.proposal(@enter(portions))).offers.map(it => it.village)
}

// Returns the harvest's number.
pub fn Cast.offer(self, portions: [NewPortions]) -> Int {
  @ranger.send(Server.offers.make(Seen.of(@plan(portions))))
}

// Offers a harvest of this many livers. Returns the villages that they went to, in order, with a *
// for each that makes up a turn.
pub fn Cast.offer_cuts(self, count: Size) -> Text {
  @bo.send(Server.harvests.one(@offer(livers(count)))).offers
    .map(it => if it.makes_up_turn { "{it.village}*" } else { it.village })
    .join(" ")
}

pub fn Cast.proposal_to_pass_on(self, harvest_number: Int) -> Proposal<waiting.Plan> {
  @ranger.send(Server.waiting.one(harvest_number)).proposal else panic("there's a proposal")
}

// Returns where each portion went, as in "Neck to East", in the order that they were decided.
pub fn Cast.pass_on(self, harvest_number: Int) -> List<Text> {
  shown = @proposal_to_pass_on(harvest_number)
  @ranger.send(Server.waiting.pass_on(Seen.of(shown.plan)))
  shown.offers.map(it => "{it.portion.cut} to {it.village}")
}

// ## What a representative does

fn Cast.representative(self, village_id: Int) -> TestClient {
  [copy @nora, copy @ann, copy @bo][village_id - 1]
}

// This hands back the village's newest delivery from that harvest.
pub fn Cast.hand_back(self, harvest_number: Int, village_id: Int) {
  person = @representative(village_id)
  theirs = person.send(Server.deliveries.to_village(village_id))
  round = theirs.first_where(it => it.harvest_number == harvest_number)?.round else 0
  person.send(
    Server.deliveries.hand_back(harvest_number, village_id, "The river is up", round: round)
  )
}

pub fn Cast.confirm(self, harvest_number: Int, village_id: Int, arrived: Report, round: Int = 0) {
  @representative(village_id)
    .send(Server.deliveries.confirm(harvest_number, village_id, arrived, round: round))
}

// ## What the committee does

pub fn Cast.change_village(self, id: Int, change: fn(edit Details)) {
  was = copy @chair.send(Server.villages.list())[id - 1].details
  var now = copy was
  change(edit now)
  _ = @chair.send(Server.villages.update(id, Edit.of(was, now)))
}

pub fn Cast.pause(self, id: Int) {
  @change_village(id, it => { it.is_paused = true })
}

pub fn Cast.resume(self, id: Int) {
  @change_village(id, it => { it.is_paused = false })
}

// It has 5 households, and no representative. Returns its id.
pub fn Cast.add_village(self, name: Name) -> Int {
  @chair.send(Server.villages.add(Details { name, households: 5 }))
}

pub fn Cast.start_dry_season(self) { @chair.send(Server.seasons.start(Seen.of(1), "Dry season")) }

// ## What a member reads

pub fn Cast.figures(self, season: Int? = none) -> Overview {
  @bo.send(Server.overview.of_season(season)) else panic("a season has started")
}

// These go in the order that the villages were added.
pub fn Cast.kilograms(self) -> List<Kg> {
  @figures().shares.sorted_by(it => it.id).map(it => it.kg)
}

pub fn Cast.line(self) -> List<Text> { @figures().rotation.map(it => it.village) }

// Gives each village that the line shows as owed, whether or not it's paused, and how many turns.
pub fn Cast.owed(self) -> List<(Text, Int)> {
  season = @figures()
  (season.rotation + season.paused_in_line)
    .filter(it => it.owed > 0)
    .map(it => (it.village, it.owed))
}

// This is of the village's newest delivery.
pub fn Cast.status(self, village_id: Int) -> Status {
  @bo.send(Server.deliveries.to_village(village_id))[0].status
}
