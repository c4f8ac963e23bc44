// A small conservancy for the scenes to share.
import calls { Edit, Seen }
import time
import server/scenarios { TestClient }
import ../share/measures { ArrivedWeight, Weight }
import ./account { signed_in }
import ./deliveries { Line, Report }
import ./drafts { NewPortions }
import ./offers { Plan }
import ./people { invited }
import ./seasons
import ./state { HarvestDetails }
import ./villages { Details }

// Ann represents East (village 1, of 10 households), and Bo represents West (village 2, of 20).
// Nobody represents North (village 3, of 40).
pub data Cast { chair: TestClient, ranger: TestClient, ann: TestClient, bo: TestClient }

pub fn set_up() -> Cast {
  (chair, (ann, ann_id), (bo, bo_id)) = (signed_in("admin"), invited("Ann"), invited("Bo"))
  _ = chair.send(Server.villages.add(Details {
    name: "East",
    households: 10,
    representative_id: ann_id,
  }))

  _ = chair.send(Server.villages.add(Details {
    name: "West",
    households: 20,
    representative_id: bo_id,
  }))

  _ = chair.send(Server.villages.add(Details { name: "North", households: 40 }))
  chair.send(Server.seasons.start(Seen.of(0), "Wet season"))
  Cast { chair, ranger: invited("Rudi", :ranger).0, ann, bo }
}

pub fn oryx(date: Str = "2027-03-01") -> HarvestDetails {
  HarvestDetails {
    animals: "Oryx",
    date: time.Date.parse(date) else panic("that's a date"),
    permit: "P-17",
  }
}

pub fn ribs(weight: Weight) -> NewPortions { NewPortions { cut: "Ribs", weight } }

pub fn liver(weight: Weight) -> NewPortions {
  NewPortions { cut: "Liver", weight, is_prized: true }
}

// Each line is a portion's number and the weight that arrived.
pub fn report(lines: [(Int, ArrivedWeight)], note: Str = "") -> Report {
  Report { lines: lines.map(((number, arrived)) => Line { number, arrived }), note }
}

// Returns the new draft's id.
pub fn Cast.enter(self, portions: [NewPortions]) -> Text {
  id = @ranger.send(Server.drafts.start(oryx()))
  for portion in portions { @ranger.send(Server.drafts.add_portions(id, portion)) }
  id
}

pub fn Cast.plan(self, portions: [NewPortions]) -> Plan {
  @ranger.send(Server.offers.proposal(@enter(portions))).plan
}

// The villages that these portions would go to, if they were offered now.
pub fn Cast.proposed(self, portions: [NewPortions]) -> List<Text> {
  @ranger.send(Server.offers.proposal(@enter(portions))).offers.map(it => it.village)
}

// Returns the harvest's number.
pub fn Cast.offer(self, portions: [NewPortions]) -> Int {
  @ranger.send(Server.offers.make(Seen.of(@plan(portions))))
}

pub fn Cast.change_village(self, id: Int, change: fn(edit Details)) {
  was = copy @chair.send(Server.villages.list())[id - 1].details
  var now = copy was
  change(edit now)
  _ = @chair.send(Server.villages.update(id, Edit.of(was, now)))
}
