// The conservancy that the scenes about handing back, passing on and writing off begin with.
import calls { Seen }
import server/scenarios { TestClient }
import ../share/measures { Households, Kg }
import ./account { signed_in }
import ./conservancy { Cast }
import ./deliveries
import ./drafts { NewPortions }
import ./overview { Overview }
import ./people { invited }
import ./seasons
import ./state { Name }
import ./villages { Details }
import ./waiting { Proposal }

pub const north = 1
pub const east = 2
pub const west = 3

// Nora represents North, Ann represents East, and Bo represents West. Harvest 1 has sent this, and
// nothing is confirmed:
//
//   North   10 households   1 Fillet (prized) 4 kg, 2 Ribs 10 kg, 3 Neck 6 kg
//   East    10 households   4 Shoulder 20 kg
//   West    20 households   5 Hindquarter 40 kg
pub fn after_one_harvest() -> Cast {
  cast = before_any_harvest()
  _ = cast.offer([
    NewPortions { cut: "Fillet", weight: 4, is_prized: true },
    NewPortions { cut: "Ribs", weight: 10 },
    NewPortions { cut: "Neck", weight: 6 },
    NewPortions { cut: "Shoulder", weight: 20 },
    NewPortions { cut: "Hindquarter", weight: 40 },
  ])

  cast
}

pub fn before_any_harvest() -> Cast {
  chair = signed_in("admin")
  places: List<(Name, Households, Text)> = [
    ("North", 10, "Nora"), ("East", 10, "Ann"), ("West", 20, "Bo"),
  ]
  for (name, households, person) in places {
    details = Details { name, households, representative_id: invited(person).1 }
    _ = chair.send(Server.villages.add(details))
  }

  chair.send(Server.seasons.start(Seen.of(0), "Wet season"))
  _ = invited("Rudi", :ranger)
  everyone()
}

pub fn everyone() -> Cast {
  Cast {
    chair: signed_in("admin"),
    ranger: signed_in("Rudi"),
    ann: signed_in("Ann"),
    bo: signed_in("Bo"),
  }
}

pub fn representative(village_id: Int) -> TestClient {
  signed_in(["Nora", "Ann", "Bo"][village_id - 1])
}

// This hands back the village's newest delivery from that harvest.
pub fn hand_back(harvest_number: Int, village_id: Int) {
  person = representative(village_id)
  theirs = person.send(Server.deliveries.to_village(village_id))
  round = theirs.first_where(it => it.harvest_number == harvest_number)?.round else 0
  person.send(
    Server.deliveries.hand_back(harvest_number, village_id, "The river is up", round: round)
  )
}

pub fn proposal(cast: Cast, harvest_number: Int) -> Proposal {
  cast.ranger.send(Server.waiting.one(harvest_number)).proposal else panic("there's a proposal")
}

// Returns where each portion went, as in "Neck to East", in the order that they were decided.
pub fn pass_on(cast: Cast, harvest_number: Int) -> List<Text> {
  shown = proposal(cast, harvest_number)
  cast.ranger.send(Server.waiting.pass_on(Seen.of(shown.plan)))
  shown.offers.map(it => "{it.portion.cut} to {it.village}")
}

pub fn figures(cast: Cast, season: Int? = none) -> Overview {
  cast.bo.send(Server.overview.of_season(season)) else panic("a season has started")
}

// These go in the order that the villages were added.
pub fn kilograms(cast: Cast) -> List<Kg> {
  figures(cast).shares.sorted_by(it => it.id).map(it => it.kg)
}

pub fn line(cast: Cast) -> List<Text> { figures(cast).rotation.map(it => it.village) }
