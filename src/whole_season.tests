// A season of a realistic size, which is also the one to take screenshots of.
import calls { Seen }
import time
import server/scenarios { TestClient, move_clock }

import ../share/measures { Households, Kg, Weight }
import ./account { signed_in }
import ./arrivals { Line, Report }
import ./conservancy { add_represented }
import ./deliveries
import ./drafts { NewPortions }
import ./main { play }
import ./offers
import ./overview
import ./people { invited }
import ./seasons
import ./state { Animals, HarvestDetails, Name }

const represented: List<(Name, Households, Text)> = [
  ("Otjikondavirongo", 46, "Uerihepa"),
  ("Okatumba", 28, "Kavezeri"),
  ("Ombombo", 63, "Maria"),
  ("Otjomatemba", 19, "Tjipuiko"),
  ("Omuramba", 37, "Selma"),
  ("Okovasiona", 12, "Johannes"),
]

const hunts: List<(Animals, Int)> = [
  ("1 oryx", 1), ("2 kudu", 2), ("1 eland", 3), ("6 springbok", 1), ("2 mountain zebra", 2),
  ("2 oryx", 2),
]

pub data People { chair: TestClient, ranger: TestClient, member: TestClient }

// The last harvest is left unconfirmed.
pub fn play_season() -> People {
  (chair, ranger) = (signed_in("admin"), invited("Petrus", :ranger).0)
  representatives = represented.map(((name, households, person)) => {
    add_represented(chair, name, households, person)
  })

  chair.send(Server.seasons.start(Seen.of(0), "2027 season"))
  for i, hunt in hunts {
    if i > 0 {
      for at, client in representatives {
        confirm_all(client, at + 1, is_short: i == 5 and at == 0)
      }
    }

    move_clock(48h)
    plan = ranger.send(Server.offers.proposal(enter_hunt(ranger, i, hunt.0, hunt.1))).plan
    _ = ranger.send(Server.offers.make(Seen.of(plan)))
  }

  People { chair, ranger, member: representatives[1] }
}

pub fn enter_hunt(ranger: TestClient, index: Int, animals: Animals, size: Int) -> Text {
  date = time.Date.of(2027, 3, 1 + 2 * index) else panic("that's in March")
  id = ranger.send(Server.drafts.start(HarvestDetails {
    animals,
    date,
    permit: "MEFT-27/0{41 + index}",
  }))

  cuts: List<(Name, Int)> = [
    ("Fillet", 31), ("Hindquarter", 412), ("Shoulder", 233), ("Ribs", 148), ("Neck", 96),
  ]
  for (cut, tenths) in cuts {
    weight = Weight.of(Kg.units(tenths + index * 7)) else panic("that's a weight")
    new = NewPortions { cut, weight, count: size, is_prized: cut == "Fillet" }
    ranger.send(Server.drafts.add_portions(id, new))
  }

  id
}

fn confirm_all(representative: TestClient, village_id: Int, is_short: Bool) {
  for delivery in representative.send(Server.deliveries.to_village(village_id)) {
    if not delivery.may_confirm { continue }
    var report = Report {
      lines: delivery.portions.map(it => Line { number: it.number, arrived: it.weight }),
    }

    if is_short {
      report.lines[0].arrived -= 2
      report.note = "Some had spoiled by the time the truck got through."
    }

    representative.send(Server.deliveries.confirm(delivery.harvest_number, village_id, report))
  }
}

test "a whole season accounts for all of its meat" with scenarios {
  play(() => {
    season = play_season().member.send(Server.overview.of_season(none)) else panic("it has started")

    // There were 11 sets of cuts at 92 kg, 29 steps up of 3.5 kg, and 2 kg that spoiled.
    expect season.shares.sum(it => it.kg) == 1_111.5
    expect season.shares.map(it => it.prized_cuts).sorted() == [1, 2, 2, 2, 2, 2]

    // These were worked out apart from the app, with exact fractions.
    expect season.shares.sorted_by(it => it.id).map(it => it.kg.units)
      == [2411, 1524, 3343, 1086, 1980, 771]
    expect season.spread?.evenness == 81
  })
}
