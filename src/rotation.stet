// The line for prized cuts, as members see it. sharing.stet decides its order.
import time
import ./history
import ./ledger
import ./sharing { Ledger }
import ./state { PrizedCut, State }

// A village's place in the line for prized cuts, the last of its cuts that wasn't lost, how many
// turns it's owed, and how many of its cuts from any season are lost.
pub data Place { key village_id: Int, village: Text, last: LastCut?, owed: Int, lost: Int }
pub data LastCut { cut: Text, date: time.Date }

pub spec fn has_true_losses(db: State, line: [Place]) -> Bool {
  every it in line { it.lost == history.lost_count(db, it.village_id) }
}

// Gives the villages that are in line, and then those that are paused but are owed turns or have
// lost cuts.
pub fn places(db: State) -> (List<Place>, List<Place>) {
  claim has_true_losses(db, result.0) and has_true_losses(db, result.1)

  (current, cuts) = (ledger.current(db), ledger.prized_cuts(db))
  (last, lost) = (last_cuts(db, cuts), ledger.only_lost(db, cuts))
  paused = db.villages.all().to_list().filter(((_, village)) => village.is_paused)
  (
    current.rotation().map(standing => place(db, current, last, lost, standing.village_id)),
    paused
      .map(((id, _)) => place(db, current, last, lost, id))
      .filter(it => it.owed > 0 or it.lost > 0),
  )
}

fn place(
  db: State,
  current: Ledger,
  last: Map<Int, LastCut>,
  lost: [PrizedCut],
  village_id: Int,
) -> Place {
  Place {
    village_id,
    village: db.village(village_id).name,
    last: last.get(village_id),
    owed: current.turns_owed(village_id),
    lost: lost.count(cut => cut.delivery.village_id == village_id),
  }
}

// Gives each village's newest cut that isn't lost, if it has any.
fn last_cuts(db: State, cuts: [PrizedCut]) -> Map<Int, LastCut> {
  var last = Map<Int, LastCut>()
  for _, cut in reverse cuts {
    if last.has(cut.delivery.village_id) or ledger.is_lost(db, cut) { continue }
    date = db.harvests.read(cut.delivery.harvest_number, it => it.details.date)
      else panic("a harvest is never removed")
    last[cut.delivery.village_id] = LastCut { cut: cut.portion.cut, date }
  }

  last
}
