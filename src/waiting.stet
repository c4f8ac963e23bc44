// Portions that were handed back, which wait for a ranger to pass them on or write them off.
import calls { Seen }
import server/backend { Tx, User }
import ./access
import ./history
import ./ledger
import ./proposals { Proposal }
import ./record
import ./sharing { Ledger, Offer, Portion }
import ./state { Harvest, HarvestDetails, Reason, State }
import ./whereabouts

// Nothing waits once a season has ended.
fn portions_of(db: State, number: Int, harvest: Harvest) -> List<Portion> {
  if harvest.season != db.current_season() { return [] }
  whereabouts.waiting(number, harvest, whereabouts.moves_of(db, number))
}

pub data ListedWaiting { key harvest_number: Int, details: HarvestDetails, portions: List<Portion> }

export query list(user: User, db: State) -> List<ListedWaiting> {
  access.check_may_pass_on(user)
  ledger.with_waiting(db).map(number => {
    harvest = access.harvest(db, user, number)
    ListedWaiting {
      harvest_number: number,
      details: harvest.details,
      portions: portions_of(db, number, harvest),
    }
  })
}

// ## Passing on

// What a ranger agrees to by passing on.
pub data Plan { key harvest_number: Int, destinations: List<(Portion, Int)> }

// There's no proposal if nothing waits, or if every village is left out.
pub data ShownWaiting {
  details: HarvestDetails,
  portions: List<Portion>,
  handed_back_by: List<Text>,
  paused: List<Text>,
  proposal: Proposal<Plan>?,
}

export query one(user: User, db: State, harvest_number: Int) -> ShownWaiting {
  harvest = access.harvest_to_pass_on(db, user, harvest_number)
  portions = portions_of(db, harvest_number, harvest)
  current = ledger.for_passing_on(db, harvest_number)
  villages = access.villages(db, user)
  ShownWaiting {
    details: harvest.details,
    portions,
    handed_back_by: villages.filter(it => current.left_out.has(it.0)).map(it => Text(it.1.name)),
    paused: villages.filter(it => it.1.is_paused).map(it => Text(it.1.name)),
    proposal: proposal_for(db, harvest_number, current, portions),
  }
}

fn proposal_for(
  db: State,
  harvest_number: Int,
  current: Ledger,
  portions: [Portion],
) -> Proposal<Plan>? {
  if portions.is_empty() or not current.has_a_taker() { return none }
  proposed = sharing.propose(current, portions)
  proposals.of(db, current, proposed, plan_of(harvest_number, proposed))
}

fn plan_of(harvest_number: Int, proposed: [Offer]) -> Plan {
  Plan { harvest_number, destinations: proposals.destinations(proposed) }
}

// The server works the offers out again, so nothing that the browser sends can choose a village.
export mutation pass_on(user: User, edit db: State, edit tx: Tx, seen: Seen<Plan>) {
  claim if succeeds and (old db).is_valid() { history.is_fair_change(old db, db) }

  // What's saved is the plan that the ranger saw.
  claim if succeeds {
    db.moves.row(db.moves.size()) is some(move)
      and move.harvest_number == seen.value.harvest_number
      and move.offers().map(it => (it.portion, it.to.village_id)) == seen.value.destinations
  }

  number = seen.value.harvest_number
  harvest = access.harvest_to_pass_on(db, user, number)
  portions = portions_of(db, number, harvest)
  if portions.is_empty() {
    fail calls.invalid("Nothing from harvest {number} is waiting now.")
  }

  current = ledger.for_passing_on(db, number)
  if not current.has_a_taker() {
    fail calls.invalid("Every village is paused, or has handed back some of this harvest.")
  }

  proposed = sharing.propose(current, portions)
  proposals.check_unchanged(seen, plan_of(number, proposed))

  proof history.proposal_is_fair_passing(db, current, number, harvest, proposed)
  whereabouts.add_move(edit db, tx, number, harvest, :passed_on(proposed))
}

// ## Writing off

// A portion is never edited, so its number says what was seen.
export mutation write_off(
  user: User,
  edit db: State,
  edit tx: Tx,
  harvest_number: Int,
  numbers: List<Int>,
  reason: Reason,
) {
  claim if succeeds and (old db).is_valid() { history.is_fair_change(old db, db) }

  harvest = access.harvest_to_pass_on(db, user, harvest_number)
  waiting = portions_of(db, harvest_number, harvest)
  if numbers.first_where(number => not waiting.any(it => it.number == number)) is some(gone) {
    fail calls.invalid("Portion {gone} isn't waiting. Someone may have just dealt with it.")
  }

  portions = waiting.filter(it => numbers.has(it.number))
  if portions.is_empty() {
    fail calls.invalid("Choose at least one portion.", field: "numbers")
  }

  text: Text =
    "Wrote off meat from harvest {harvest_number}: {record.describe(portions)} (“{reason}”)."
  whereabouts.add_move(edit db, tx, harvest_number, harvest, :written_off(portions, reason))
  record.write(edit db, tx, text)
}
