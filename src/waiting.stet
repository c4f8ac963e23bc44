// Portions that were handed back, which wait for a ranger to pass them on or write them off.
import calls
import server/backend { Tx, User }
import ./access
import ./record
import ./sharing { Portion }
import ./state { Harvest, Reason, State }
import ./whereabouts

// Nothing waits once a season has ended.
fn portions_of(db: State, number: Int, harvest: Harvest) -> List<Portion> {
  if harvest.season != db.current_season() { return [] }
  whereabouts.waiting(harvest, whereabouts.moves_of(db, number))
}

// A portion is never edited, so its number says what was seen.
export mutation write_off(
  user: User,
  edit db: State,
  edit tx: Tx,
  harvest_number: Int,
  numbers: List<Int>,
  reason: Reason,
) {
  waiting = portions_of(db, harvest_number, access.harvest_to_pass_on(db, user, harvest_number))
  if numbers.first_where(number => not waiting.any(it => it.number == number)) is some(gone) {
    fail calls.invalid("Portion {gone} isn't waiting. Someone may have just dealt with it.")
  }

  portions = waiting.filter(it => numbers.has(it.number))
  if portions.is_empty() {
    fail calls.invalid("Choose at least one portion.", field: "numbers")
  }

  text: Text =
    "Wrote off meat from harvest {harvest_number}: {record.describe(portions)} (“{reason}”)."
  whereabouts.add_move(edit db, tx, harvest_number, :written_off(portions, reason))
  record.write(edit db, tx, text)
}
