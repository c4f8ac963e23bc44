// Seasons. Kilograms per household are counted afresh in each.
import calls { Seen }
import server/backend { Staff, Tx, User }
import ./access
import ./ledger
import ./naming
import ./record
import ./state { Ending, Name, Season, State }

pub data ListedSeason { key number: Int, name: Text, started_at: Moment, ended_at: Moment? }

// Gives the newest first.
export query list(user: User, db: State) -> List<ListedSeason> {
  access.seasons(db, user).reversed().map(((number, season)) => listed(number, season))
}

pub fn listed(number: Int, season: Season) -> ListedSeason {
  ListedSeason {
    number,
    name: season.name,
    started_at: season.started_at,
    ended_at: season.ending?.at,
  }
}

// Ends the current season, if there is one. `current` is the number of the one that the committee
// meant to end, so that two of them can't each start a season.
export mutation start(_: Staff, edit db: State, edit tx: Tx, current: Seen<Int>, name: Name) {
  number = db.current_season()
  current.check_unchanged(number, message: "Someone else has just started a new season.")
  check_nothing_waits(db)
  check_name_is_free(db, name)

  var text = ""
  if db.seasons.get(number) is some(season) {
    if season.ending is not none { panic("the newest season is open") }
    ending = Ending { at: tx.now, villages: db.villages.all().to_list() }
    db.seasons.put(number, Season { ..season, ending })
    text = "Ended {season.name}. "
  }

  db.seasons.insert(number + 1, Season { name, started_at: tx.now })
  record.write(edit db, tx, "{text}Started {name}.")
}

fn check_nothing_waits(db: State) {
  numbers = ledger.with_waiting(db)
  if not numbers.is_empty() {
    harvests = numbers.map(it => "harvest {it}").join(" and ")
    fail calls.invalid("Meat from {harvests} is still waiting. Pass it on or write it off first.")
  }
}

fn check_name_is_free(db: State, name: Str) {
  if db.seasons.all().values().any(it => naming.look_alike(it.name, name)) {
    fail calls.invalid("There's already a season with that name.", field: "name")
  }
}
