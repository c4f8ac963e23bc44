// The villages that share the meat, which the committee keeps.
import calls
import unicode
import server/backend { Staff, User }
import ../share/measures { Households }
import ./access
import ./state { Name, State, Village }

// What the committee types about a village.
pub data Details { name: Name, households: Households }

pub data ListedVillage { key id: Int, details: Details }

export query list(user: User, db: State) -> List<ListedVillage> {
  access.villages(db, user).map(((id, village)) => ListedVillage { id, details: details(village) })
}

fn details(village: Village) -> Details {
  Details { name: village.name, households: village.households }
}

export mutation add(_: Staff, edit db: State, new: Details) -> Int {
  id = db.villages.size() + 1
  check_name_is_free(db, id, new.name)
  db.villages.insert(id, Village { name: new.name, households: new.households })
  id
}

// A village that was entered twice would get two shares.
fn check_name_is_free(db: State, id: Int, name: Str) {
  for (other_id, other) in db.villages.all().to_list() {
    if other_id != id and unicode.name_key(other.name) == unicode.name_key(name) {
      fail calls.invalid("There's already a village called {other.name}.", field: "name")
    }
  }
}
