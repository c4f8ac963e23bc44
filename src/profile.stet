// A person's own name and phone number.
import calls { Edit }
import server/backend { Tx, User }
import server/private_rows { Private }
import ./access
import ./account
import ./record
import ./state { Phone, State, UserName }

pub data Profile { name: UserName, phone: Phone? }

export query mine(user: User, db: State) -> Profile { profile_of(db, user) }

export mutation update(user: User, edit db: State, edit tx: Tx, change: Edit<Profile>) -> Profile {
  saved = profile_of(db, user)
  profile = change.over(saved)
  db.names.put(user.id, profile.name)
  match profile.phone {
    some(phone) => db.phones.put(user.id, Private(user.id, phone))
    none => db.phones.remove(user.id)
  }

  // The record and the receipts show people's current names, so a new name mustn't hide anyone.
  if profile.name != saved.name and access.is_member(user) {
    record.write(edit db, tx, "Changed their name from {saved.name} to {profile.name}.")
  }

  profile
}

fn profile_of(db: State, user: User) -> Profile {
  Profile { name: account.name_of(db, user.id), phone: access.phone(db, user, user.id) }
}
