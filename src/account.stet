// Joining, signing in, and a user's own account.
import calls
import server/backend { Password, Session, User }
import ../share/joining { anyone_may_join }
import ./access
import ./account_mail
import ./state { database, State }
import ./whereabouts

pub type UserName = state.UserName

pub fn name_of(db: State, user_id: Str) -> UserName {
  db.names.get(user_id) else "Someone who has left"
}

// Who is signed in, and what the page should offer them.
pub data Me {
  name: UserName,
  is_member: Bool,
  is_ranger: Bool,
  is_committee: Bool,
  village: MyVillage?,
}

// The village that they represent, and how many of its deliveries they have yet to confirm.
pub data MyVillage { id: Int, name: Text, awaited: Int }

export query me(user: User, db: State) -> Me {
  Me {
    name: name_of(db, user.id),
    is_member: access.is_member(user),
    is_ranger: access.is_ranger(user),
    is_committee: access.is_committee(user),
    village: my_village(db, user),
  }
}

fn my_village(db: State, user: User) -> MyVillage? {
  (id, village) = try access.own_village(db, user)
  harvests = access.harvests(db, user)
  awaited = harvests.sum(((number, harvest)) => {
    moves = whereabouts.moves_of(db, number)
    whereabouts.awaited(db, number, harvest, moves).count(it => it.village_id == id)
  })

  MyVillage { id, name: village.name, awaited }
}

// The page calls this twice: the first call mails a code, and the second brings it. Without that, a
// stranger could take someone's address, and be let in by a committee that goes by it. The
// function that's passed last runs in the transaction that adds the user. It can refuse them or
// save rows.
export mutation join(
  edit session: Session,
  name: UserName,
  email: Text,
  password: Password,
  code: Text?,
) by anyone {
  safe to repeat

  if not anyone_may_join { fail calls.forbidden("You need an invitation to join.") }
  account_mail.check_can_send()
  backend.sign_up_with_code(edit session, email, password, code, database, (draft, user) => {
    draft.state.names.insert(user.id, name)
  })
}

export mutation sign_in(edit session: Session, email: Text, password: Password) by anyone {
  safe to repeat

  backend.sign_in(edit session, email, password, database)
}

export mutation change_password(
  edit session: Session,
  user: User,
  old_password: Password,
  new_password: Password,
) {
  backend.change_password(edit session, user, old_password, new_password, database, (_, _) => {})
}
