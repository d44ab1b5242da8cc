// Signing in, and a user's own account.
import calls
import server/backend { Password, Session, User }
import ../share/who { Who }
import ./access
import ./roles { Role }
import ./state { database, State }

pub type UserName = state.UserName

pub fn who(db: State, id: Str) -> Who { Who { id, name: db.names.get(id) else "" } }

// By user id.
pub type Addresses = Map<Text, Text>

// Every screen asks for these, so an engineer is given none in place of a refusal.
export query addresses(user: User) -> Addresses {
  claim if succeeds and user.role < Role.supervisor.rank() { result.is_empty() }

  if not access.is_supervisor(user) { return Map() }
  Map.of(database.members().list().items, member => (member.id, member.name))
}

pub data Me { id: Text, who: Who, role: Role, is_supervisor: Bool }

export query me(user: User, db: State) -> Me {
  Me {
    id: user.id,
    who: who(db, user.id),
    role: roles.with_rank(user.role),
    is_supervisor: access.is_supervisor(user),
  }
}

// Prototypes are confidential, so nobody creates their own account: a supervisor invites them, in
// people.stet. The page never calls this. It's here to tell anyone who does why they can't join.
export mutation join(
  edit _session: Session,
  name: UserName,
  email: Text,
  password: Password,
  code: Text?,
) by anyone {
  safe to repeat

  // A call has fields of these names. Without them, it would be refused as malformed instead.
  _ = (name, email, password, code)
  fail calls.forbidden("You need an invitation to join.")
}

export mutation sign_in(edit session: Session, email: Text, password: Password) by anyone {
  safe to repeat

  backend.sign_in(edit session, email, password, database)
}

export mutation change_password(
  edit session: Session,
  user: User,
  old_password: Password,
  new_password: Password,
) {
  backend.change_password(edit session, user, old_password, new_password, database, (_, _) => {})
}
