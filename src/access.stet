// Who may do what. Queries and mutations ask these functions, and don't test the user themselves.
// An export that's only for supervisors says so by taking `Staff`.
import calls
import server/backend { User }
import ./roles { Role }
import ./state { Part, State }

pub fn is_supervisor(user: User) -> Bool { user.role >= Role.supervisor.rank() }

// Everyone in the lab may see every part.
pub fn part(db: State, id: Str) -> Part {
  db.parts.get(id) else fail calls.not_found("There's no such part. It may have been deleted.")
}
