// Who may do what. Queries and mutations ask these functions, and don't test the user themselves.
// An export that's only for supervisors says so by taking `Staff`.
import server/backend { User }
import ./roles { Role }

pub fn is_supervisor(user: User) -> Bool { user.role >= Role.supervisor.rank() }
