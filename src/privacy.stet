// Proves that an engineer's standing limit makes no difference to what another engineer is told, in
// a reply or a refusal. Nothing calls this code. Add a function for each new query that reads one.
import server/backend { Now, User }
import server/private_rows { Reader }
import ./engineers
import ./limits
import ./overview
import ./plans
import ./roles { Role }
import ./state { State }

type Outcome<T, E> = replied(T) | refused(E)

fn outcome<T, E>(ask: fn() -> T fails E) -> Outcome<T, E> {
  :replied(ask() catch refusal { return :refused(refusal) })
}

// Whether the two are the same, but for the limits of other engineers.
spec fn look_alike(a: State, b: State, user: User) -> Bool {
  user.role < Role.supervisor.rank()
    and identical(b, State { ..a, limits: b.limits })
    and identical(a.limits.row(user.id), b.limits.row(user.id))
}

proof fn same_allowance(a: State, b: State, user: User, engineer: Reader, now: Moment) {
  about look_alike(a, b, user), limits.allowance(a, engineer, now)
  claim if look_alike(a, b, user) and engineer.owner == user.id {
    identical(limits.allowance(a, engineer, now), limits.allowance(b, engineer, now))
  }
}

pub fn is_hidden_in_an_engineer(
  a: State,
  b: State,
  user: User,
  now: Now,
  id: Text,
) -> ProofOnly<Bool> fails nothing {
  claim result

  (first, second) =
    (outcome(() => engineers.one(user, a, now, id)), outcome(() => engineers.one(user, b, now, id)))
  proof_only(not look_alike(a, b, user) or identical(first, second))
}

pub fn is_hidden_in_their_own_allowance(a: State, b: State, user: User, now: Now) -> ProofOnly<Bool>
    fails nothing {
  claim result

  (first, second) = (
    outcome(() => engineers.own_allowance(user, a, now)),
    outcome(() => engineers.own_allowance(user, b, now)),
  )
  proof_only(not look_alike(a, b, user) or identical(first, second))
}

pub fn is_hidden_in_a_report(a: State, b: State, user: User, now: Now, id: Text) -> ProofOnly<Bool>
    fails nothing {
  claim result

  (first, second) =
    (outcome(() => plans.one(user, a, now, id)), outcome(() => plans.one(user, b, now, id)))
  proof_only(not look_alike(a, b, user) or identical(first, second))
}

// The lists are made of these. overview.stet claims which rows they have, and no limit affects
// that.
pub fn is_hidden_in_a_row(a: State, b: State, user: User, now: Now, id: Text) -> ProofOnly<Bool>
    fails nothing {
  claim result

  (first, second) = (
    outcome(() => overview.summary(user, a, now, id)),
    outcome(() => overview.summary(user, b, now, id)),
  )
  proof_only(not look_alike(a, b, user) or identical(first, second))
}
