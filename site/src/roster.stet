// Who is on the list of engineers, which is also whom a limit can be copied from.
import ../../src/engineers { Engineer }
import ../../src/people { Person }

// Someone who is disabled leaves the list.
pub fn listed(everyone: [Engineer], accounts: [Person]) -> List<Engineer> {
  gone = accounts.filter(person => person.is_disabled).map(person => person.id)
  everyone.filter(engineer => not gone.has(engineer.id))
}
