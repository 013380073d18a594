// What may happen to one row in one change. `State.rules` holds every mutation to these. They're
// written apart from the mutations, so that one slip can't change both.
import ./party { Party }

// Once a party has begun or is called off, all that can happen to it is being called off.
pub fn party_stays_fixed(was: Party?, now_is: Party?, now: Moment) -> Bool {
  earlier = was else return true
  later = now_is else return false
  earlier.stage(now) == :upcoming or later == Party { ..earlier, is_called_off: true }
}
