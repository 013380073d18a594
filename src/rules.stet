// What may happen to one row in one change. `State.rules` holds every mutation to these. They're
// written apart from the mutations, so that one slip can't change both.
import ./party { Party }
import ./place { Place }
import ./state { State }

// Once a party has begun or is called off, all that can happen to it is being called off.
pub fn party_stays_fixed(was: Party?, now_is: Party?, now: Moment) -> Bool {
  earlier = was else return true
  later = now_is else return false
  earlier.stage(now) == :upcoming or later == Party { ..earlier, is_called_off: true }
}

fn is_upcoming(db: State, place: Place, now: Moment) -> Bool {
  db.parties.get(place.party_id)?.stage(now) == :upcoming
}

// A place stays at its party, and can only be added, removed or given to someone else beforehand.
pub fn holder_stays_fixed(db: State, was: Place?, now_is: Place?, now: Moment) -> Bool {
  match (was, now_is) {
    (some(earlier), some(later)) => earlier.party_id == later.party_id
      and (earlier.holder_id == later.holder_id or is_upcoming(db, earlier, now))
    (some(place), none) | (none, some(place)) => is_upcoming(db, place, now)
    (none, none) => true
  }
}

pub fn is_marked_fairly(
  db: State,
  was: Place?,
  now_is: Place?,
  is_caterer: Bool,
  now: Moment,
) -> Bool {
  later = now_is else return true
  has_begun = db.parties.get(later.party_id)?.stage(now) == :begun
  later.mark == was?.mark or (is_caterer and (has_begun or later.mark is none))
}
