// What may happen to one row in one change. `State.rules` holds every mutation to these. They're
// written apart from the mutations, so that one slip can't change both.
import ./party { Party }
import ./place { Offer, Place }
import ./sponsors
import ./state { State }

// Once a party has begun or is called off, all that can happen to it is being called off.
pub fn party_stays_fixed(was: Party?, now_is: Party?, now: Moment) -> Bool {
  earlier = was else return true
  later = now_is else return false
  earlier.stage(now) == :upcoming or later == Party { ..earlier, is_called_off: true }
}

fn is_upcoming(db: State, place: Place, now: Moment) -> Bool {
  db.parties.get(place.party_id)?.stage(now) == :upcoming
}

// A place stays at its party, and can only be added, removed or given to someone else beforehand.
pub fn holder_stays_fixed(db: State, was: Place?, now_is: Place?, now: Moment) -> Bool {
  match (was, now_is) {
    (some(earlier), some(later)) => earlier.party_id == later.party_id
      and (earlier.holder_id == later.holder_id or is_upcoming(db, earlier, now))
    (some(place), none) | (none, some(place)) => is_upcoming(db, place, now)
    (none, none) => true
  }
}

pub fn is_marked_fairly(
  db: State,
  was: Place?,
  now_is: Place?,
  is_caterer: Bool,
  now: Moment,
) -> Bool {
  later = now_is else return true
  has_begun = db.parties.get(later.party_id)?.stage(now) == :begun
  later.mark == was?.mark or (is_caterer and (has_begun or later.mark is none))
}

// The holder makes an offer, and the stand-in accepts it. Either of them or a caterer can end it.
pub fn is_offered_fairly(was: Place?, now_is: Place?, user_id: Str, is_caterer: Bool) -> Bool {
  later = now_is else return true
  if later.offer == was?.offer { return true }
  earlier = was else return false
  (is_holder, is_stand_in) = (earlier.holder_id == user_id, earlier.offer?.stand_in_id == user_id)
  match later.offer {
    none => is_holder or is_stand_in or is_caterer
    some(offer) if offer.is_accepted => is_stand_in
      and earlier.offer == Offer { ..offer, is_accepted: false }
    some(offer) => is_holder and earlier.offer is none and offer.stand_in_id != user_id
  }
}

pub fn changes_hands_fairly(
  db: State,
  was: Place?,
  now_is: Place?,
  user_id: Str,
  is_caterer: Bool,
) -> Bool {
  (some(earlier), some(later)) = (was, now_is) else return true
  if later.holder_id == earlier.holder_id { return true }

  is_to_stand_in = earlier.offer?.stand_in_id == later.holder_id
  is_approved = is_caterer and is_to_stand_in and earlier.offer?.is_accepted == true
  is_direct =
    is_to_stand_in and later.holder_id == user_id and sponsors.is_trusted(db, earlier.holder_id)
  is_rebooked = is_caterer and later.sponsor_id is none
  later.offer is none and (is_approved or is_direct or is_rebooked)
}

pub fn has_right_sponsor(was: Place?, now_is: Place?, is_caterer: Bool) -> Bool {
  later = now_is else return true
  earlier = was else return later.sponsor_id is none
  if later.holder_id == earlier.holder_id { return later.sponsor_id == earlier.sponsor_id }
  later.sponsor_id == earlier.holder_id or (is_caterer and later.sponsor_id is none)
}
