// What has to be true of all the saved rows together. This is only for proofs, and calls none of
// the code that it judges. changes.stet does the same for one change.
import ./place { Place }
import ./state { State }

// Every place has a party, and nobody has two places at the same time.
pub spec fn is_valid(db: State) -> Bool {
  every id: Text { has_party(db, id) and is_only_place(db, id) }
}

pub proof fn a_new_state_is_valid(now: Moment) {
  claim is_valid(State {}) and relies_on_the_listed(State {}, now)
  claim has_no_mark_called_off(State {})
}

spec fn has_party(db: State, place_id: Str) -> Bool {
  if db.places.row(place_id) is some(place) {
    db.parties.row(place.party_id) is not none
  } else {
    true
  }
}

// Its holder has no other place at the same time.
pub spec fn is_only_place(db: State, place_id: Str) -> Bool {
  place = db.places.row(place_id) else return true
  every id: Text {
    id == place_id or not is_held_during(db, id, place.holder_id, place.party_id)
  }
}

pub spec fn is_held_during(db: State, place_id: Str, person_id: Str, party_id: Str) -> Bool {
  db.places.row(place_id) is some(place)
    and place.holder_id == person_id
    and are_at_once(db, place.party_id, party_id)
}

// Both parties are going ahead, and the later begins before either has ended.
pub spec fn are_at_once(db: State, party_id: Str, other_id: Str) -> Bool {
  db.parties.row(party_id) is some(one)
    and db.parties.row(other_id) is some(other)
    and not (one.is_called_off or other.is_called_off)
    and (one.starts <= other.starts < one.ends or other.starts <= one.starts < other.ends)
}

// Whoever holds a place at a party to come, or has been offered one, is on the list.
pub spec fn relies_on_the_listed(db: State, now: Moment) -> Bool {
  every id: Text {
    if db.places.row(id) is some(place) and is_to_come(db, place, now) {
      is_listed(db, place.holder_id)
        and (place.offer is not some(offer) or is_listed(db, offer.stand_in_id))
    }
  }
}

// Each change keeps that true at its own time, and this carries it on to the next change.
pub proof fn waiting_keeps_reliance(db: State, now: Moment, later: Moment) {
  require now <= later and relies_on_the_listed(db, now)
  claim relies_on_the_listed(db, later)
}

pub spec fn is_to_come(db: State, place: Place, now: Moment) -> Bool {
  db.parties.row(place.party_id) is some(party) and not party.is_called_off and now < party.starts
}

pub spec fn is_open_offer(db: State, place_id: Str, person_id: Str, now: Moment) -> Bool {
  db.places.row(place_id) is some(place)
    and place.offer?.stand_in_id == person_id
    and is_to_come(db, place, now)
}

pub spec fn is_listed(db: State, person_id: Str) -> Bool {
  db.people.row(person_id)?.listing == :listed
}

// The rule and `State.has_marks` both count marks by an index, and this doesn't rely on it.
pub spec fn has_no_mark_called_off(db: State) -> Bool {
  every id: Text {
    if db.places.row(id) is some(place) and place.mark is not none {
      db.parties.row(place.party_id)?.is_called_off == false
    }
  }
}
