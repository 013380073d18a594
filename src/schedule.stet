// Who is working when.
import calls
import ./party { longest_party }
import ./state { State }

// How many places someone holds during a party, counting any at that party itself.
pub fn places_during(db: State, person_id: Str, party_id: Str) -> Int {
  wanted = db.party(party_id)
  nearby =
    db.parties.all_by(it => it.starts).from(wanted.starts - longest_party).before(wanted.ends)
  overlapping = nearby.keys().filter(id => db.party(id).overlaps(wanted))
  overlapping.sum(id => db.places.count_by(it => it.party_and_holder, (id, person_id)))
}

// Someone who is booked for this party and for another at the same time.
pub fn double_booked(db: State, party_id: Str) -> Text? {
  holders = db.places.all_with_key(it => it.party, party_id).map(row => row.value().holder_id)
  holders.first_where(id => places_during(db, id, party_id) > 1)
}

pub fn has_place_to_come(db: State, person_id: Str, now: Moment) -> Bool {
  held = db.places.all_with_key(it => it.holder, person_id).values()
  held.any(place => db.party(place.party_id).stage(now) == :upcoming)
}

// Refuses anyone who can't be given a place at this party.
pub fn check_free(db: State, person_id: Str, party_id: Str) {
  if not db.is_listed(person_id) { fail calls.invalid("That person isn't on the list.") }
  if places_during(db, person_id, party_id) > 0 {
    fail calls.invalid("{db.name_of(person_id)} already has a place at that time.")
  }
}

// A stand-in can't say yes to two people for the same time, even while the caterer is deciding.
pub fn check_may_accept(db: State, person_id: Str, party_id: Str, now: Moment) {
  if not db.is_listed(person_id) { fail calls.forbidden("You aren't on the list.") }
  if places_during(db, person_id, party_id) > 0 {
    fail calls.invalid("You already have a place at that time.")
  }

  wanted = db.party(party_id)
  offered = db.places.all_with_key(it => it.stand_in, person_id).values()
  promised = offered.filter(it => it.offer?.is_accepted == true).map(it => db.party(it.party_id))
  if promised.any(party => party.stage(now) == :upcoming and party.overlaps(wanted)) {
    fail calls.invalid("You've already accepted another place at that time.")
  }
}
