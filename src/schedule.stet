// Who is working when.
import calls
import ./party { longest_party, Party }
import ./state { State }
import ./valid

// The rules and the mutations both call these, so their claims say exactly what each one finds.

// Whether someone holds a place during a party, counting any at that party itself.
pub fn is_busy(db: State, person_id: Str, party_id: Str, apart_from: Text? = none) -> Bool {
  claim result == any id: Text {
    id != apart_from and valid.is_held_during(db, id, person_id, party_id)
  }

  parties_near(db, party_id)
    .any(id => overlap(db, id, party_id) and has_place_at(db, person_id, id, apart_from))
}

fn parties_near(db: State, party_id: Str) -> List<Text> {
  claim every id: Text {
    if valid.are_at_once(db, id, party_id) { result.has(id) }
  }

  Party { starts, ends, .. } = db.party(party_id)
  db.parties.all_by(it => it.starts).from(starts - longest_party).before(ends).keys()
}

fn overlap(db: State, party_id: Str, other_id: Str) -> Bool {
  claim result == valid.are_at_once(db, party_id, other_id)

  db.party(party_id).overlaps(db.party(other_id))
}

fn has_place_at(db: State, person_id: Str, party_id: Str, apart_from: Text?) -> Bool {
  claim result == any id: Text {
    id != apart_from
      and db.places.row(id) is some(place)
      and place.holder_id == person_id
      and place.party_id == party_id
  }

  ids = db.places.all_with_key(it => it.party_and_holder, (party_id, person_id)).keys()
  ids.any(id => id != apart_from)
}

// Someone who is booked for this party and for another at the same time.
pub fn double_booked(db: State, party_id: Str) -> Text? {
  claim (result is none) == every id: Text {
    if db.places.row(id)?.party_id == party_id { valid.is_only_place(db, id) }
  }

  ids = db.places.all_with_key(it => it.party, party_id).keys()
  db.places.get(try ids.first_where(id => clashes(db, id)))?.holder_id
}

// Whether this place's holder has another at the same time.
pub fn clashes(db: State, place_id: Text) -> Bool {
  claim result != valid.is_only_place(db, place_id)

  place = db.places.get(place_id) else return false
  is_busy(db, place.holder_id, place.party_id, apart_from: place_id)
}

// The other parties where someone has a place during this one, soonest first.
pub fn other_parties_during(db: State, person_id: Str, party_id: Str) -> List<Party> {
  parties_near(db, party_id)
    .filter(
      id => id != party_id and overlap(db, id, party_id) and has_place_at(db, person_id, id, none)
    )
    .map(id => db.party(id))
}

pub fn has_place_to_come(db: State, person_id: Str, now: Moment) -> Bool {
  claim result == any id: Text {
    db.places.row(id) is some(place)
      and place.holder_id == person_id
      and valid.is_to_come(db, place, now)
  }

  db.places.all_with_key(it => it.holder, person_id).keys().any(id => is_to_come(db, id, now))
}

pub fn has_open_offer(db: State, person_id: Str, now: Moment) -> Bool {
  claim result == any id: Text { valid.is_open_offer(db, id, person_id, now) }

  db.places.all_with_key(it => it.stand_in, person_id).keys().any(id => is_to_come(db, id, now))
}

fn is_to_come(db: State, place_id: Str, now: Moment) -> Bool {
  claim result == (db.places.row(place_id) is some(place) and valid.is_to_come(db, place, now))

  db.places.get(place_id) is some(place) and db.party(place.party_id).stage(now) == :upcoming
}

// Refuses anyone who can't be given a place at this party.
pub fn check_free(db: State, person_id: Str, party_id: Str) {
  if not db.is_listed(person_id) { fail calls.invalid("That person isn't on the list.") }
  if is_busy(db, person_id, party_id) {
    fail calls.invalid("{db.name_of(person_id)} already has a place at that time.")
  }
}

// A stand-in can't say yes to two people for the same time, even while the caterer is deciding.
pub fn check_may_accept(db: State, person_id: Str, party_id: Str, now: Moment) {
  if not db.is_listed(person_id) { fail calls.forbidden("You aren't on the list.") }
  if is_busy(db, person_id, party_id) {
    fail calls.invalid("You already have a place at that time.")
  }

  wanted = db.party(party_id)
  offered = db.places.all_with_key(it => it.stand_in, person_id).values()
  promised = offered.filter(it => it.offer?.is_accepted == true).map(it => db.party(it.party_id))
  if promised.any(party => party.stage(now) == :upcoming and party.overlaps(wanted)) {
    fail calls.invalid("You've already accepted another place at that time.")
  }
}
