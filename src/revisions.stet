// A mutation is passed a view back, and refuses if any of it has changed. A tap may arrive after a
// change has been undone, so each view also has a `revision`, which is a count that never goes
// back. This file says which changes each one counts.
//
// A place's view has its party's and its offer's inside it, so their changes count for it too.
import ./person { Person }
import ./place { Offer, Place }
import ./state { State }

// Its edits, moves, call-offs and puttings back, but nothing that happens to its places.
pub fn of_party(db: State, party_id: Str) -> Int {
  db.events.count_by(it => it.about_party, party_id)
}

// Every line at this party about a mark of its holder's, or about a place that was going from them
// to someone else. Losing a place is such a line, so it's higher if the place comes back to them.
// No other server is sent this, since it would tell them of offers and marks.
pub fn of_place(db: State, place: Place) -> Int {
  db.events.count_by(it => it.about_place, (place.party_id, place.holder_id))
}

// How often this holder has asked this stand-in at this party. A stand-in isn't sent the place's
// revision, so for them this tells an offer from an earlier one that has ended.
pub fn of_offer(db: State, place: Place, offer: Offer) -> Int {
  db.events.count_by(it => it.offered, (place.party_id, place.holder_id, offer.stand_in_id))
}

// Each time that they're put on the list, taken off it or made a caterer. The list has no history
// to count, so this one is saved, and `people.set_listing` raises it.
pub fn of_account(person: Person) -> Int { person.revision }
