// A sponsor's record. It isn't saved, but is read from the places, so correcting a mark corrects
// it.
import ./state { State }
import ./trust { Outcome }

// How each stand-in did, for the marked places that this person was the last to pass on.
pub fn outcomes_of(db: State, sponsor_id: Str) -> List<Outcome> {
  sponsored = db.places.all_with_key(it => it.sponsor, sponsor_id).values()
  marked = sponsored.filter(place => place.mark is not none)
  marked.map(place => Outcome { at: db.party(place.party_id).starts, came: place.mark == :came })
}

pub fn is_trusted(db: State, sponsor_id: Str) -> Bool {
  trust.is_trusted(outcomes_of(db, sponsor_id))
}
