// A sponsor's record. It isn't saved, but is read from the places, so correcting a mark corrects
// it.
import ./place { Place }
import ./state { State }
import ./trust { Outcome }

// How each stand-in did, for the marked places that this person was the last to pass on.
pub fn outcomes_of(db: State, sponsor_id: Str) -> List<Outcome> {
  // A result is on its sponsor's record, and on nobody else's.
  claim every id: Text {
    if db.places.row(id) is some(place)
        and place.sponsor_id == sponsor_id
        and outcome_of(db, place) is some(outcome) {
      result.has(outcome)
    }
  }

  claim every outcome in result {
    any id: Text {
      db.places.row(id) is some(place)
        and place.sponsor_id == sponsor_id
        and outcome_of(db, place) == outcome
    }
  }

  sponsored = db.places.all_with_key(it => it.sponsor, sponsor_id).values()
  sponsored.filter_map(place => outcome_of(db, place))
}

fn outcome_of(db: State, place: Place) -> Outcome? {
  claim (result is not none) == (place.mark is not none and db.parties.has(place.party_id))
  claim if result is some(outcome) {
    outcome.came != (place.mark == :no_show)
      and db.parties.row(place.party_id)?.starts == outcome.at
  }

  (mark, party) = (try place.mark, try db.parties.get(place.party_id))
  Outcome { at: party.starts, came: mark is :came }
}

pub fn is_trusted(db: State, sponsor_id: Str) -> Bool {
  trust.is_trusted(outcomes_of(db, sponsor_id))
}

// What the page is sent. `last_three` is latest first.
pub data Standing { last_three: List<Bool>, is_trusted: Bool }

pub fn Standing.new(db: State, sponsor_id: Str) -> Standing {
  outcomes = outcomes_of(db, sponsor_id)
  Standing { last_three: trust.last_three(outcomes), is_trusted: trust.is_trusted(outcomes) }
}
