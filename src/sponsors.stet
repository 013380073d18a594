// A sponsor's record. It isn't saved, but is read from the places, so correcting a mark corrects
// it.
part proofs/sponsors

import ./place { Place }
import ./state { State }
import ./trust { Outcome }

// What a record should be, with no index: a result for each marked place that they sponsor.
pub spec fn record_of(db: State, sponsor_id: Str) -> [Outcome] {
  sponsored_ids(db, sponsor_id).filter_map(id => outcome_at(db, id))
}

spec fn sponsored_ids(db: State, sponsor_id: Str) -> [Text] {
  db.places.contents().keys().filter(id => db.places.row(id)?.sponsor_id == sponsor_id)
}

// How each stand-in did, for the marked places that this person was the last to pass on.
pub fn outcomes_of(db: State, sponsor_id: Str) -> List<Outcome> {
  // A result is on its sponsor's record, and on nobody else's.
  claim every id: Text {
    if db.places.row(id) is some(place)
        and place.sponsor_id == sponsor_id
        and outcome_of(db, place) is some(outcome) {
      result.has(outcome)
    }
  }

  claim every outcome in result {
    any id: Text {
      db.places.row(id) is some(place)
        and place.sponsor_id == sponsor_id
        and outcome_of(db, place) == outcome
    }
  }

  // It's there just once.
  claim is_permutation(result, record_of(db, sponsor_id))

  ids = db.places.all_with_key(it => it.sponsor, sponsor_id).keys()
  spec sponsored = sponsored_ids(db, sponsor_id)
  prove ids.all_distinct(id => id)
  prove sponsored.all_distinct(id => id)
  prove every id in ids { sponsored.has(id) }
  prove every id in sponsored { ids.has(id) }
  proof permutation_filter_map(ids, sponsored, id => outcome_at(db, id))
  ids.filter_map(id => outcome_at(db, id))
}

fn outcome_at(db: State, place_id: Str) -> Outcome? {
  claim result == if db.places.row(place_id) is some(place) { outcome_of(db, place) } else { none }

  outcome_of(db, try db.places.get(place_id))
}

fn outcome_of(db: State, place: Place) -> Outcome? {
  claim (result is not none) == (place.mark is not none and db.parties.has(place.party_id))
  claim if result is some(outcome) {
    outcome.came != (place.mark == :no_show)
      and db.parties.row(place.party_id)?.starts == outcome.at
  }

  (mark, party) = (try place.mark, try db.parties.get(place.party_id))
  Outcome { at: party.starts, came: mark is :came }
}

pub fn is_trusted(db: State, sponsor_id: Str) -> Bool {
  // The rules and `handovers.accept` both call this, so only this claim would notice a mistake in
  // it.
  claim result == trust.is_earned(record_of(db, sponsor_id))

  trust.is_trusted(outcomes_of(db, sponsor_id))
}

// What the page is sent. `last_three` is latest first.
pub data Standing { last_three: List<Bool>, is_trusted: Bool }

pub fn Standing.new(db: State, sponsor_id: Str) -> Standing {
  claim result.is_trusted == trust.is_earned(record_of(db, sponsor_id))
  claim result.is_trusted == (result.last_three == [true, true, true])

  outcomes = outcomes_of(db, sponsor_id)
  Standing { last_three: trust.last_three(outcomes), is_trusted: trust.is_trusted(outcomes) }
}
