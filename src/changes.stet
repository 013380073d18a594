// What has to be true of one change, which goes from `before` to `after`. This is only for proofs,
// and calls none of the code that it judges. valid.stet does the same for all the rows.
import ./place { Offer, Place }
import ./state { State }
import ./valid

// ## The list

// Everyone who had a name still has it, spelled as it was.
pub spec fn keeps_names(before: State, after: State) -> Bool {
  every id: Text {
    if before.people.row(id) is some(was) { after.people.row(id)?.name == was.name }
  }
}

// ## Putting a party back on

// Turnout and sponsor records are worked out from these, so none of those can differ either.
pub spec fn keeps_holders_sponsors_and_marks(before: State, after: State) -> Bool {
  every id: Text {
    (was, row) = (before.places.row(id), after.places.row(id))
    (row?.party_id, row?.holder_id, row?.sponsor_id, row?.mark)
      == (was?.party_id, was?.holder_id, was?.sponsor_id, was?.mark)
  }
}

pub spec fn touches_only_party(before: State, after: State, party_id: Str) -> Bool {
  every id: Text {
    (id == party_id or after.parties.row(id) == before.parties.row(id))
      and (before.places.row(id)?.party_id == party_id
        or after.places.row(id) == before.places.row(id))
  }
}

pub spec fn has_reopened_offers(before: State, after: State, party_id: Str) -> Bool {
  every id: Text {
    if before.places.row(id) is some(was) and was.party_id == party_id {
      after.places.row(id)?.offer == reopened(before, was.offer)
    }
  }
}

// An offer waits for its stand-in again, with its note, unless they're off the list.
pub spec fn reopened(db: State, was: Offer?) -> Offer? {
  offer = was else return none
  if valid.is_listed(db, offer.stand_in_id) { Offer { ..offer, is_accepted: false } } else { none }
}

// ## Notes

// A holder has the note of the offer that brought them the place, for as long as they hold it, and
// never has anyone else's. Taking a late step back is left to `is_undoable_step`.
pub spec fn keeps_notes_with_their_stand_ins(before: State, after: State) -> Bool {
  every id: Text {
    was = before.places.row(id)
    if after.places.row(id) is some(place)
        and (was?.late_step is none or place.late_step is not none) {
      has_right_note(was, place)
    }
  }
}

spec fn has_right_note(row: Place?, place: Place) -> Bool {
  match row {
    some(was) if was.holder_id == place.holder_id => holders_note(place) == holders_note(was)
    some(was) if place.sponsor_id is not none =>
      was.offer?.stand_in_id == place.holder_id and was.offer?.note == holders_note(place)
    else => holders_note(place) == ""
  }
}

// The note that came with a place, wherever that's kept. `Place.sponsors_note` has to agree.
pub spec fn holders_note(place: Place) -> Text {
  match place.late_step {
    some(:came_instead(_, note)) => note
    some(:called_in) | none => place.timely_note
  }
}

// ## Marks

// Who was responsible for a place at reporting time, and who was its sponsor then. For one that was
// called in, there's nobody.
spec fn answerable(row: Place?) -> (Text?, Text?) {
  place = row else return (none, none)
  match place.late_step {
    none => (place.holder_id, place.sponsor_id)
    some(:came_instead(earlier_sponsor_id, _)) => (place.sponsor_id, earlier_sponsor_id)
    some(:called_in) => (none, none)
  }
}

// From reporting time on, no change alters who those two were, and a no-show falls on nobody else.
pub spec fn blames_only_the_answerable(before: State, after: State, now: Moment) -> Bool {
  every id: Text {
    (was, row) = (before.places.row(id), after.places.row(id))
    if has_begun(before, was, now) or has_begun(before, row, now) {
      answerable(row) == answerable(was)
        and (row?.mark != :no_show or (row?.holder_id, row?.sponsor_id) == answerable(was))
    }
  }
}

spec fn has_begun(db: State, row: Place?, now: Moment) -> Bool {
  row is some(place) and db.parties.row(place.party_id) is some(party) and party.starts <= now
}

// ## Late steps

// The roster, the pay, turnout and sponsor records are all worked out from the places and parties.
spec fn touches_only_place(before: State, after: State, place_id: Str) -> Bool {
  every id: Text {
    (id == place_id or after.places.row(id) == before.places.row(id))
      and after.parties.row(id) == before.parties.row(id)
  }
}

// This place had a late step made, and what it keeps is enough to say just what the row was.
pub spec fn is_undoable_step(before: State, after: State, id: Str) -> Bool {
  after.places.row(id) is some(place)
    and is_late_step_from(place, before.places.row(id))
    and touches_only_place(before, after, id)
}

spec fn is_late_step_from(place: Place, row: Place?) -> Bool {
  match place.late_step {
    none => false
    some(:called_in) => row is none
    some(:came_instead(earlier_sponsor_id, note)) => row is some(was)
      and (was.party_id, was.timely_note) == (place.party_id, place.timely_note)
      and was.holder_id == place.sponsor_id
      and was.sponsor_id == earlier_sponsor_id
      and was.offer == Offer { stand_in_id: place.holder_id, note, is_accepted: true }
      and was.mark is none
      and was.late_step is none
  }
}
