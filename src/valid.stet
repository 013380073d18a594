// What has to be true of all the saved rows together. This is only for proofs, and calls none of
// the code that it judges.
import ./event { Happening }
import ./place { Offer, Place }
import ./state { State }

// Every place has a party, and nobody has two places at the same time.
pub spec fn is_valid(db: State) -> Bool {
  every id: Text { has_party(db, id) and is_only_place(db, id) }
}

pub proof fn a_new_state_is_valid(now: Moment) {
  claim is_valid(State {}) and relies_on_the_listed(State {}, now)
  claim has_no_mark_called_off(State {})
}

spec fn has_party(db: State, place_id: Str) -> Bool {
  if db.places.row(place_id) is some(place) {
    db.parties.row(place.party_id) is not none
  } else {
    true
  }
}

// Its holder has no other place at the same time.
pub spec fn is_only_place(db: State, place_id: Str) -> Bool {
  place = db.places.row(place_id) else return true
  every id: Text {
    id == place_id or not is_held_during(db, id, place.holder_id, place.party_id)
  }
}

pub spec fn is_held_during(db: State, place_id: Str, person_id: Str, party_id: Str) -> Bool {
  db.places.row(place_id) is some(place)
    and place.holder_id == person_id
    and are_at_once(db, place.party_id, party_id)
}

// Both parties are going ahead, and the later begins before either has ended.
pub spec fn are_at_once(db: State, party_id: Str, other_id: Str) -> Bool {
  db.parties.row(party_id) is some(one)
    and db.parties.row(other_id) is some(other)
    and not (one.is_called_off or other.is_called_off)
    and (one.starts <= other.starts < one.ends or other.starts <= one.starts < other.ends)
}

// Whoever holds a place at a party to come, or has been offered one, is on the list.
pub spec fn relies_on_the_listed(db: State, now: Moment) -> Bool {
  every id: Text {
    if db.places.row(id) is some(place) and is_to_come(db, place, now) {
      is_listed(db, place.holder_id)
        and (place.offer is not some(offer) or is_listed(db, offer.stand_in_id))
    }
  }
}

// Each change keeps that true at its own time, and this carries it on to the next change.
pub proof fn waiting_keeps_reliance(db: State, now: Moment, later: Moment) {
  require now <= later and relies_on_the_listed(db, now)
  claim relies_on_the_listed(db, later)
}

pub spec fn is_to_come(db: State, place: Place, now: Moment) -> Bool {
  db.parties.row(place.party_id) is some(party) and not party.is_called_off and now < party.starts
}

pub spec fn is_open_offer(db: State, place_id: Str, person_id: Str, now: Moment) -> Bool {
  db.places.row(place_id) is some(place)
    and place.offer?.stand_in_id == person_id
    and is_to_come(db, place, now)
}

spec fn is_listed(db: State, person_id: Str) -> Bool {
  db.people.row(person_id)?.listing == :listed
}

// The rule and `parties.call_off` both count marks by an index, and this doesn't rely on it.
pub spec fn has_no_mark_called_off(db: State) -> Bool {
  every id: Text {
    if db.places.row(id) is some(place) and place.mark is not none {
      db.parties.row(place.party_id)?.is_called_off == false
    }
  }
}

// Who was responsible for a place at reporting time, and who was its sponsor then. For one that was
// called in, there's nobody.
spec fn answerable(row: Place?) -> (Text?, Text?) {
  place = row else return (none, none)
  match place.late_step {
    none => (place.holder_id, place.sponsor_id)
    some(:came_instead(earlier_sponsor_id, _)) => (place.sponsor_id, earlier_sponsor_id)
    some(:called_in) => (none, none)
  }
}

// From reporting time on, no change alters who those two were, and a no-show falls on nobody else.
pub spec fn blames_only_the_answerable(before: State, after: State, now: Moment) -> Bool {
  every id: Text {
    (was, row) = (before.places.row(id), after.places.row(id))
    if has_begun(before, was, now) or has_begun(before, row, now) {
      answerable(row) == answerable(was)
        and (row?.mark != :no_show or (row?.holder_id, row?.sponsor_id) == answerable(was))
    }
  }
}

spec fn has_begun(db: State, row: Place?, now: Moment) -> Bool {
  row is some(place) and db.parties.row(place.party_id) is some(party) and party.starts <= now
}

// A holder has the note of the offer that brought them the place, for as long as they hold it, and
// never has anyone else's. Taking a late step back is left to `is_undoable_step`.
pub spec fn keeps_notes_with_their_stand_ins(before: State, after: State) -> Bool {
  every id: Text {
    was = before.places.row(id)
    if after.places.row(id) is some(place)
        and (was?.late_step is none or place.late_step is not none) {
      has_right_note(was, place)
    }
  }
}

spec fn has_right_note(row: Place?, place: Place) -> Bool {
  match row {
    some(was) if was.holder_id == place.holder_id => place.sponsors_note() == was.sponsors_note()
    some(was) if place.sponsor_id is not none =>
      was.offer?.stand_in_id == place.holder_id and was.offer?.note == place.sponsors_note()
    else => place.sponsors_note() == ""
  }
}

// The roster, the pay, turnout and sponsor records are all worked out from the places and parties.
pub spec fn changes_only_place(before: State, after: State, place_id: Str) -> Bool {
  every id: Text {
    (id == place_id or after.places.row(id) == before.places.row(id))
      and after.parties.row(id) == before.parties.row(id)
  }
}

// This place had a late step made, and taking that back would give the row as it was, or none.
pub spec fn is_undoable_step(before: State, after: State, id: Str) -> Bool {
  after.places.row(id) is some(place)
    and place.late_step is not none
    and place.taken_back() == before.places.row(id)
    and changes_only_place(before, after, id)
}

// These people include each holder, sponsor and stand-in at the party.
pub spec fn has_all_concerned(people: [Text], db: State, party_id: Str) -> Bool {
  every id: Text {
    if db.places.row(id) is some(place) and place.party_id == party_id {
      people.has(place.holder_id)
        and (place.sponsor_id is not some(sponsor_id) or people.has(sponsor_id))
        and (place.offer is not some(offer) or people.has(offer.stand_in_id))
    }
  }
}

// No line is changed or removed.
pub spec fn keeps_history(before: State, after: State) -> Bool {
  every id: Text {
    before.events.row(id) is none or identical(after.events.row(id), before.events.row(id))
  }
}

// The party's history has this new line, addressed to whichever of the two people are given.
spec fn has_line(
  before: State,
  after: State,
  party_id: Str,
  what: Happening,
  one: Text?,
  other: Text?,
) -> Bool {
  any line_id: Text {
    before.events.row(line_id) is none
      and after.events.row(line_id) is some(line)
      and line.party_id == party_id
      and line.what == what
      and (one is not some(id) or line.told.has(id))
      and (other is not some(other_id) or line.told.has(other_id))
  }
}

// An offer that returns when a late step is taken back isn't a new one.
pub spec fn has_news_of_each_offer(before: State, after: State) -> Bool {
  every id: Text {
    was = before.places.row(id)
    if after.places.row(id) is some(place)
        and place.offer is some(offer)
        and was?.offer is none
        and was?.late_step is none {
      has_line(
        before,
        after,
        place.party_id,
        :between(:offered, place.holder_id, offer.stand_in_id),
        none,
        none,
      )
    }
  }
}

// Only a rebooking leaves no sponsor, and the history says which it was.
pub spec fn has_news_of_each_new_holder(before: State, after: State) -> Bool {
  every id: Text {
    if before.places.row(id) is some(was)
        and after.places.row(id) is some(place)
        and was.holder_id != place.holder_id
        and was.late_step is none
        and place.late_step is none {
      (party_id, from, to) = (place.party_id, was.holder_id, place.holder_id)
      if place.sponsor_id is none {
        has_line(before, after, party_id, :between(:rebooked, from, to), none, none)
      } else {
        has_line(before, after, party_id, :between(:approved, from, to), none, none)
          or has_line(before, after, party_id, :between(:handed_over, from, to), none, none)
      }
    }
  }
}

// Whoever gains or loses the place is told, and so is a sponsor who is freed or counts again.
pub spec fn has_news_of_each_late_step(before: State, after: State) -> Bool {
  every id: Text {
    (was, row) = (before.places.row(id), after.places.row(id))
    (was?.late_step is not none or tells_of_late_step(before, after, row))
      and (row?.late_step is not none or tells_of_taking_back(before, after, was))
  }
}

spec fn tells_of_late_step(before: State, after: State, row: Place?) -> Bool {
  place = row else return true
  (party_id, came) = (place.party_id, place.holder_id)
  match place.late_step {
    none => true
    some(:called_in) => has_line(before, after, party_id, :to_person(:called_in, came), came, none)
    some(:came_instead(earlier_sponsor_id, _)) => place.sponsor_id is some(asker)
      and has_line(before, after, party_id, :between(:came_instead, asker, came), asker, came)
      and (earlier_sponsor_id is not some(id)
        or has_line(before, after, party_id, :to_person(:freed_as_sponsor, id), id, none))
  }
}

spec fn tells_of_taking_back(before: State, after: State, was: Place?) -> Bool {
  place = was else return true
  (party_id, came) = (place.party_id, place.holder_id)
  match place.late_step {
    none => true
    some(:called_in) =>
      has_line(before, after, party_id, :to_person(:call_in_taken_back, came), came, none)
    some(:came_instead(earlier_sponsor_id, _)) => place.sponsor_id is some(asker)
      and has_line(before, after, party_id, :between(:taken_back, came, asker), asker, came)
      and (earlier_sponsor_id is not some(id)
        or has_line(before, after, party_id, :to_person(:sponsor_again, id), id, none))
  }
}

// Each party whose hours differ has a new line of history, which gives both and reaches everyone.
pub spec fn has_news_of_each_move(before: State, after: State) -> Bool {
  every id: Text {
    if before.parties.row(id) is some(was)
        and after.parties.row(id) is some(party)
        and (was.starts != party.starts or was.ends != party.ends) {
      any line_id: Text {
        before.events.row(line_id) is none
          and after.events.row(line_id) is some(line)
          and line.party_id == id
          and line.what is :moved(from, to, _)
          and (from.starts, from.ends, to.starts, to.ends)
            == (was.starts, was.ends, party.starts, party.ends)
          and has_all_concerned(line.told, before, id)
      }
    }
  }
}

// Each party that's back on has a new line of history that says so, and reaches everyone.
pub spec fn has_news_of_each_put_back(before: State, after: State) -> Bool {
  every id: Text {
    if before.parties.row(id)?.is_called_off == true
        and after.parties.row(id)?.is_called_off == false {
      any line_id: Text {
        before.events.row(line_id) is none
          and after.events.row(line_id) is some(line)
          and line.party_id == id
          and line.what == :to_party(:put_back)
          and has_all_concerned(line.told, before, id)
      }
    }
  }
}

// Turnout and sponsor records are worked out from these, so none of those can differ either.
pub spec fn keeps_holders_sponsors_and_marks(before: State, after: State) -> Bool {
  every id: Text {
    (was, row) = (before.places.row(id), after.places.row(id))
    (row?.party_id, row?.holder_id, row?.sponsor_id, row?.mark)
      == (was?.party_id, was?.holder_id, was?.sponsor_id, was?.mark)
  }
}

pub spec fn changes_only_party(before: State, after: State, party_id: Str) -> Bool {
  every id: Text {
    (id == party_id or after.parties.row(id) == before.parties.row(id))
      and (before.places.row(id)?.party_id == party_id
        or after.places.row(id) == before.places.row(id))
  }
}

pub spec fn has_reopened_offers(before: State, after: State, party_id: Str) -> Bool {
  every id: Text {
    if before.places.row(id) is some(was) and was.party_id == party_id {
      after.places.row(id)?.offer == reopened(before, was.offer)
    }
  }
}

// An offer waits for its stand-in again, with its note, unless they're off the list.
pub spec fn reopened(db: State, was: Offer?) -> Offer? {
  offer = was else return none
  if is_listed(db, offer.stand_in_id) { Offer { ..offer, is_accepted: false } } else { none }
}

// Everyone who had a name still has it, spelled as it was.
pub spec fn keeps_names(before: State, after: State) -> Bool {
  every id: Text {
    if before.people.row(id) is some(was) { after.people.row(id)?.name == was.name }
  }
}
