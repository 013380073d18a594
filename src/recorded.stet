// What one change has to do to the history. This is only for proofs, and calls none of the code
// that it judges.
//
// Every change ends with a loop that may add lines, and the prover can't follow a rule's search of
// the changed rows through that. So each rule that asks for a line has a claim here of the same
// name, which says as much in terms of all the rows.
import ./event { Happening }
import ./place { Place }
import ./state { State }

// No line is changed or removed.
pub spec fn keeps_history(before: State, after: State) -> Bool {
  every id: Text {
    before.events.row(id) is none or identical(after.events.row(id), before.events.row(id))
  }
}

// An offer that returns when a late step is taken back isn't a new one.
pub spec fn offers_are_recorded(before: State, after: State) -> Bool {
  every id: Text {
    was = before.places.row(id)
    if after.places.row(id) is some(place)
        and place.offer is some(offer)
        and was?.offer is none
        and was?.late_step is none {
      has_line(
        before,
        after,
        place.party_id,
        :between(:offered, place.holder_id, offer.stand_in_id),
        none,
        none,
      )
    }
  }
}

// Only a rebooking leaves no sponsor, and the history says which it was.
pub spec fn new_holders_are_recorded(before: State, after: State) -> Bool {
  every id: Text {
    if before.places.row(id) is some(was)
        and after.places.row(id) is some(place)
        and was.holder_id != place.holder_id
        and was.late_step is none
        and place.late_step is none {
      (party_id, from, to) = (place.party_id, was.holder_id, place.holder_id)
      if place.sponsor_id is none {
        has_line(before, after, party_id, :between(:rebooked, from, to), none, none)
      } else {
        has_line(before, after, party_id, :between(:approved, from, to), none, none)
          or has_line(before, after, party_id, :between(:handed_over, from, to), none, none)
      }
    }
  }
}

// Whoever gains or loses the place is told, and so is a sponsor who is freed or counts again.
pub spec fn late_steps_are_told(before: State, after: State) -> Bool {
  every id: Text {
    (was, row) = (before.places.row(id), after.places.row(id))
    (was?.late_step is not none or tells_of_late_step(before, after, row))
      and (row?.late_step is not none or tells_of_taking_back(before, after, was))
  }
}

spec fn tells_of_late_step(before: State, after: State, row: Place?) -> Bool {
  place = row else return true
  (party_id, came) = (place.party_id, place.holder_id)
  match place.late_step {
    none => true
    some(:called_in) => has_line(before, after, party_id, :to_person(:called_in, came), came, none)
    some(:came_instead(earlier_sponsor_id, _)) => place.sponsor_id is some(asker)
      and has_line(before, after, party_id, :between(:came_instead, asker, came), asker, came)
      and (earlier_sponsor_id is not some(id)
        or has_line(before, after, party_id, :to_person(:freed_as_sponsor, id), id, none))
  }
}

spec fn tells_of_taking_back(before: State, after: State, was: Place?) -> Bool {
  place = was else return true
  (party_id, came) = (place.party_id, place.holder_id)
  match place.late_step {
    none => true
    some(:called_in) =>
      has_line(before, after, party_id, :to_person(:call_in_taken_back, came), came, none)
    some(:came_instead(earlier_sponsor_id, _)) => place.sponsor_id is some(asker)
      and has_line(before, after, party_id, :between(:taken_back, came, asker), asker, came)
      and (earlier_sponsor_id is not some(id)
        or has_line(before, after, party_id, :to_person(:sponsor_again, id), id, none))
  }
}

// Each party whose hours differ has a new line of history, which gives both and reaches everyone.
pub spec fn moves_are_told(before: State, after: State) -> Bool {
  every id: Text {
    if before.parties.row(id) is some(was)
        and after.parties.row(id) is some(party)
        and (was.starts != party.starts or was.ends != party.ends) {
      any line_id: Text {
        before.events.row(line_id) is none
          and after.events.row(line_id) is some(line)
          and line.party_id == id
          and line.what is :moved(from, to, _)
          and (from.starts, from.ends, to.starts, to.ends)
            == (was.starts, was.ends, party.starts, party.ends)
          and has_all_concerned(line.told, before, id)
      }
    }
  }
}

// Each party that's back on has a new line of history that says so, and reaches everyone.
pub spec fn putting_back_is_told(before: State, after: State) -> Bool {
  every id: Text {
    if before.parties.row(id)?.is_called_off == true
        and after.parties.row(id)?.is_called_off == false {
      any line_id: Text {
        before.events.row(line_id) is none
          and after.events.row(line_id) is some(line)
          and line.party_id == id
          and line.what == :to_party(:put_back)
          and has_all_concerned(line.told, before, id)
      }
    }
  }
}

// These people include each holder, sponsor and stand-in at the party.
pub spec fn has_all_concerned(people: [Text], db: State, party_id: Str) -> Bool {
  every id: Text {
    if db.places.row(id) is some(place) and place.party_id == party_id {
      people.has(place.holder_id)
        and (place.sponsor_id is not some(sponsor_id) or people.has(sponsor_id))
        and (place.offer is not some(offer) or people.has(offer.stand_in_id))
    }
  }
}

// The party's history has this new line, addressed to whichever of the two people are given.
spec fn has_line(
  before: State,
  after: State,
  party_id: Str,
  what: Happening,
  one: Text?,
  other: Text?,
) -> Bool {
  any line_id: Text {
    before.events.row(line_id) is none
      and after.events.row(line_id) is some(line)
      and line.party_id == party_id
      and line.what == what
      and (one is not some(id) or line.told.has(id))
      and (other is not some(other_id) or line.told.has(other_id))
  }
}
