// What a caterer can still do to a roster once its party has begun.
import calls { Seen }
import fields
import server/backend { Now, Staff, Tx }
import ./access
import ./changes
import ./history
import ./place { Place }
import ./places { Candidate }
import ./schedule
import ./shown { PlaceView }
import ./state { State }
import ./valid

// For a stand-in who had accepted, and who turned up although the handover lapsed.
export mutation came_instead(staff: Staff, edit db: State, edit tx: Tx, seen: Seen<PlaceView>) {
  claim if succeeds { changes.is_undoable_step(old db, db, seen.value.id) }

  saved = access.place_on_the_day(db, staff, seen, tx.now)
  lapsed = saved.offer else fail calls.invalid("No handover of that place has lapsed.")
  if not lapsed.is_accepted {
    fail calls.invalid("{db.name_of(lapsed.stand_in_id)} hadn't accepted that place.")
  }

  if saved.mark is not none {
    fail calls.invalid("Clear {db.name_of(saved.holder_id)}'s mark first, by pressing it again.")
  }

  schedule.check_free(db, lapsed.stand_in_id, saved.party_id)
  db.places.put(seen.value.id, saved.filled_by(lapsed))
  history.record_new_holder(edit db, edit tx, saved, :came_instead, lapsed.stand_in_id)
}

// Someone who is free to be called in. Servers are sent candidates too, so the number is kept
// apart.
pub data Reserve { candidate: Candidate, phone: Text }

pub Reserve is fields.Fields

export query reserves(staff: Staff, db: State, now: Now, party_id: Text) -> List<Reserve> {
  _ = access.any_party(db, staff, party_id)
  access.check_begun(db, party_id, now)
  places.free_for(db, party_id)
    .map(it => Reserve { candidate: it, phone: access.any_phone(db, staff, it.person.id) })
}

export mutation call_in(
  staff: Staff,
  edit db: State,
  edit tx: Tx,
  party_id: Text,
  holder_id: Text,
) {
  claim if succeeds {
    any id: Text {
      changes.is_undoable_step(old db, db, id)
        and db.places.row(id) == Place { party_id, holder_id, mark: :came, late_step: :called_in }
    }
  }

  _ = access.any_party(db, staff, party_id)
  access.check_begun(db, party_id, tx.now)
  schedule.check_free(db, holder_id, party_id)
  added = Place { party_id, holder_id, mark: :came, late_step: :called_in }
  db.places.insert(tx.new_id(), added)
  history.record_holder(edit db, edit tx, added, :called_in)
}

export mutation take_back(staff: Staff, edit db: State, edit tx: Tx, seen: Seen<PlaceView>) {
  // It's a late step with its two states swapped.
  claim if succeeds { changes.is_undoable_step(db, old db, seen.value.id) }

  saved = access.place_on_the_day(db, staff, seen, tx.now)
  if saved.late_step is none {
    fail calls.invalid("That place has no late step to take back.")
  }

  if saved.taken_back() is some(restored) {
    check_may_return(db, restored)
    db.places.put(seen.value.id, restored)
    history.record_return(edit db, edit tx, saved, restored)
  } else {
    db.places.remove(seen.value.id)
    history.record_holder(edit db, edit tx, saved, :call_in_taken_back)
  }
}

fn check_may_return(db: State, restored: Place) {
  refusal = "The place can't go back to {db.name_of(restored.holder_id)}"
  if not db.is_listed(restored.holder_id) { fail calls.invalid("{refusal}, who is off the list.") }
  if schedule.is_busy(db, restored.holder_id, restored.party_id) {
    fail calls.invalid("{refusal}, who has another place at that time.")
  }
}
