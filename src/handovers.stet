// Passing a place on. Its holder offers it, the stand-in accepts, and then it's theirs: at once if
// the holder is trusted, and otherwise when a caterer approves.
import calls { Seen }
import server/backend { Staff, Tx }
import ./access
import ./changes
import ./event { HandoverStep }
import ./history
import ./party { Note }
import ./place { most_offers, Offer, Place }
import ./recorded
import ./schedule
import ./shown { PlaceView }
import ./sponsors
import ./state { State }
import ./trust
import ./valid

export mutation offer(
  edit db: State,
  edit tx: Tx,
  seen: Seen<PlaceView>,
  stand_in_id: Text,
  note: Note,
) {
  saved = access.own_place(db, tx, seen)
  if saved.offer is not none {
    fail calls.invalid("You've already offered this place. Withdraw that offer first.")
  }

  if stand_in_id == saved.holder_id { fail calls.invalid("You can't stand in for yourself.") }
  schedule.check_free(db, stand_in_id, saved.party_id)
  asked = db.events.count_by(it => it.offered, (saved.party_id, saved.holder_id, stand_in_id))
  if asked >= most_offers {
    fail calls.invalid(
      "You've asked {db.name_of(stand_in_id)} {asked} times for this party. Ask someone else."
    )
  }

  db.places.put(seen.value.id, Place { ..saved, offer: Offer { stand_in_id, note } })
  history.record_handover(edit db, edit tx, saved, :offered, stand_in_id)
}

export mutation withdraw(edit db: State, edit tx: Tx, seen: Seen<PlaceView>) {
  saved = access.own_place(db, tx, seen)
  end_offer(edit db, edit tx, seen.value.id, saved, :withdrawn)
}

// The place is now its stand-in's, and its sponsor is whoever held it.
spec fn is_taken_over(before: State, after: State, id: Str) -> Bool {
  before.places.row(id) is some(was)
    and after.places.row(id) is some(place)
    and was.offer?.stand_in_id == place.holder_id
    and place.sponsor_id == was.holder_id
}

pub type Acceptance = handed_over | awaiting_approval

export mutation accept(edit db: State, edit tx: Tx, seen: Seen<PlaceView>) -> Acceptance {
  // The rules would let every handover wait, and this says that a trusted holder's doesn't.
  claim if succeeds and (old db).places.row(seen.value.id) is some(was) {
    is_direct =
      was.offer?.is_accepted == false and trust.is_earned(sponsors.record_of(old db, was.holder_id))
    (result == :handed_over) == is_direct and is_taken_over(old db, db, seen.value.id) == is_direct
  }

  saved = access.offered_place(db, tx, seen)
  pending = pending_offer(saved)
  if pending.is_accepted { return :awaiting_approval }
  schedule.check_may_accept(db, tx.user_id, saved.party_id, tx.now)
  if sponsors.is_trusted(db, saved.holder_id) {
    db.places.put(seen.value.id, saved.taken_over(pending))
    history.record_new_holder(edit db, edit tx, saved, :handed_over, pending.stand_in_id)
    :handed_over
  } else {
    db.places.put(seen.value.id, Place { ..saved, offer: Offer { ..pending, is_accepted: true } })
    history.record_handover(edit db, edit tx, saved, :accepted, pending.stand_in_id)
    :awaiting_approval
  }
}

// This is also how a stand-in backs out while the caterer is deciding.
export mutation decline(edit db: State, edit tx: Tx, seen: Seen<PlaceView>) {
  saved = access.offered_place(db, tx, seen)
  end_offer(edit db, edit tx, seen.value.id, saved, :declined)
}

export mutation approve(staff: Staff, edit db: State, edit tx: Tx, seen: Seen<PlaceView>) {
  claim if succeeds { is_taken_over(old db, db, seen.value.id) }

  saved = access.place_to_arrange(db, staff, seen, tx.now)
  pending = pending_offer(saved)
  Offer { stand_in_id, is_accepted, .. } = pending
  if not is_accepted {
    fail calls.invalid("{db.name_of(stand_in_id)} hasn't accepted yet.")
  }

  // They may have been booked elsewhere since they accepted.
  schedule.check_free(db, stand_in_id, saved.party_id)
  db.places.put(seen.value.id, saved.taken_over(pending))
  history.record_new_holder(edit db, edit tx, saved, :approved, stand_in_id)
}

export mutation refuse(staff: Staff, edit db: State, edit tx: Tx, seen: Seen<PlaceView>) {
  saved = access.place_to_arrange(db, staff, seen, tx.now)
  end_offer(edit db, edit tx, seen.value.id, saved, :refused)
}

// For someone who is leaving the list, so that nobody goes on waiting for their answer.
pub fn end_offers_to(edit db: State, edit tx: Tx, person_id: Str) {
  claim recorded.keeps_history(old db, db)

  ids = db.places.all_with_key(it => it.stand_in, person_id).keys()
  for done, id in ids {
    invariant every other: Text {
      if valid.is_open_offer(db, other, person_id, tx.now) { ids[done..].has(other) }
    }

    invariant every other: Text {
      if db.places.row(other) is some(place) {
        (old db).places.row(other) is some(was)
          and (place == was or place == Place { ..was, offer: none })
      }
    }

    invariant every other: Text { db.places.has(other) == (old db).places.has(other) }
    invariant if valid.is_valid(old db) { valid.is_valid(db) }
    invariant recorded.keeps_history(old db, db)

    saved = db.places.get(id) else continue
    if db.party(saved.party_id).stage(tx.now) is :upcoming {
      end_offer(edit db, edit tx, id, saved, :stand_in_left)
    }
  }
}

// For a party that has moved, since a stand-in only agreed to its old day and hours.
pub fn ask_again(edit db: State, edit tx: Tx, party_id: Str) {
  ids = db.places.all_with_key(it => it.party, party_id).keys()
  for done, id in ids {
    invariant every other: Text {
      if db.places.row(other) is some(place)
          and place.party_id == party_id
          and place.offer?.is_accepted == true {
        ids[done..].has(other)
      }
    }

    invariant every other: Text {
      if db.places.row(other) is some(place) {
        (old db).places.row(other) is some(was)
          and (place == was or (was.party_id == party_id and place == was.unanswered()))
      }
    }

    invariant recorded.keeps_history(old db, db)

    saved = db.places.get(id) else continue
    if saved.offer is some(offer) and offer.is_accepted {
      db.places.put(id, saved.unanswered())
      history.record_handover(edit db, edit tx, saved, :asked_again, offer.stand_in_id)
    }
  }
}

// For a party that's back on. A stand-in may have made other plans since they said yes, and an
// offer to one who has left the list ends, as it would have then.
pub fn reopen_offers(edit db: State, edit tx: Tx, party_id: Str) {
  ids = db.places.all_with_key(it => it.party, party_id).keys()
  for done, id in ids {
    invariant every other: Text {
      if (old db).places.row(other) is some(was) {
        db.places.row(other)
          == if ids[..done].has(other) {
            Place { ..was, offer: changes.reopened(old db, was.offer) }
          } else {
            was
          }
      } else {
        db.places.row(other) is none
      }
    }

    invariant recorded.keeps_history(old db, db)

    saved = db.places.get(id) else continue
    pending = saved.offer else continue
    if not db.is_listed(pending.stand_in_id) {
      end_offer(edit db, edit tx, id, saved, :stand_in_left)
    } else if pending.is_accepted {
      db.places.put(id, saved.unanswered())
      history.record_handover(edit db, edit tx, saved, :reopened, pending.stand_in_id)
    }
  }
}

fn pending_offer(saved: Place) -> Offer {
  saved.offer else fail calls.invalid("That place isn't on offer.")
}

fn end_offer(edit db: State, edit tx: Tx, id: Str, saved: Place, step: HandoverStep) {
  history.record_handover(edit db, edit tx, saved, step, pending_offer(saved).stand_in_id)
  db.places.put(id, Place { ..saved, offer: none })
}
