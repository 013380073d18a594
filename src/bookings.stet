// How a caterer fills a party's places.
import calls { Seen }
import server/backend { Staff, Tx }
import ./access
import ./history
import ./place { Place }
import ./recorded
import ./schedule
import ./shown { PlaceView }
import ./state { State }
import ./valid

// If any of them can't be booked, none is.
export mutation book(
  staff: Staff,
  edit db: State,
  edit tx: Tx,
  party_id: Text,
  person_ids: List<Text>,
) {
  _ = access.any_party(db, staff, party_id)
  access.check_upcoming(db, party_id, tx.now)
  for holder_id in person_ids {
    invariant recorded.keeps_history(old db, db)
    invariant every id: Text {
      db.places.row(id) == (old db).places.row(id)
        or ((old db).places.row(id) is none
          and db.places.row(id) is some(place)
          and place == Place { party_id, holder_id: place.holder_id })
    }

    schedule.check_free(db, holder_id, party_id)
    booked = Place { party_id, holder_id }
    db.places.insert(tx.new_id(), booked)
    history.record_holder(edit db, edit tx, booked, :booked)
  }
}

export mutation give_to(
  staff: Staff,
  edit db: State,
  edit tx: Tx,
  seen: Seen<PlaceView>,
  holder_id: Text,
) {
  saved = access.place_to_arrange(db, staff, seen, tx.now)
  party_id = saved.party_id
  if holder_id == saved.holder_id { fail calls.invalid("That place is already theirs.") }

  // A rebooking has no sponsor, so this would keep a stand-in off the record of whoever sent them.
  if saved.offer is some(offer) and offer.is_accepted and offer.stand_in_id == holder_id {
    (stand_in, sponsor) = (db.name_of(holder_id), db.name_of(saved.holder_id))
    fail calls.invalid(
      "{stand_in} has agreed to stand in for {sponsor}. Approve that, or refuse it first."
    )
  }

  schedule.check_free(db, holder_id, party_id)
  db.places.put(seen.value.id, Place { party_id, holder_id })
  record_ended_offer(edit db, edit tx, saved)
  history.record_new_holder(edit db, edit tx, saved, :rebooked, holder_id)
}

// For a party that needs fewer servers than were booked, or that can't go back on with this one.
export mutation remove(staff: Staff, edit db: State, edit tx: Tx, seen: Seen<PlaceView>) {
  saved = access.place_to_remove(db, staff, seen, tx.now)
  db.places.remove(seen.value.id)
  record_ended_offer(edit db, edit tx, saved)
  history.record_holder(edit db, edit tx, saved, :removed)
}

fn record_ended_offer(edit db: State, edit tx: Tx, saved: Place) {
  offer = saved.offer else return
  history.record_handover(edit db, edit tx, saved, :overtaken, offer.stand_in_id)
}
