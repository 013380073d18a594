// What a caterer can still do to a roster once its party has begun.
import calls { Seen }
import server/backend { Staff, Tx }
import ./access
import ./history
import ./schedule
import ./shown { PlaceView }
import ./state { State }

// For a stand-in who had accepted, and who turned up although the handover lapsed.
export mutation came_instead(staff: Staff, edit db: State, edit tx: Tx, seen: Seen<PlaceView>) {
  saved = access.place_on_the_day(db, staff, seen, tx.now)
  lapsed = saved.offer else fail calls.invalid("No handover of that place has lapsed.")
  if not lapsed.is_accepted {
    fail calls.invalid("{db.name_of(lapsed.stand_in_id)} hadn't accepted that place.")
  }

  if saved.mark is not none {
    fail calls.invalid("Clear {db.name_of(saved.holder_id)}'s mark first, by pressing it again.")
  }

  schedule.check_free(db, lapsed.stand_in_id, saved.party_id)
  db.places.put(seen.value.id, saved.filled_by(lapsed))
  history.note_handover(edit db, edit tx, saved, :came_instead, lapsed.stand_in_id)
}
