// Marking who turned up.
import calls { Seen }
import server/backend { Staff, Tx }
import ./access
import ./event { PersonStep }
import ./history
import ./place { Mark, Place }
import ./recorded
import ./shown { PlaceView }
import ./state { State }
import ./valid

// Passing none clears a mark that was made by mistake.
export mutation set_mark(
  staff: Staff,
  edit db: State,
  edit tx: Tx,
  seen: Seen<PlaceView>,
  mark: Mark?,
) {
  saved = access.place_on_the_day(db, staff, seen, tx.now)
  if saved.late_step is not none {
    fail calls.invalid("That mark can't be changed. Take back the step that made it.")
  }

  db.places.put(seen.value.id, Place { ..saved, mark })
  step: PersonStep = match mark {
    some(:came) => :came
    some(:no_show) => :no_show
    none => :unmarked
  }

  history.record_holder(edit db, edit tx, saved, step)
}

// Marks the places that the caterer was asked about as Came, and returns how many that was. It
// skips any that has a mark by now, and any where she has to say whether the holder or the stand-in
// came.
export mutation mark_rest(
  staff: Staff,
  edit db: State,
  edit tx: Tx,
  party_id: Text,
  place_ids: List<Text>,
) -> Int {
  claim every id: Text {
    if succeeds and (old db).places.row(id) is some(was) {
      is_plain = was.mark is none and was.offer?.is_accepted != true
      db.places.row(id)
        == if is_plain and place_ids.has(id) { Place { ..was, mark: :came } } else { was }
    }
  }

  _ = access.any_party(db, staff, party_id)
  access.check_begun(db, party_id, tx.now)
  var marked = 0
  for id in place_ids {
    invariant recorded.keeps_history(old db, db)

    saved = access.place_at(db, staff, party_id, id)
    if saved.mark is not none or saved.offer?.is_accepted == true { continue }
    db.places.put(id, Place { ..saved, mark: :came })
    history.record_holder(edit db, edit tx, saved, :came)
    marked += 1
  }

  marked
}

// How often someone has turned up for the places that were theirs on the day.
pub data Turnout { came: Int, missed: Int }

pub fn turnout_of(db: State, person_id: Str) -> Turnout {
  Turnout {
    came: db.places.count_by(it => it.came, person_id),
    missed: db.places.count_by(it => it.missed, person_id),
  }
}
