// Coming instead, calling someone in, and taking either back.
part of rules

pub fn for_late_steps(before: State, after: State, edit tx: Tx) {
  kept_late_steps = tx.keeps_rule(
    "a late step is only made or taken back whole, by a caterer, once its party has begun",
    late_steps_are_fair(before, after, tx),
  )
  proved require kept_late_steps
}

// Nothing else gives a place a late step, or touches one that has it.
inline fn late_steps_are_fair(before: State, after: State, tx: Tx) -> Bool {
  after.places.all_changes(before.places, (_, was, now_is) => {
    if was == now_is or (was?.late_step is none and now_is?.late_step is none) { return true }
    (some(place), _) | (none, some(place)) = (was, now_is) else return true
    is_caterer(tx.role) and stage(before, place, tx) == :begun and is_late_change(was, now_is)
  })
}

fn is_late_change(was: Place?, now_is: Place?) -> Bool {
  is_late_step(was, now_is) or is_taking_back(was, now_is)
}

// It has to leave just the row that the step was made from.
fn is_taking_back(was: Place?, now_is: Place?) -> Bool { is_late_step(now_is, was) }

// Whether one row comes from the other by a late step, and by nothing more.
fn is_late_step(from: Place?, to: Place?) -> Bool {
  later = to else return false
  earlier = from else return later.late_step == :called_in
  lapsed = earlier.offer else return false
  lapsed.is_accepted
    and earlier.mark is none
    and later.party_id == earlier.party_id
    and later.holder_id == lapsed.stand_in_id
    and later.sponsor_id == earlier.holder_id
    and later.timely_note == earlier.timely_note
    and later.late_step == :came_instead(earlier.sponsor_id, lapsed.note)
}
