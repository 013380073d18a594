// Marking who came.
part of rules

pub fn for_marks(before: State, after: State, edit tx: Tx) {
  kept_marks = tx.keeps_rule(
    "only a caterer marks, and only for a party that has begun",
    marks_are_fair(before, after, tx),
  )
  proved require kept_marks

  kept_results = tx.keeps_rule(
    "a mark keeps its holder, its sponsor and its party's details",
    results_stay_put(before, after),
  )
  proved require kept_results

  if not tx.skips_proof {
    proved require changes.blames_only_the_answerable(before, after, tx.now)
    proved require if valid.has_no_mark_called_off(before) { valid.has_no_mark_called_off(after) }
  }
}

inline fn marks_are_fair(before: State, after: State, tx: Tx) -> Bool {
  are_in_time = after.places.all_changes(before.places, (_, was, now_is) => {
    later = now_is else return true
    has_begun = stage(before, later, tx) == :begun
    later.mark == was?.mark or (is_caterer(tx.role) and (has_begun or later.mark is none))
  })

  none_is_called_off = after.parties.all_changes(before.parties, (id, _, now_is) => {
    now_is?.is_called_off != true or after.places.count_by(it => it.marked, id) == 0
  })

  are_in_time and none_is_called_off
}

// This doesn't look at the time, so it holds even if the clock is set back.
inline fn results_stay_put(before: State, after: State) -> Bool {
  people_stay = after.places.all_changes(before.places, (_, was, now_is) => {
    was?.mark is none
      or is_taking_back(was, now_is)
      or (now_is?.holder_id == was?.holder_id and now_is?.sponsor_id == was?.sponsor_id)
  })

  parties_stay = after.parties.all_changes(before.parties, (id, was, _) => {
    was is none or before.places.count_by(it => it.marked, id) == 0
  })

  people_stay and parties_stay
}
