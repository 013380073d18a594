// What has to be written in the history, and who has to be told.
part of rules

pub fn for_history(before: State, after: State, edit tx: Tx) {
  kept_history = tx.keeps_rule("the history is never rewritten", history_stays(before, after))
  proved require kept_history

  tx.guard_rule("each offer is in the history", offers_are_recorded(before, after))
  proved require tx.skips_proof or recorded.offers_are_recorded(before, after)

  tx.guard_rule(
    "each change of holder is in the history, which says whether it was a rebooking",
    new_holders_are_recorded(before, after),
  )
  proved require tx.skips_proof or recorded.new_holders_are_recorded(before, after)

  tx.guard_rule(
    "a late step and its taking back are told to everyone concerned",
    late_steps_are_told(before, after),
  )
  proved require tx.skips_proof or recorded.late_steps_are_told(before, after)

  tx.guard_rule(
    "a move is told to each holder, stand-in and sponsor",
    moves_are_told(before, after),
  )
  proved require tx.skips_proof or recorded.moves_are_told(before, after)

  tx.guard_rule(
    "putting a party back on is told to each holder, stand-in and sponsor",
    putting_back_is_told(before, after),
  )
  proved require tx.skips_proof or recorded.putting_back_is_told(before, after)
}

inline fn history_stays(before: State, after: State) -> Bool {
  after.events.all_old_rows(before.events, _ => false)
}

// Offers are counted from the history, so each has to be written there.
inline fn offers_are_recorded(before: State, after: State) -> Bool {
  all_new_offers(before, after, (party_id, from, to) => {
    is_recorded(before, after, party_id, line => line.what == :between(:offered, from, to))
  })
}

// A change of holder that leaves no sponsor has to be written as a rebooking, and no other is.
// `late_steps_are_told` has the lines for a late step.
inline fn new_holders_are_recorded(before: State, after: State) -> Bool {
  after.places.all_changes(before.places, (_, was, now_is) => {
    (some(earlier), some(later)) = (was, now_is) else return true
    (from, to) = (earlier.holder_id, later.holder_id)
    if to == from or is_late_change(was, now_is) { return true }

    is_recorded(before, after, later.party_id, line => match later.sponsor_id {
      none => line.what == :between(:rebooked, from, to)
      some(_) =>
        line.what == :between(:approved, from, to) or line.what == :between(:handed_over, from, to)
    })
  })
}

// Whoever gains or loses the place is told, and so is a sponsor who is freed or counts again.
inline fn late_steps_are_told(before: State, after: State) -> Bool {
  after.places.all_changes(before.places, (_, was, now_is) => match (was, now_is) {
    _ if not is_late_change(was, now_is) => true
    (none, some(place)) => tells_one(before, after, place.party_id, :called_in, place.holder_id)
    (some(place), none) =>
      tells_one(before, after, place.party_id, :call_in_taken_back, place.holder_id)
    (some(earlier), some(later)) => {
      (party_id, from, to) = (later.party_id, earlier.holder_id, later.holder_id)
      (step, sponsor_step, sponsor_id) = if is_late_step(was, now_is) {
        (HandoverStep.came_instead, PersonStep.freed_as_sponsor, earlier.sponsor_id)
      } else {
        (HandoverStep.taken_back, PersonStep.sponsor_again, later.sponsor_id)
      }

      are_both_told = is_recorded(before, after, party_id, line => {
        line.what == :between(step, from, to) and line.told.has(from) and line.told.has(to)
      })

      are_both_told
        and (sponsor_id is not some(id) or tells_one(before, after, party_id, sponsor_step, id))
    }
    (none, none) => true
  })
}

inline fn tells_one(
  before: State,
  after: State,
  party_id: Str,
  step: PersonStep,
  id: Text,
) -> Bool {
  is_recorded(
    before,
    after,
    party_id,
    line => line.what == :to_person(step, id) and line.told.has(id),
  )
}

// One line has the old hours and the new, for whoever holds a place there, has been offered one or
// answers for one.
inline fn moves_are_told(before: State, after: State) -> Bool {
  after.parties.all_changes(before.parties, (id, was, now_is) => {
    (some(earlier), some(later)) = (was, now_is) else return true
    if not is_moved(before, after, id) { return true }
    is_recorded(before, after, id, line => {
      line.what is :moved(from, to, _)
        and (from.starts, from.ends) == (earlier.starts, earlier.ends)
        and (to.starts, to.ends) == (later.starts, later.ends)
        and is_told_to_all(line, before, id)
    })
  })
}

inline fn putting_back_is_told(before: State, after: State) -> Bool {
  after.parties.all_changes(before.parties, (id, _, _) => {
    not is_put_back(before, after, id) or is_recorded(before, after, id, line => {
      line.what == :to_party(:put_back) and is_told_to_all(line, before, id)
    })
  })
}

fn is_told_to_all(line: Event, db: State, party_id: Str) -> Bool {
  db.places.all_with_key(it => it.party, party_id).values().all(place => {
    line.told.has(place.holder_id)
      and (place.sponsor_id is not some(sponsor_id) or line.told.has(sponsor_id))
      and (place.offer is not some(offer) or line.told.has(offer.stand_in_id))
  })
}

// Whether this change adds such a line to the party's history.
inline fn is_recorded(
  before: State,
  after: State,
  party_id: Str,
  is_wanted: fn(Event) -> Bool,
) -> Bool {
  not after.events.all_changes(before.events, (_, _, now_is) => {
    not (now_is is some(line) and line.party_id == party_id and is_wanted(line))
  })
}
