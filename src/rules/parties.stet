// Planning parties, and booking their places.
part of rules

pub fn for_parties(before: State, after: State, edit tx: Tx) {
  kept_plans = tx.keeps_rule("only a caterer plans parties", caterer_plans(before, after, tx))
  proved require kept_plans

  kept_parties = tx.keeps_rule(
    "a party is fixed once it has begun or is called off",
    parties_stay_fixed(before, after, tx),
  )
  proved require kept_parties

  kept_dates = tx.keeps_rule(
    "a party is never set for a time that has passed",
    parties_are_planned_ahead(before, after, tx),
  )
  proved require kept_dates

  kept_bookings =
    tx.keeps_rule("only a caterer adds or removes a place", caterer_books(before, after, tx))
  proved require kept_bookings

  kept_holders =
    tx.keeps_rule("only someone on the list is given a place", holders_are_listed(before, after))
  proved require kept_holders

  kept_places = tx.keeps_rule(
    "places are fixed once their party has begun or is called off",
    places_stay_fixed(before, after, tx),
  )
  proved require kept_places
}

inline fn caterer_plans(before: State, after: State, tx: Tx) -> Bool {
  is_caterer(tx.role) or after.parties.all_changes(before.parties, (_, _, _) => false)
}

// Once a party has begun, all that can happen to it is being called off. One that's off can only be
// put back on as it was, and only before its reporting time.
inline fn parties_stay_fixed(before: State, after: State, tx: Tx) -> Bool {
  after.parties.all_changes(before.parties, (_, was, now_is) => {
    earlier = was else return true
    later = now_is else return false
    earlier.stage(tx.now) == :upcoming
      or later == Party { ..earlier, is_called_off: true }
      or (later == Party { ..earlier, is_called_off: false } and tx.now < earlier.starts)
  })
}

// Otherwise a party could be made to begin, and its servers marked, before they could hand over.
inline fn parties_are_planned_ahead(before: State, after: State, tx: Tx) -> Bool {
  after.parties.all_new_values(before.parties, it => it.starts, starts => starts > tx.now)
}

inline fn caterer_books(before: State, after: State, tx: Tx) -> Bool {
  are_only_edited = after.places.all_changes(before.places, (_, was, now_is) => {
    was is not none and now_is is not none
  })

  is_caterer(tx.role) or are_only_edited
}

inline fn holders_are_listed(before: State, after: State) -> Bool {
  after.places.all_new_values(before.places, it => it.holder_id, id => after.is_listed(id))
}

// A place stays at its party, and can only be added, removed or given to someone else beforehand.
// While the party is off, it can only be removed. The late steps and their taking back are the
// exceptions.
inline fn places_stay_fixed(before: State, after: State, tx: Tx) -> Bool {
  after.places.all_changes(before.places, (_, was, now_is) => match (was, now_is) {
    _ if is_late_change(was, now_is) => true
    (some(earlier), some(later)) => earlier.party_id == later.party_id
      and (earlier.holder_id == later.holder_id or stage(before, earlier, tx) == :upcoming)
    (none, some(place)) => stage(before, place, tx) == :upcoming
    (some(place), none) =>
      before.parties.get(place.party_id) is some(party) and tx.now < party.starts
    (none, none) => true
  })
}

// `State.invariants` checks this rule and the next.
pub inline fn places_have_parties(before: State, after: State) -> Bool {
  after.places.all_new_values(before.places, it => it.party_id, id => after.parties.has(id))
    and after.parties.all_changes(before.parties, (_, _, now_is) => now_is is not none)
}

// A clash can come from giving someone a place, or from moving a party.
pub inline fn nobody_clashes(before: State, after: State) -> Bool {
  holders_are_free = after.places.all_changes(before.places, (id, was, now_is) => {
    (was?.holder_id == now_is?.holder_id and was?.party_id == now_is?.party_id)
      or not schedule.clashes(after, id)
  })

  parties_fit = after.parties.all_changes(before.parties, (id, _, _) => {
    schedule.double_booked(after, id) is none
  })

  holders_are_free and parties_fit
}
