// Who is on the list, and their names and numbers.
part of rules

pub fn for_people(before: State, after: State, edit tx: Tx) {
  kept_list = tx.keeps_rule("only a caterer keeps the list", caterer_keeps_list(before, after, tx))
  proved require kept_list

  kept_people = tx.keeps_rule("nobody's record is removed", people_are_kept(before, after))
  proved require kept_people

  kept_names = tx.keeps_rule(
    "nobody on the list is given a name that's taken",
    names_stay_apart(before, after),
  )
  proved require kept_names

  kept_phones = tx.keeps_rule(
    "only its owner or a caterer changes a phone number",
    owner_keeps_phone(before, after, tx),
  )
  proved require kept_phones

  // These three are proved together, by the claim that follows them.
  tx.guard_rule(
    "nobody leaves the list with a place still to come",
    leavers_hold_nothing(before, after, tx),
  )
  tx.guard_rule(
    "nobody leaves the list with an offer still open",
    leavers_are_offered_nothing(before, after, tx),
  )
  tx.guard_rule(
    "a party only goes back on with holders and stand-ins who are on the list",
    only_the_listed_are_put_back(before, after),
  )
  proved require if not tx.skips_proof
      and valid.is_valid(before)
      and valid.relies_on_the_listed(before, tx.now) {
    valid.relies_on_the_listed(after, tx.now)
  }
}

inline fn caterer_keeps_list(before: State, after: State, tx: Tx) -> Bool {
  is_just_joining = after.people.all_changes(before.people, (id, was, person) => {
    id == tx.user_id and was is none and person?.listing != :listed
  })

  is_caterer(tx.role) or is_just_joining
}

// Places and the history go on naming someone who has left.
inline fn people_are_kept(before: State, after: State) -> Bool {
  after.people.all_changes(before.people, (_, _, now_is) => now_is is not none)
}

// Two who were saved with one name by an earlier release can stay as they are.
inline fn names_stay_apart(before: State, after: State) -> Bool {
  after.people.all_changes(before.people, (id, _, _) => names.namesake_of(after, id) is none)
}

inline fn owner_keeps_phone(before: State, after: State, tx: Tx) -> Bool {
  after.phones.all_changes(before.phones, (id, _, now_is) => {
    (id == tx.user_id or is_caterer(tx.role)) and (now_is is none or now_is?.owner == id)
  })
}

inline fn leavers_hold_nothing(before: State, after: State, tx: Tx) -> Bool {
  after.people.all_changes(before.people, (id, _, _) => {
    after.is_listed(id) or not schedule.has_place_to_come(after, id, tx.now)
  })
}

inline fn leavers_are_offered_nothing(before: State, after: State, tx: Tx) -> Bool {
  after.people.all_changes(before.people, (id, _, _) => {
    after.is_listed(id) or not schedule.has_open_offer(after, id, tx.now)
  })
}

inline fn only_the_listed_are_put_back(before: State, after: State) -> Bool {
  after.parties.all_changes(before.parties, (id, _, _) => {
    not is_put_back(before, after, id)
      or after.places.all_with_key(it => it.party, id).values().all(place => {
        after.is_listed(place.holder_id)
          and (place.offer is not some(offer) or after.is_listed(offer.stand_in_id))
      })
  })
}
