// Making, accepting and ending an offer.
part of rules

pub fn for_offers(before: State, after: State, edit tx: Tx) {
  kept_offers = tx.keeps_rule(
    "only its holder offers a place, and only the stand-in accepts",
    offers_are_fair(before, after, tx),
  )
  proved require kept_offers

  kept_deadline = tx.keeps_rule(
    "offers are fixed once their party has begun or is called off",
    offers_are_in_time(before, after, tx),
  )
  proved require kept_deadline

  kept_answers =
    tx.keeps_rule("no yes outlives a move of its party", no_yes_outlives_a_move(before, after))
  proved require kept_answers

  kept_call_offs = tx.keeps_rule(
    "no yes outlives a call-off of its party",
    no_yes_outlives_a_call_off(before, after),
  )
  proved require kept_call_offs

  kept_limit = tx.keeps_rule("there's a limit to offers", offers_are_limited(before, after))
  proved require kept_limit
}

// The holder makes an offer, and the stand-in accepts it. Either of them or a caterer can end it.
// Only moving the party or putting it back on takes back a yes and leaves the offer.
inline fn offers_are_fair(before: State, after: State, tx: Tx) -> Bool {
  after.places.all_changes(before.places, (_, was, now_is) => {
    later = now_is else return true
    if later.offer == was?.offer or is_taking_back(was, now_is) { return true }
    earlier = was else return false
    is_holder = earlier.holder_id == tx.user_id
    is_stand_in = earlier.offer?.stand_in_id == tx.user_id
    match later.offer {
      none => is_holder or is_stand_in or is_caterer(tx.role)
      some(offer) if offer.is_accepted => is_stand_in
        and earlier.offer == Offer { ..offer, is_accepted: false }
      some(offer) if earlier.offer == Offer { ..offer, is_accepted: true } =>
        is_moved(before, after, later.party_id) or is_put_back(before, after, later.party_id)
      some(offer) => is_holder and earlier.offer is none and before.is_listed(offer.stand_in_id)
    }
  })
}

// An offer that has lapsed stays as it was, so that its two servers can be told what became of it.
inline fn offers_are_in_time(before: State, after: State, tx: Tx) -> Bool {
  after.places.all_changes(before.places, (_, was, now_is) => {
    later = now_is else return true
    later.offer == was?.offer
      or stage(before, later, tx) == :upcoming
      or is_late_change(was, now_is)
      or (is_put_back(before, after, later.party_id)
        and is_reopened(after, was?.offer, later.offer))
  })
}

// It's the same offer, unanswered. It only ends if its stand-in is off the list.
fn is_reopened(db: State, was: Offer?, now_is: Offer?) -> Bool {
  earlier = was else return false
  later = now_is else return not db.is_listed(earlier.stand_in_id)
  later == Offer { ..earlier, is_accepted: false }
}

// A yes is to a day and its hours. So a change that moves a party leaves no yes there, and doesn't
// act on one either.
inline fn no_yes_outlives_a_move(before: State, after: State) -> Bool {
  none_is_left = after.parties.all_changes(before.parties, (id, _, _) => {
    not is_moved(before, after, id) or has_no_yes(after, id)
  })

  none_is_used = after.places.all_changes(before.places, (_, was, now_is) => {
    (some(earlier), some(later)) = (was, now_is) else return true
    later.holder_id == earlier.holder_id or not is_moved(before, after, earlier.party_id)
  })

  none_is_left and none_is_used
}

// Nobody gets a place while its party is off, so this leaves no way to act on an earlier yes.
inline fn no_yes_outlives_a_call_off(before: State, after: State) -> Bool {
  after.parties.all_changes(before.parties, (id, _, _) => {
    not is_put_back(before, after, id) or has_no_yes(after, id)
  })
}

inline fn has_no_yes(db: State, party_id: Str) -> Bool {
  ids = db.places.all_with_key(it => it.party, party_id).keys()
  ids.all(id => db.places.get(id)?.offer?.is_accepted != true)
}

inline fn offers_are_limited(before: State, after: State) -> Bool {
  all_new_offers(before, after, (party_id, from, to) => {
    before.events.count_by(it => it.offered, (party_id, from, to)) < most_offers
  })
}

// `rule` is passed the ids of the party, the holder and the stand-in.
inline fn all_new_offers(before: State, after: State, rule: fn(Text, Text, Text) -> Bool) -> Bool {
  after.places.all_changes(before.places, (_, was, now_is) => {
    (none, some(later)) = (was?.offer, now_is) else return true
    offer = later.offer else return true
    is_taking_back(was, now_is) or rule(later.party_id, later.holder_id, offer.stand_in_id)
  })
}
