// How a place changes hands, and who is then its sponsor.
part of rules

pub fn for_handovers(before: State, after: State, edit tx: Tx) {
  kept_handovers = tx.keeps_rule(
    "a handover takes acceptance, and either trust or approval",
    handovers_are_fair(before, after, tx),
  )
  proved require kept_handovers

  kept_sponsors = tx.keeps_rule(
    "a place's sponsor is the last person who passed it",
    sponsors_are_right(before, after, tx),
  )
  proved require kept_sponsors

  kept_vouching = tx.keeps_rule(
    "a stand-in who has accepted a place only gets it with a sponsor",
    accepted_stand_ins_are_sponsored(before, after),
  )
  proved require kept_vouching

  proved require tx.skips_proof or changes.keeps_notes_with_their_stand_ins(before, after)
}

inline fn handovers_are_fair(before: State, after: State, tx: Tx) -> Bool {
  after.places.all_changes(before.places, (_, was, now_is) => {
    (some(earlier), some(later)) = (was, now_is) else return true
    if later.holder_id == earlier.holder_id or is_taking_back(was, now_is) { return true }

    is_to_stand_in = earlier.offer?.stand_in_id == later.holder_id
    is_approved = is_caterer(tx.role) and earlier.offer?.is_accepted == true
    is_direct = later.holder_id == tx.user_id and sponsors.is_trusted(before, earlier.holder_id)
    is_rebooked = is_caterer(tx.role) and later.sponsor_id is none
    later.offer is none and ((is_to_stand_in and (is_approved or is_direct)) or is_rebooked)
  })
}

inline fn sponsors_are_right(before: State, after: State, tx: Tx) -> Bool {
  after.places.all_changes(before.places, (_, was, now_is) => {
    later = now_is else return true
    earlier = was else return later.sponsor_id is none
    if is_taking_back(was, now_is) { return true }
    if later.holder_id == earlier.holder_id { return later.sponsor_id == earlier.sponsor_id }
    later.sponsor_id == earlier.holder_id or (is_caterer(tx.role) and later.sponsor_id is none)
  })
}

// However a place reaches the stand-in who has accepted it, they were sent by whoever asked them.
inline fn accepted_stand_ins_are_sponsored(before: State, after: State) -> Bool {
  after.places.all_changes(before.places, (_, was, now_is) => {
    (some(earlier), some(later)) = (was, now_is) else return true
    has_accepted =
      earlier.offer?.is_accepted == true and earlier.offer?.stand_in_id == later.holder_id
    not has_accepted or later.sponsor_id == earlier.holder_id
  })
}
