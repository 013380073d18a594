// What may happen in one change. `State.rules` holds every mutation to these. They're written apart
// from the mutations, so that one slip can't change both.
//
// `all_changes` passes each row that changed, as it was and as it is. It's none before it's added,
// and after it's removed. The rules are `inline` so that a proof can follow them through a loop.
import server/saved_state { Tx }
import ./event { Event, HandoverStep, PersonStep }
import ./names
import ./party { Party, Stage }
import ./place { most_offers, Offer, Place }
import ./roles { is_caterer }
import ./schedule
import ./sponsors
import ./state { State }

// ## People

pub inline fn caterer_keeps_list(before: State, after: State, tx: Tx) -> Bool {
  is_just_joining = after.people.all_changes(before.people, (id, was, person) => {
    id == tx.user_id and was is none and person?.listing != :listed
  })

  is_caterer(tx.role) or is_just_joining
}

// Two who were saved with one name by an earlier release can stay as they are.
pub inline fn names_stay_apart(before: State, after: State) -> Bool {
  after.people.all_changes(before.people, (id, _, _) => names.namesake_of(after, id) is none)
}

pub inline fn owner_keeps_phone(before: State, after: State, tx: Tx) -> Bool {
  after.phones.all_changes(before.phones, (id, _, now_is) => {
    (id == tx.user_id or is_caterer(tx.role)) and (now_is is none or now_is?.owner == id)
  })
}

pub inline fn leavers_hold_nothing(before: State, after: State, tx: Tx) -> Bool {
  after.people.all_changes(before.people, (id, _, _) => {
    after.is_listed(id) or not schedule.has_place_to_come(after, id, tx.now)
  })
}

pub inline fn leavers_are_offered_nothing(before: State, after: State, tx: Tx) -> Bool {
  after.people.all_changes(before.people, (id, _, _) => {
    after.is_listed(id) or not schedule.has_open_offer(after, id, tx.now)
  })
}

pub inline fn only_the_listed_are_put_back(before: State, after: State) -> Bool {
  after.parties.all_changes(before.parties, (id, _, _) => {
    not is_put_back(before, after, id)
      or after.places.all_with_key(it => it.party, id).values().all(place => {
        after.is_listed(place.holder_id)
          and (place.offer is not some(offer) or after.is_listed(offer.stand_in_id))
      })
  })
}

// Places and the history go on naming someone who has left.
pub inline fn people_are_kept(before: State, after: State) -> Bool {
  after.people.all_changes(before.people, (_, _, now_is) => now_is is not none)
}

// ## Parties and bookings

pub inline fn caterer_plans(before: State, after: State, tx: Tx) -> Bool {
  is_caterer(tx.role) or after.parties.all_changes(before.parties, (_, _, _) => false)
}

// Once a party has begun, all that can happen to it is being called off. One that's off can only be
// put back on as it was, and only before its reporting time.
pub inline fn parties_stay_fixed(before: State, after: State, tx: Tx) -> Bool {
  after.parties.all_changes(before.parties, (_, was, now_is) => {
    earlier = was else return true
    later = now_is else return false
    earlier.stage(tx.now) == :upcoming
      or later == Party { ..earlier, is_called_off: true }
      or (later == Party { ..earlier, is_called_off: false } and tx.now < earlier.starts)
  })
}

// Otherwise a party could be made to begin, and its servers marked, before they could hand over.
pub inline fn parties_are_planned_ahead(before: State, after: State, tx: Tx) -> Bool {
  after.parties.all_new_values(before.parties, it => it.starts, starts => starts > tx.now)
}

pub inline fn caterer_books(before: State, after: State, tx: Tx) -> Bool {
  are_only_edited = after.places.all_changes(before.places, (_, was, now_is) => {
    was is not none and now_is is not none
  })

  is_caterer(tx.role) or are_only_edited
}

pub inline fn holders_are_listed(before: State, after: State) -> Bool {
  after.places.all_new_values(before.places, it => it.holder_id, id => after.is_listed(id))
}

// A place stays at its party, and can only be added, removed or given to someone else beforehand.
// While the party is off, it can only be removed. The late steps and their taking back are the
// exceptions.
pub inline fn places_stay_fixed(before: State, after: State, tx: Tx) -> Bool {
  after.places.all_changes(before.places, (_, was, now_is) => match (was, now_is) {
    _ if is_late_change(was, now_is) => true
    (some(earlier), some(later)) => earlier.party_id == later.party_id
      and (earlier.holder_id == later.holder_id or stage(before, earlier, tx) == :upcoming)
    (none, some(place)) => stage(before, place, tx) == :upcoming
    (some(place), none) =>
      before.parties.get(place.party_id) is some(party) and tx.now < party.starts
    (none, none) => true
  })
}

pub inline fn places_have_parties(before: State, after: State) -> Bool {
  after.places.all_new_values(before.places, it => it.party_id, id => after.parties.has(id))
    and after.parties.all_changes(before.parties, (_, _, now_is) => now_is is not none)
}

// A clash can come from giving someone a place, or from moving a party.
pub inline fn nobody_clashes(before: State, after: State) -> Bool {
  holders_are_free = after.places.all_changes(before.places, (id, was, now_is) => {
    (was?.holder_id == now_is?.holder_id and was?.party_id == now_is?.party_id)
      or not schedule.clashes(after, id)
  })

  parties_fit = after.parties.all_changes(before.parties, (id, _, _) => {
    schedule.double_booked(after, id) is none
  })

  holders_are_free and parties_fit
}

pub inline fn marks_are_fair(before: State, after: State, tx: Tx) -> Bool {
  are_in_time = after.places.all_changes(before.places, (_, was, now_is) => {
    later = now_is else return true
    has_begun = stage(before, later, tx) == :begun
    later.mark == was?.mark or (is_caterer(tx.role) and (has_begun or later.mark is none))
  })

  none_is_called_off = after.parties.all_changes(before.parties, (id, _, now_is) => {
    now_is?.is_called_off != true or after.places.count_by(it => it.marked, id) == 0
  })

  are_in_time and none_is_called_off
}

// This doesn't look at the time, so it holds even if the clock is set back.
pub inline fn results_stay_put(before: State, after: State) -> Bool {
  people_stay = after.places.all_changes(before.places, (_, was, now_is) => {
    was?.mark is none
      or is_taking_back(was, now_is)
      or (now_is?.holder_id == was?.holder_id and now_is?.sponsor_id == was?.sponsor_id)
  })

  parties_stay = after.parties.all_changes(before.parties, (id, was, _) => {
    was is none or before.places.count_by(it => it.marked, id) == 0
  })

  people_stay and parties_stay
}

fn stage(db: State, place: Place, tx: Tx) -> Stage? {
  db.parties.get(place.party_id)?.stage(tx.now)
}

// ## Handovers

// The holder makes an offer, and the stand-in accepts it. Either of them or a caterer can end it.
// Only moving the party or putting it back on takes back a yes and leaves the offer.
pub inline fn offers_are_fair(before: State, after: State, tx: Tx) -> Bool {
  after.places.all_changes(before.places, (_, was, now_is) => {
    later = now_is else return true
    if later.offer == was?.offer or is_taking_back(was, now_is) { return true }
    earlier = was else return false
    is_holder = earlier.holder_id == tx.user_id
    is_stand_in = earlier.offer?.stand_in_id == tx.user_id
    match later.offer {
      none => is_holder or is_stand_in or is_caterer(tx.role)
      some(offer) if offer.is_accepted => is_stand_in
        and earlier.offer == Offer { ..offer, is_accepted: false }
      some(offer) if earlier.offer == Offer { ..offer, is_accepted: true } =>
        is_moved(before, after, later.party_id) or is_put_back(before, after, later.party_id)
      some(offer) => is_holder and earlier.offer is none and before.is_listed(offer.stand_in_id)
    }
  })
}

// An offer that has lapsed stays as it was, so that its two servers can be told what became of it.
pub inline fn offers_are_in_time(before: State, after: State, tx: Tx) -> Bool {
  after.places.all_changes(before.places, (_, was, now_is) => {
    later = now_is else return true
    later.offer == was?.offer
      or stage(before, later, tx) == :upcoming
      or is_late_change(was, now_is)
      or (is_put_back(before, after, later.party_id)
        and is_reopened(after, was?.offer, later.offer))
  })
}

// It's the same offer, unanswered. It only ends if its stand-in is off the list.
fn is_reopened(db: State, was: Offer?, now_is: Offer?) -> Bool {
  earlier = was else return false
  later = now_is else return not db.is_listed(earlier.stand_in_id)
  later == Offer { ..earlier, is_accepted: false }
}

// A yes is to a day and its hours. So a change that moves a party leaves no yes there, and doesn't
// act on one either.
pub inline fn no_yes_outlives_a_move(before: State, after: State) -> Bool {
  none_is_left = after.parties.all_changes(before.parties, (id, _, _) => {
    not is_moved(before, after, id)
      or after.places
        .all_with_key(it => it.party, id)
        .keys()
        .all(place_id => { after.places.get(place_id)?.offer?.is_accepted != true })
  })

  none_is_used = after.places.all_changes(before.places, (_, was, now_is) => {
    (some(earlier), some(later)) = (was, now_is) else return true
    later.holder_id == earlier.holder_id or not is_moved(before, after, earlier.party_id)
  })

  none_is_left and none_is_used
}

fn is_moved(before: State, after: State, party_id: Str) -> Bool {
  (some(was), some(party)) =
    (before.parties.get(party_id), after.parties.get(party_id)) else return false
  party.starts != was.starts or party.ends != was.ends
}

// Nobody gets a place while its party is off, so this leaves no way to act on an earlier yes.
pub inline fn no_yes_outlives_a_call_off(before: State, after: State) -> Bool {
  after.parties.all_changes(before.parties, (id, _, _) => {
    not is_put_back(before, after, id)
      or after.places
        .all_with_key(it => it.party, id)
        .keys()
        .all(place_id => { after.places.get(place_id)?.offer?.is_accepted != true })
  })
}

fn is_put_back(before: State, after: State, party_id: Str) -> Bool {
  before.parties.get(party_id)?.is_called_off == true
    and after.parties.get(party_id)?.is_called_off == false
}

pub inline fn offers_are_limited(before: State, after: State) -> Bool {
  all_new_offers(before, after, (party_id, from, to) => {
    before.events.count_by(it => it.offered, (party_id, from, to)) < most_offers
  })
}

// Offers are counted from the history, so each has to be written there.
pub inline fn offers_are_recorded(before: State, after: State) -> Bool {
  all_new_offers(before, after, (party_id, from, to) => {
    is_recorded(before, after, party_id, line => line.what == :between(:offered, from, to))
  })
}

// `rule` is passed the ids of the party, the holder and the stand-in.
inline fn all_new_offers(before: State, after: State, rule: fn(Text, Text, Text) -> Bool) -> Bool {
  after.places.all_changes(before.places, (_, was, now_is) => {
    (none, some(later)) = (was?.offer, now_is) else return true
    offer = later.offer else return true
    is_taking_back(was, now_is) or rule(later.party_id, later.holder_id, offer.stand_in_id)
  })
}

pub inline fn handovers_are_fair(before: State, after: State, tx: Tx) -> Bool {
  after.places.all_changes(before.places, (_, was, now_is) => {
    (some(earlier), some(later)) = (was, now_is) else return true
    if later.holder_id == earlier.holder_id or is_taking_back(was, now_is) { return true }

    is_to_stand_in = earlier.offer?.stand_in_id == later.holder_id
    is_approved = is_caterer(tx.role) and earlier.offer?.is_accepted == true
    is_direct = later.holder_id == tx.user_id and sponsors.is_trusted(before, earlier.holder_id)
    is_rebooked = is_caterer(tx.role) and later.sponsor_id is none
    later.offer is none and ((is_to_stand_in and (is_approved or is_direct)) or is_rebooked)
  })
}

pub inline fn sponsors_are_right(before: State, after: State, tx: Tx) -> Bool {
  after.places.all_changes(before.places, (_, was, now_is) => {
    later = now_is else return true
    earlier = was else return later.sponsor_id is none
    if is_taking_back(was, now_is) { return true }
    if later.holder_id == earlier.holder_id { return later.sponsor_id == earlier.sponsor_id }
    later.sponsor_id == earlier.holder_id or (is_caterer(tx.role) and later.sponsor_id is none)
  })
}

// However a place reaches the stand-in who has accepted it, they were sent by whoever asked them.
pub inline fn accepted_stand_ins_are_sponsored(before: State, after: State) -> Bool {
  after.places.all_changes(before.places, (_, was, now_is) => {
    (some(earlier), some(later)) = (was, now_is) else return true
    has_accepted =
      earlier.offer?.is_accepted == true and earlier.offer?.stand_in_id == later.holder_id
    not has_accepted or later.sponsor_id == earlier.holder_id
  })
}

// The history has to name each change of holder, and only a rebooking leaves no sponsor.
// `late_steps_are_told` has the lines for a late step.
pub inline fn new_holders_are_recorded(before: State, after: State) -> Bool {
  after.places.all_changes(before.places, (_, was, now_is) => {
    (some(earlier), some(later)) = (was, now_is) else return true
    (from, to) = (earlier.holder_id, later.holder_id)
    if to == from or is_late_change(was, now_is) { return true }

    is_recorded(before, after, later.party_id, line => match later.sponsor_id {
      none => line.what == :between(:rebooked, from, to)
      some(_) =>
        line.what == :between(:approved, from, to) or line.what == :between(:handed_over, from, to)
    })
  })
}

// ## Late steps

// Nothing else gives a place a late step, or touches one that has it.
pub inline fn late_steps_are_fair(before: State, after: State, tx: Tx) -> Bool {
  after.places.all_changes(before.places, (_, was, now_is) => {
    if was == now_is or (was?.late_step is none and now_is?.late_step is none) { return true }
    (some(place), _) | (none, some(place)) = (was, now_is) else return true
    is_caterer(tx.role) and stage(before, place, tx) == :begun and is_late_change(was, now_is)
  })
}

fn is_late_change(was: Place?, now_is: Place?) -> Bool {
  is_late_step(was, now_is) or is_taking_back(was, now_is)
}

// It has to leave just the row that the step was made from.
fn is_taking_back(was: Place?, now_is: Place?) -> Bool { is_late_step(now_is, was) }

// Whether one row comes from the other by a late step, and by nothing more.
fn is_late_step(from: Place?, to: Place?) -> Bool {
  later = to else return false
  earlier = from else return later.late_step == :called_in
  lapsed = earlier.offer else return false
  lapsed.is_accepted
    and earlier.mark is none
    and later.party_id == earlier.party_id
    and later.holder_id == lapsed.stand_in_id
    and later.sponsor_id == earlier.holder_id
    and later.timely_note == earlier.timely_note
    and later.late_step == :came_instead(earlier.sponsor_id, lapsed.note)
}

// ## The history

// One line has the old hours and the new, for whoever holds a place there, has been offered one or
// answers for one.
pub inline fn moves_are_told(before: State, after: State) -> Bool {
  after.parties.all_changes(before.parties, (id, was, now_is) => {
    (some(earlier), some(later)) = (was, now_is) else return true
    if not is_moved(before, after, id) { return true }
    is_recorded(before, after, id, line => {
      line.what is :moved(from, to, _)
        and (from.starts, from.ends) == (earlier.starts, earlier.ends)
        and (to.starts, to.ends) == (later.starts, later.ends)
        and is_told_to_all(line, before, id)
    })
  })
}

pub inline fn putting_back_is_told(before: State, after: State) -> Bool {
  after.parties.all_changes(before.parties, (id, _, _) => {
    not is_put_back(before, after, id) or is_recorded(before, after, id, line => {
      line.what == :to_party(:put_back) and is_told_to_all(line, before, id)
    })
  })
}

// Whoever gains or loses the place is told, and so is a sponsor who is freed or counts again.
pub inline fn late_steps_are_told(before: State, after: State) -> Bool {
  after.places.all_changes(before.places, (_, was, now_is) => match (was, now_is) {
    _ if not is_late_change(was, now_is) => true
    (none, some(place)) => tells_one(before, after, place.party_id, :called_in, place.holder_id)
    (some(place), none) =>
      tells_one(before, after, place.party_id, :call_in_taken_back, place.holder_id)
    (some(earlier), some(later)) => {
      (party_id, from, to) = (later.party_id, earlier.holder_id, later.holder_id)
      (step, sponsor_step, sponsor_id) = if is_late_step(was, now_is) {
        (HandoverStep.came_instead, PersonStep.freed_as_sponsor, earlier.sponsor_id)
      } else {
        (HandoverStep.taken_back, PersonStep.sponsor_again, later.sponsor_id)
      }

      are_both_told = is_recorded(before, after, party_id, line => {
        line.what == :between(step, from, to) and line.told.has(from) and line.told.has(to)
      })

      are_both_told
        and (sponsor_id is not some(id) or tells_one(before, after, party_id, sponsor_step, id))
    }
    (none, none) => true
  })
}

inline fn tells_one(
  before: State,
  after: State,
  party_id: Str,
  step: PersonStep,
  id: Text,
) -> Bool {
  is_recorded(
    before,
    after,
    party_id,
    line => line.what == :to_person(step, id) and line.told.has(id),
  )
}

fn is_told_to_all(line: Event, db: State, party_id: Str) -> Bool {
  db.places.all_with_key(it => it.party, party_id).values().all(place => {
    line.told.has(place.holder_id)
      and (place.sponsor_id is not some(sponsor_id) or line.told.has(sponsor_id))
      and (place.offer is not some(offer) or line.told.has(offer.stand_in_id))
  })
}

// Whether this change adds such a line to the party's history.
inline fn is_recorded(
  before: State,
  after: State,
  party_id: Str,
  is_wanted: fn(Event) -> Bool,
) -> Bool {
  not after.events.all_changes(before.events, (_, _, now_is) => {
    not (now_is is some(line) and line.party_id == party_id and is_wanted(line))
  })
}

pub inline fn history_stays(before: State, after: State) -> Bool {
  after.events.all_old_rows(before.events, _ => false)
}
