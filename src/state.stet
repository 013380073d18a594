// What the server saves, and the rules that every change has to follow.
import server/members
import server/private_rows { Private }
import server/saved_state
import server/store
import ./event { Event, EventIndexes }
import ./party { Party }
import ./place { Place, PlaceIndexes }
import ./rules
import ./schedule
import ./person { Person, Phone }
import ./roles { Role }

pub data PartyIndexes { starts: store.Index<Moment> }

pub PartyIndexes is store.Indexes<Text, Party> {
  fn add_keys(edit self, _id: Text, saved: Party) { @starts.add(saved.starts) }
}

pub type State {
  pub people: store.Table<Text, Person> = store.Table(),          // by account id
  pub phones: store.Table<Text, Private<Phone>> = store.Table(),  // by account id
  pub parties: store.Table<Text, Party, store.InMemory, PartyIndexes> = store.Table(),
  pub places: store.Table<Text, Place, store.InMemory, PlaceIndexes> = store.Table(),
  pub events: store.Table<Text, Event, store.InMemory, EventIndexes> = store.Table(),
}

pub State is store.Tables

pub const database = saved_state.Database<State>.new()

// Users sign in with an email address that they've shown is theirs. Their session is in a cookie.
pub const store_options: saved_state.Options = saved_state.Options {
  members: members.Options {
    token_transport: :cookie,
    names: :confirmed_emails,
    top_role: Role.caterer.rank(),  // so that a caterer who leaves can be removed by another
  },
}

pub State is saved_state.Stored {
  keeps_members = true
  keeps_jobs = true
  staff_role = Role.caterer.rank()

  // This runs after every change, whichever mutation made it. If a rule is broken, nothing is
  // saved.
  fn rules(before: State, after: State, edit tx: saved_state.Tx) {
    State { people, phones, parties, places, events } = after
    is_caterer = roles.is_caterer(tx.role)

    is_just_joining = people.all_changes(before.people, (id, was, person) => {
      id == tx.user_id and was is none and person?.listing != :listed
    })

    kept_list = tx.keeps_rule("only a caterer keeps the list", is_caterer or is_just_joining)
    proved require kept_list

    is_own_phone = phones.all_changes(before.phones, (id, _, _) => id == tx.user_id)
    tx.guard_rule("only its owner or a caterer changes a phone number", is_caterer or is_own_phone)

    has_same_parties = parties.all_changes(before.parties, (_, _, _) => false)
    kept_plans = tx.keeps_rule("only a caterer plans parties", is_caterer or has_same_parties)
    proved require kept_plans

    are_fixed = parties.all_changes(
      before.parties,
      (_, was, now_is) => rules.party_stays_fixed(was, now_is, tx.now),
    )
    kept_past = tx.keeps_rule("a party is fixed once it has begun or is called off", are_fixed)
    proved require kept_past

    has_same_places =
      places.all_changes(before.places, (_, was, now_is) => was is not none and now_is is not none)
    kept_bookings =
      tx.keeps_rule("only a caterer adds or removes a place", is_caterer or has_same_places)
    proved require kept_bookings

    are_listed = places.all_new_values(before.places, it => it.holder_id, id => after.is_listed(id))
    kept_listed = tx.keeps_rule("only someone on the list is given a place", are_listed)
    proved require kept_listed

    are_in_time = places.all_changes(
      before.places,
      (_, was, now_is) => rules.holder_stays_fixed(before, was, now_is, tx.now),
    )
    kept_holders =
      tx.keeps_rule("places are fixed once their party has begun or is called off", are_in_time)
    proved require kept_holders

    are_marked_fairly = places.all_changes(
      before.places,
      (_, was, now_is) => rules.is_marked_fairly(before, was, now_is, is_caterer, tx.now),
    )
      and parties.all_changes(
        before.parties,
        (id, _, now_is) => now_is?.is_called_off != true
          or places.count_by(it => it.marked, id) == 0,
      )
    kept_marks =
      tx.keeps_rule("only a caterer marks, and only for a party that has begun", are_marked_fairly)
    proved require kept_marks

    are_offered_fairly = places.all_changes(
      before.places,
      (_, was, now_is) => rules.is_offered_fairly(was, now_is, tx.user_id, is_caterer),
    )
    kept_offers = tx.keeps_rule(
      "only its holder offers a place, and only the stand-in accepts",
      are_offered_fairly,
    )
    proved require kept_offers

    change_hands_fairly = places.all_changes(
      before.places,
      (_, was, now_is) => rules.changes_hands_fairly(before, was, now_is, tx.user_id, is_caterer),
    )
    kept_handovers = tx.keeps_rule(
      "a handover takes acceptance, and either trust or approval",
      change_hands_fairly,
    )
    proved require kept_handovers

    have_right_sponsors = places.all_changes(
      before.places,
      (_, was, now_is) => rules.has_right_sponsor(was, now_is, is_caterer),
    )
    kept_sponsors =
      tx.keeps_rule("a place's sponsor is the last person who passed it", have_right_sponsors)
    proved require kept_sponsors

    kept_history = tx.keeps_rule(
      "the history is never rewritten",
      events.all_old_rows(before.events, _ => false),
    )
    proved require kept_history

    has_no_clash = places.all_new_values(
      before.places,
      it => (it.holder_id, it.party_id),
      ((holder_id, party_id)) => schedule.places_during(after, holder_id, party_id) <= 1,
    )
      and parties.all_changes(
        before.parties,
        (id, _, _) => schedule.double_booked(after, id) is none,
      )
    tx.guard_rule("nobody has two places at the same time", has_no_clash)

    leaves_no_gap = people.all_changes(
      before.people,
      (id, _, _) => after.is_listed(id) or not schedule.has_place_to_come(after, id, tx.now),
    )
    tx.guard_rule("nobody leaves the list with a place still to come", leaves_no_gap)
  }
}

pub fn State.name_of(self, person_id: Str) -> Text {
  @people.get(person_id)?.name else panic("every account has a person")
}

pub fn State.is_listed(self, person_id: Str) -> Bool { @people.get(person_id)?.listing == :listed }

// This is for an id that a saved row has. One from the page goes through access.stet.
pub fn State.party(self, id: Str) -> Party {
  @parties.get(id) else panic("no party is ever removed")
}
