// What the server saves, and the rules that every change has to follow.
import server/members
import server/private_rows { Private }
import server/saved_state
import server/store
import ./blocked
import ./changes
import ./event { Event, EventIndexes }
import ./history
import ./party { Party }
import ./place { Place, PlaceIndexes }
import ./recorded
import ./rules
import ./person { Person, Phone }
import ./roles { Role }
import ./valid

pub data PartyIndexes { starts: store.Index<Moment> }

pub PartyIndexes is store.Indexes<Text, Party> {
  fn add_keys(edit self, _id: Text, saved: Party) { @starts.add(saved.starts) }
}

pub type State {
  pub people: store.Table<Text, Person> = store.Table(),          // by account id
  pub phones: store.Table<Text, Private<Phone>> = store.Table(),  // by account id
  pub parties: store.Table<Text, Party, store.InMemory, PartyIndexes> = store.Table(),
  pub places: store.Table<Text, Place, store.InMemory, PlaceIndexes> = store.Table(),
  pub events: store.Table<Text, Event, store.InMemory, EventIndexes> = store.Table(),
}

pub State is store.Tables

pub const database = saved_state.Database<State>.new()

// Users sign in with an email address that they've shown is theirs. Their session is in a cookie.
pub const store_options: saved_state.Options = saved_state.Options {
  members: members.Options {
    token_transport: :cookie,
    names: :confirmed_emails,
    top_role: Role.caterer.rank(),  // so that a caterer who leaves can be removed by another
  },
}

pub State is saved_state.Stored {
  keeps_members = true
  keeps_jobs = true
  staff_role = Role.caterer.rank()

  // Many kinds of step can give a stand-in another place, so every change is looked at for that.
  fn add_to_change(before: State, edit after: State, edit tx: saved_state.Tx) {
    places = blocked.by_change(before, after, tx.now)
    history.record_blocked(edit after, edit tx, places)
  }

  // This runs after every change, whichever mutation made it. If a rule is broken, nothing is
  // saved.
  fn rules(before: State, after: State, edit tx: saved_state.Tx) {
    // A new table won't compile until it's listed here, as a reminder to give it a rule.
    State { people: _, phones: _, parties: _, places: _, events: _ } = after

    // These are proved for every mutation, including any that's added later.
    kept_list =
      tx.keeps_rule("only a caterer keeps the list", rules.caterer_keeps_list(before, after, tx))
    proved require kept_list

    kept_people = tx.keeps_rule("nobody's record is removed", rules.people_are_kept(before, after))
    proved require kept_people

    kept_names = tx.keeps_rule(
      "nobody on the list is given a name that's taken",
      rules.names_stay_apart(before, after),
    )
    proved require kept_names

    kept_plans =
      tx.keeps_rule("only a caterer plans parties", rules.caterer_plans(before, after, tx))
    proved require kept_plans

    kept_parties = tx.keeps_rule(
      "a party is fixed once it has begun or is called off",
      rules.parties_stay_fixed(before, after, tx),
    )
    proved require kept_parties

    kept_dates = tx.keeps_rule(
      "a party is never set for a time that has passed",
      rules.parties_are_planned_ahead(before, after, tx),
    )
    proved require kept_dates

    kept_bookings = tx.keeps_rule(
      "only a caterer adds or removes a place",
      rules.caterer_books(before, after, tx),
    )
    proved require kept_bookings

    kept_holders = tx.keeps_rule(
      "only someone on the list is given a place",
      rules.holders_are_listed(before, after),
    )
    proved require kept_holders

    kept_places = tx.keeps_rule(
      "places are fixed once their party has begun or is called off",
      rules.places_stay_fixed(before, after, tx),
    )
    proved require kept_places

    kept_marks = tx.keeps_rule(
      "only a caterer marks, and only for a party that has begun",
      rules.marks_are_fair(before, after, tx),
    )
    proved require kept_marks

    kept_results = tx.keeps_rule(
      "a mark keeps its holder, its sponsor and its party's details",
      rules.results_stay_put(before, after),
    )
    proved require kept_results

    kept_offers = tx.keeps_rule(
      "only its holder offers a place, and only the stand-in accepts",
      rules.offers_are_fair(before, after, tx),
    )
    proved require kept_offers

    kept_deadline = tx.keeps_rule(
      "offers are fixed once their party has begun or is called off",
      rules.offers_are_in_time(before, after, tx),
    )
    proved require kept_deadline

    kept_answers = tx.keeps_rule(
      "no yes outlives a move of its party",
      rules.no_yes_outlives_a_move(before, after),
    )
    proved require kept_answers

    kept_call_offs = tx.keeps_rule(
      "no yes outlives a call-off of its party",
      rules.no_yes_outlives_a_call_off(before, after),
    )
    proved require kept_call_offs

    kept_limit = tx.keeps_rule("there's a limit to offers", rules.offers_are_limited(before, after))
    proved require kept_limit

    kept_handovers = tx.keeps_rule(
      "a handover takes acceptance, and either trust or approval",
      rules.handovers_are_fair(before, after, tx),
    )
    proved require kept_handovers

    kept_sponsors = tx.keeps_rule(
      "a place's sponsor is the last person who passed it",
      rules.sponsors_are_right(before, after, tx),
    )
    proved require kept_sponsors

    kept_vouching = tx.keeps_rule(
      "a stand-in who has accepted a place only gets it with a sponsor",
      rules.accepted_stand_ins_are_sponsored(before, after),
    )
    proved require kept_vouching

    kept_late_steps = tx.keeps_rule(
      "a late step is only made or taken back whole, by a caterer, once its party has begun",
      rules.late_steps_are_fair(before, after, tx),
    )
    proved require kept_late_steps

    kept_history =
      tx.keeps_rule("the history is never rewritten", rules.history_stays(before, after))
    proved require kept_history

    kept_phones = tx.keeps_rule(
      "only its owner or a caterer changes a phone number",
      rules.owner_keeps_phone(before, after, tx),
    )
    proved require kept_phones

    // These three are checked on each change. `relies_on_the_listed` proves them of all the rows.
    tx.guard_rule(
      "nobody leaves the list with a place still to come",
      rules.leavers_hold_nothing(before, after, tx),
    )
    tx.guard_rule(
      "nobody leaves the list with an offer still open",
      rules.leavers_are_offered_nothing(before, after, tx),
    )
    tx.guard_rule(
      "a party only goes back on with holders and stand-ins who are on the list",
      rules.only_the_listed_are_put_back(before, after),
    )

    // These are checked on each change too, and the claims of the same names prove them.
    tx.guard_rule("each offer is in the history", rules.offers_are_recorded(before, after))
    tx.guard_rule(
      "only a rebooking leaves no sponsor, and the history says which it was",
      rules.new_holders_are_recorded(before, after),
    )
    tx.guard_rule(
      "a late step and its taking back are told to everyone concerned",
      rules.late_steps_are_told(before, after),
    )
    tx.guard_rule(
      "a move is told to each holder, stand-in and sponsor",
      rules.moves_are_told(before, after),
    )
    tx.guard_rule(
      "putting a party back on is told to each holder, stand-in and sponsor",
      rules.putting_back_is_told(before, after),
    )

    if not tx.skips_proof {
      proved require recorded.offers_are_recorded(before, after)
      proved require recorded.new_holders_are_recorded(before, after)
      proved require recorded.late_steps_are_told(before, after)
      proved require recorded.moves_are_told(before, after)
      proved require recorded.putting_back_is_told(before, after)
      proved require changes.blames_only_the_answerable(before, after, tx.now)
      proved require changes.keeps_notes_with_their_stand_ins(before, after)

      proved require if valid.is_valid(before) and valid.relies_on_the_listed(before, tx.now) {
        valid.relies_on_the_listed(after, tx.now)
      }

      // So no mutation gives anyone two places at once, even without `invariants` to stop it.
      proved require if valid.is_valid(before) { valid.is_valid(after) }

      proved require if valid.has_no_mark_called_off(before) { valid.has_no_mark_called_off(after) }
    }
  }

  // This runs after every change too, and a new release runs it on all the rows that it starts
  // with.
  fn invariants(before: State, after: State, edit checks: saved_state.Checks) {
    checks.guard_rule("a place's party exists", rules.places_have_parties(before, after))
    checks.guard_rule("nobody has two places at the same time", rules.nobody_clashes(before, after))
  }
}

pub fn State.name_of(self, person_id: Str) -> Text {
  @people.get(person_id)?.name else panic("every account has a person")
}

pub fn State.is_listed(self, person_id: Str) -> Bool {
  // The rules and the mutations both call this, so only this claim would notice a mistake in it.
  claim result == (@people.row(person_id) is some(saved) and saved.listing is :listed)

  @people.get(person_id)?.listing == :listed
}

// This is for an id that a saved row has. One from the page goes through access.stet.
pub fn State.party(self, id: Str) -> Party {
  @parties.get(id) else panic("no party is ever removed")
}

// The rules count marks for themselves, so that one slip can't change both.
pub fn State.has_marks(self, party_id: Str) -> Bool {
  @places.count_by(it => it.marked, party_id) > 0
}
