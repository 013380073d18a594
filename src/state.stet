// What the server saves, and the rules that every change has to follow.
import server/members
import server/private_rows { Private }
import server/saved_state
import server/store
import ./blocked
import ./changes
import ./event { Event, EventIndexes }
import ./history
import ./party { Party }
import ./place { Place, PlaceIndexes }
import ./recorded
import ./rules
import ./person { Person, Phone }
import ./roles { Role }
import ./valid
import ./valid

pub data PartyIndexes { starts: store.Index<Moment> }

pub PartyIndexes is store.Indexes<Text, Party> {
  fn add_keys(edit self, _id: Text, saved: Party) { @starts.add(saved.starts) }
}

pub type State {
  pub people: store.Table<Text, Person> = store.Table(),          // by account id
  pub phones: store.Table<Text, Private<Phone>> = store.Table(),  // by account id
  pub parties: store.Table<Text, Party, store.InMemory, PartyIndexes> = store.Table(),
  pub places: store.Table<Text, Place, store.InMemory, PlaceIndexes> = store.Table(),
  pub events: store.Table<Text, Event, store.InMemory, EventIndexes> = store.Table(),
}

pub State is store.Tables

pub const database = saved_state.Database<State>.new()

// Users sign in with an email address that they've shown is theirs. Their session is in a cookie.
pub const store_options: saved_state.Options = saved_state.Options {
  members: members.Options {
    token_transport: :cookie,
    names: :confirmed_emails,
    top_role: Role.caterer.rank(),  // so that a caterer who leaves can be removed by another
  },
}

pub State is saved_state.Stored {
  keeps_members = true
  keeps_jobs = true
  staff_role = Role.caterer.rank()

  // Many kinds of step can give a stand-in another place, so every change is looked at for that.
  fn add_to_change(before: State, edit after: State, edit tx: saved_state.Tx) {
    places = blocked.by_change(before, after, tx.now)
    history.record_blocked(edit after, edit tx, places)
  }

  // This runs after every change, whichever mutation made it. If a rule is broken, nothing is
  // saved.
  fn rules(before: State, after: State, edit tx: saved_state.Tx) {
    // A new table won't compile until it's listed here, as a reminder to give it a rule.
    State { people: _, phones: _, parties: _, places: _, events: _ } = after

    rules.for_people(before, after, edit tx)
    rules.for_parties(before, after, edit tx)
    rules.for_marks(before, after, edit tx)
    rules.for_offers(before, after, edit tx)
    rules.for_handovers(before, after, edit tx)
    rules.for_late_steps(before, after, edit tx)
    rules.for_history(before, after, edit tx)

    // This proves that no mutation breaks the two invariants below. Since this function leaves a
    // proof to each mutation, the proofs in the parts above are left to them too.
    proved require if not tx.skips_proof and valid.is_valid(before) { valid.is_valid(after) }
  }

  // This runs after every change too, and a new release runs it on all the rows that it starts
  // with.
  fn invariants(before: State, after: State, edit checks: saved_state.Checks) {
    checks.guard_rule("a place's party exists", rules.places_have_parties(before, after))
    checks.guard_rule("nobody has two places at the same time", rules.nobody_clashes(before, after))
  }
}

pub fn State.name_of(self, person_id: Str) -> Text {
  @people.get(person_id)?.name else panic("every account has a person")
}

pub fn State.is_listed(self, person_id: Str) -> Bool {
  // The rules and the mutations both call this, so only this claim would notice a mistake in it.
  claim result == (@people.row(person_id) is some(saved) and saved.listing is :listed)

  @people.get(person_id)?.listing == :listed
}

// This is for an id that a saved row has. One from the page goes through access.stet.
pub fn State.party(self, id: Str) -> Party {
  @parties.get(id) else panic("no party is ever removed")
}

// The rules count marks for themselves, so that one slip can't change both.
pub fn State.has_marks(self, party_id: Str) -> Bool {
  @places.count_by(it => it.marked, party_id) > 0
}
