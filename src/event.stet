// One line of a party's history, as it's saved.
import server/store

pub type PartyStep = changed | called_off | put_back

pub type PersonStep =
  | booked
  | removed
  | came
  | no_show
  | unmarked
  | freed_as_sponsor
  | sponsor_again
  | called_in
  | call_in_taken_back

pub type HandoverStep =
  | offered
  | withdrawn
  | declined
  | accepted
  | refused
  | approved
  | handed_over
  | rebooked
  | overtaken
  | asked_again
  | came_instead
  | taken_back
  | reopened
  | stand_in_left
  | blocked

// When a party was to be. A move keeps its own copies, since the party may move again.
pub data Hours { starts: Moment, ends: Moment }

pub type Happening =
  | to_party(PartyStep)
  | to_person(step: PersonStep, person_id: Text)
  | between(step: HandoverStep, from_id: Text, to_id: Text)
  | moved(from: Hours, to: Hours, has_other_changes: Bool)

// `told` has the ids of the servers who see this among their news.
pub data Event { party_id: Text, at: Moment, what: Happening, told: List<Text> }

pub data EventIndexes {
  party: store.Index<Text>,
  told: store.Index<Text>,

  // revisions.stet counts these three.
  about_party: store.Index<Text>,
  about_place: store.Index<(Text, Text)>,    // by party and holder
  offered: store.Index<(Text, Text, Text)>,  // by party, holder and stand-in
}

pub EventIndexes is store.Indexes<Text, Event> {
  fn add_keys(edit self, _id: Text, saved: Event) {
    @party.add(saved.party_id)
    for id in saved.told { @told.add(id) }
    if saved.what is (:to_party(_) | :moved(_, _, _)) { @about_party.add(saved.party_id) }
    if saved.what is (:between(_, holder_id, _)
        | :to_person(:came | :no_show | :unmarked, holder_id)) {
      @about_place.add((saved.party_id, holder_id))
    }

    if saved.what is :between(:offered, from, to) { @offered.add((saved.party_id, from, to)) }
  }
}
