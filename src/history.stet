// Keeps the history of each party and its places, and puts it into words.
import server/backend { Tx }
import ../share/lagos
import ./event { Event, HandoverStep, Happening, Hours, PartyStep, PersonStep }
import ./news_mail
import ./party { Party }
import ./place { Place }
import ./state { State }
import ./valid

// Everyone who has a place there, or has been offered one, is told.
pub fn note_party(edit db: State, edit tx: Tx, party_id: Str, step: PartyStep) {
  places = db.places.all_with_key(it => it.party, party_id).values()
  add(edit db, edit tx, party_id, :to_party(step), holders_and_stand_ins(places))
}

// Sponsors are told of this too, so that they can remind whoever they answer for.
pub fn note_move(edit db: State, edit tx: Tx, party_id: Str, was: Party, party: Party) {
  told = all_concerned(db, party_id)
  (from, to) =
    (Hours { starts: was.starts, ends: was.ends }, Hours { starts: party.starts, ends: party.ends })
  has_other_changes = party != Party { ..was, starts: party.starts, ends: party.ends }
  add(edit db, edit tx, party_id, :moved(from, to, has_other_changes), told)
}

// Sponsors are told of this as well, since they answer for their stand-ins again.
pub fn note_put_back(edit db: State, edit tx: Tx, party_id: Str) {
  told = all_concerned(db, party_id)
  add(edit db, edit tx, party_id, :to_party(:put_back), told)
}

fn all_concerned(db: State, party_id: Str) -> List<Text> {
  claim valid.has_all_concerned(result, db, party_id)

  places = db.places.all_with_key(it => it.party, party_id).values()
  holders_and_stand_ins(places) + places.filter_map(it => it.sponsor_id)
}

fn once_each(people: [Text]) -> List<Text> {
  claim every id: Text { result.has(id) == people.has(id) }

  Set.of(people).into_list()
}

fn holders_and_stand_ins(places: [Place]) -> List<Text> {
  places.map(it => it.holder_id) + places.filter_map(it => it.offer?.stand_in_id)
}

// The holder and their sponsor are told.
pub fn note_holder(edit db: State, edit tx: Tx, saved: Place, step: PersonStep) {
  told: List<Text> = [saved.holder_id, saved.sponsor_id else saved.holder_id]
  add(edit db, edit tx, saved.party_id, :to_person(step, saved.holder_id), told)
}

// `saved` is the place as it was before this step.
pub fn note_handover(edit db: State, edit tx: Tx, saved: Place, step: HandoverStep, to_id: Text) {
  Place { party_id, holder_id, .. } = saved
  add(edit db, edit tx, party_id, :between(step, holder_id, to_id), [holder_id, to_id])
  if step is (:approved | :handed_over | :rebooked | :came_instead)
      and saved.sponsor_id is some(id) {
    add(edit db, edit tx, party_id, :to_person(:freed_as_sponsor, id), [id])
  }
}

// `saved` is the place that a stand-in came to instead, and `restored` is what it has gone back to.
pub fn note_return(edit db: State, edit tx: Tx, saved: Place, restored: Place) {
  note_handover(edit db, edit tx, saved, :taken_back, restored.holder_id)
  if restored.sponsor_id is some(id) {
    add(edit db, edit tx, saved.party_id, :to_person(:sponsor_again, id), [id])
  }
}

// Only each holder is told, since the stand-in hears of their other place.
pub fn note_blocked(edit db: State, edit tx: Tx, places: [Place]) {
  claim valid.keeps_history(old db, db)

  for saved in places {
    invariant valid.keeps_history(old db, db)

    Place { party_id, holder_id, .. } = saved
    offer = saved.offer else panic("only a handover can be blocked")
    add(edit db, edit tx, party_id, :between(:blocked, holder_id, offer.stand_in_id), [holder_id])
  }
}

fn add(edit db: State, edit tx: Tx, party_id: Str, what: Happening, people: [Text]) {
  (id, added) = (tx.new_id(), Event { party_id, at: tx.now, what, told: once_each(people) })
  news_mail.queue(edit tx, id, added)
  db.events.insert(id, added)
}

pub data News { key id: Text, at: Moment, party: Text, text: Text }

pub fn News.new(db: State, id: Str, saved: Event, reader_id: Str) -> News {
  text = match saved.what {
    :to_party(:changed) => "The caterer changed the party's details."
    :to_party(:called_off) => "The caterer called the party off."
    :to_party(:put_back) => "The party is back on."
    :moved(from, to, has_other_changes) => move_text(from, to, has_other_changes)
    :to_person(step, person_id) => person_text(step, mention(db, person_id, reader_id))
    :between(step, from_id, to_id) =>
      handover_text(step, mention(db, from_id, reader_id), mention(db, to_id, reader_id))
  }

  News { id, at: saved.at, party: db.party(saved.party_id).title, text }
}

fn move_text(from: Hours, to: Hours, has_other_changes: Bool) -> Text {
  (was, is_now) = (lagos.when_text(from.starts, from.ends), lagos.when_text(to.starts, to.ends))
  more = if has_other_changes { " Other details changed too." } else { "" }
  "The caterer moved the party from {was}, to {is_now}.{more}"
}

// What to call someone at the start of a sentence, and later in one, and their form of "to be".
data Mention { first: Text, later: Text, verb: Text }

fn mention(db: State, person_id: Str, reader_id: Str) -> Mention {
  if person_id == reader_id { return Mention { first: "You", later: "you", verb: "are" } }
  Mention { first: db.name_of(person_id), later: db.name_of(person_id), verb: "is" }
}

fn person_text(step: PersonStep, who: Mention) -> Text {
  match step {
    :booked => "The caterer booked {who.later}."
    :removed => "The caterer no longer needs {who.later}."
    :came => "{who.first} came."
    :no_show => "The caterer marked {who.later} as a no-show."
    :unmarked => "The caterer cleared the mark for {who.later}."
    :freed_as_sponsor =>
      "The place changed hands again, so it no longer counts for {who.later} as a sponsor."
    :sponsor_again => "The caterer took back a change of hands, so the place counts for {who.later} as a sponsor again."
    :call_in_taken_back => "The caterer took back calling {who.later} in, so that place is removed."
    :called_in => "The caterer called {who.later} in."
  }
}

fn handover_text(step: HandoverStep, from: Mention, to: Mention) -> Text {
  match step {
    :offered => "{from.first} asked {to.later} to stand in."
    :withdrawn => "{from.first} withdrew the offer to {to.later}."
    :declined => "{to.first} declined, so the place stayed with {from.later}."
    :accepted => "{to.first} agreed to stand in for {from.later}, if the caterer approves."
    :refused =>
      "The caterer refused the handover to {to.later}, so the place stayed with {from.later}."
    :stand_in_left => "The offer ended because {to.later} {to.verb} no longer on the list, so the place stayed with {from.later}."
    :blocked => "{to.first} {to.verb} no longer free, so the place is still with {from.later}."
    :approved => "The caterer approved, and {to.later} took over from {from.later}."
    :handed_over => "{to.first} took over from {from.later}, with no approval needed."
    :overtaken =>
      "The offer from {from.later} to {to.later} ended, since the caterer changed the booking."
    :asked_again =>
      "The party moved, so a new yes is needed for {to.later} to stand in for {from.later}."
    :reopened => "The call-off ended the earlier yes, so a new yes is needed for {to.later} to stand in for {from.later}."
    :rebooked => "The caterer moved the place from {from.later} to {to.later}."
    :came_instead => "The caterer recorded that {to.later} came instead of {from.later}."
    :taken_back =>
      "The caterer took back that {from.later} came instead, so the place returned to {to.later}."
  }
}
