// Adds lines to a party's history, and says who is told of each. news.stet words them.
import server/backend { Tx }
import ./event { Event, HandoverStep, Happening, Hours, PartyStep, PersonStep }
import ./news_mail
import ./party { Party }
import ./place { Place }
import ./recorded
import ./state { State }
import ./valid

// Everyone who has a place there, or has been offered one, is told.
pub fn record_party(edit db: State, edit tx: Tx, party_id: Str, step: PartyStep) {
  places = db.places.all_with_key(it => it.party, party_id).values()
  add(edit db, edit tx, party_id, :to_party(step), holders_and_stand_ins(places))
}

// Sponsors are told of this too, so that they can remind whoever they answer for.
pub fn record_move(edit db: State, edit tx: Tx, party_id: Str, was: Party, party: Party) {
  told = all_concerned(db, party_id)
  (from, to) =
    (Hours { starts: was.starts, ends: was.ends }, Hours { starts: party.starts, ends: party.ends })
  has_other_changes = party != Party { ..was, starts: party.starts, ends: party.ends }
  add(edit db, edit tx, party_id, :moved(from, to, has_other_changes), told)
}

// Sponsors are told of this as well, since they answer for their stand-ins again.
pub fn record_put_back(edit db: State, edit tx: Tx, party_id: Str) {
  told = all_concerned(db, party_id)
  add(edit db, edit tx, party_id, :to_party(:put_back), told)
}

fn all_concerned(db: State, party_id: Str) -> List<Text> {
  claim recorded.has_all_concerned(result, db, party_id)

  places = db.places.all_with_key(it => it.party, party_id).values()
  holders_and_stand_ins(places) + places.filter_map(it => it.sponsor_id)
}

fn once_each(people: [Text]) -> List<Text> {
  claim every id: Text { result.has(id) == people.has(id) }

  Set.of(people).into_list()
}

fn holders_and_stand_ins(places: [Place]) -> List<Text> {
  places.map(it => it.holder_id) + places.filter_map(it => it.offer?.stand_in_id)
}

// The holder and their sponsor are told.
pub fn record_holder(edit db: State, edit tx: Tx, saved: Place, step: PersonStep) {
  var told: List<Text> = [saved.holder_id]
  if saved.sponsor_id is some(id) { told.push(id) }
  add(edit db, edit tx, saved.party_id, :to_person(step, saved.holder_id), told)
}

// The holder and the other server are told. `saved` is the place as it was before this step.
pub fn record_handover(edit db: State, edit tx: Tx, saved: Place, step: HandoverStep, to_id: Text) {
  Place { party_id, holder_id, .. } = saved
  add(edit db, edit tx, party_id, :between(step, holder_id, to_id), [holder_id, to_id])
}

// For a step that gives the place to someone else. Any sponsor that it had is freed, and gets a
// line of their own, since they aren't told who has it now.
pub fn record_new_holder(
  edit db: State,
  edit tx: Tx,
  saved: Place,
  step: HandoverStep,
  to_id: Text,
) {
  record_handover(edit db, edit tx, saved, step, to_id)
  record_for_sponsor(edit db, edit tx, saved, :freed_as_sponsor)
}

// `saved` is the place that a stand-in came to instead, and `restored` is what it has gone back to.
pub fn record_return(edit db: State, edit tx: Tx, saved: Place, restored: Place) {
  record_handover(edit db, edit tx, saved, :taken_back, restored.holder_id)
  record_for_sponsor(edit db, edit tx, restored, :sponsor_again)
}

fn record_for_sponsor(edit db: State, edit tx: Tx, saved: Place, step: PersonStep) {
  id = saved.sponsor_id else return
  add(edit db, edit tx, saved.party_id, :to_person(step, id), [id])
}

// Only each holder is told, since the stand-in hears of their other place.
pub fn record_blocked(edit db: State, edit tx: Tx, places: [Place]) {
  claim recorded.keeps_history(old db, db)

  for saved in places {
    invariant recorded.keeps_history(old db, db)

    Place { party_id, holder_id, .. } = saved
    offer = saved.offer else panic("only a handover can be blocked")
    add(edit db, edit tx, party_id, :between(:blocked, holder_id, offer.stand_in_id), [holder_id])
  }
}

fn add(edit db: State, edit tx: Tx, party_id: Str, what: Happening, people: [Text]) {
  (id, added) = (tx.new_id(), Event { party_id, at: tx.now, what, told: once_each(people) })
  news_mail.queue(edit tx, id, added)
  db.events.insert(id, added)
}
