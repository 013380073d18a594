// Who may see and do what, and when. Queries and mutations get their rows from these functions. One
// that takes `Staff` is for caterers alone.
import calls { Seen }
import server/backend { Staff, Tx, User }
import server/members { Member }
import server/private_rows
import ./changes
import ./news { News }
import ./person { Phone }
import ./party { Party }
import ./place { Place }
import ./roles
import ./shown { place_view, PlaceView }
import ./state { State }

pub fn any_party(db: State, _: Staff, id: Str) -> Party {
  db.parties.get(id) else fail calls.not_found("There's no such party.")
}

// Whether its reporting time is still to come, even if it's called off. A mark shows that a party
// has begun, even if the clock has since been set back.
pub fn is_before_start(db: State, party_id: Str, now: Moment) -> Bool {
  now < db.party(party_id).starts and not db.has_marks(party_id)
}

fn check_before_start(db: State, party_id: Str, now: Moment) {
  if is_before_start(db, party_id, now) { return }
  if db.party(party_id).is_called_off {
    fail calls.invalid("It's too late for that, since the party's reporting time has passed.")
  }

  fail calls.invalid("It's too late for that, since the party has begun.")
}

pub fn check_upcoming(db: State, party_id: Str, now: Moment) {
  if db.party(party_id).is_called_off { fail calls.invalid("That party has been called off.") }
  check_before_start(db, party_id, now)
}

pub fn check_begun(db: State, party_id: Str, now: Moment) {
  match db.party(party_id).stage(now) {
    :begun => {}
    :upcoming => fail calls.invalid("You can mark who came once the party has begun.")
    :called_off => fail calls.invalid("That party has been called off.")
  }
}

// Who is free for a party is only told to a caterer, or to someone who has a place there to offer.
pub fn check_may_fill(db: State, user: User, party_id: Str, now: Moment) {
  has_place = db.places.count_by(it => it.party_and_holder, (party_id, user.id)) > 0
  if not db.parties.has(party_id) or not (has_place or roles.is_caterer(user.role)) {
    fail calls.not_found("You have no place at that party.")
  }

  check_upcoming(db, party_id, now)
}

// Someone whose affairs the user may look into. Only this module can make one.
pub check Subject { pub readonly id: Text }

pub fn look_into(db: State, user: User, person_id: Str) -> Subject {
  claim if succeeds { result.id == user.id or roles.is_caterer(user.role) }

  subject_for(db, user.id, user.role, person_id)
}

// The same, in a mutation. A proof doesn't know that a `User` is the one whom the change is for.
pub fn person_to_edit(db: State, tx: Tx, person_id: Str) -> Subject {
  claim if succeeds { result.id == tx.user_id or roles.is_caterer(tx.role) }

  subject_for(db, tx.user_id, tx.role, person_id)
}

fn subject_for(db: State, user_id: Str, role: Int, person_id: Str) -> Subject {
  may_look = person_id == user_id or roles.is_caterer(role)
  if not may_look or not db.people.has(person_id) { fail calls.not_found() }
  Subject { id: person_id }
}

// This is the only function that can look inside a saved number (see main.stet).
pub fn phone_of(db: State, subject: Subject) -> Phone {
  claim result.is_empty() or db.phones.row(subject.id)?.owner == subject.id

  stored = db.phones.get(subject.id) else return ""
  stored.read(private_rows.read_as(subject.id)) else ""
}

pub fn any_phone(db: State, _: Staff, person_id: Str) -> Phone {
  phone_of(db, Subject { id: person_id })
}

pub fn check_may_rename(tx: Tx) {
  if not roles.is_caterer(tx.role) { fail calls.forbidden("Ask the caterer to change your name.") }
}

// What a server has to do with a place, which is their only way to see it.
pub type Tie = holder | stand_in | sponsor

// An offer is between the holder and the stand-in, and a result between the holder and the sponsor.
// A place's revision counts both, so it's only for the holder.
spec fn is_fit_for(place: PlaceView, reader_id: Str) -> Bool {
  place.holder.id == reader_id
    or (place.revision == 0
      and (place.offer is none or place.offer?.stand_in.id == reader_id)
      and (place.sponsor?.id == reader_id
        or (place.sponsor is none and place.mark is none and place.late_step is none)))
}

// Each note is the one that's saved, and the reader either wrote it or is whom it was written for.
spec fn has_only_notes_for(db: State, place: PlaceView, reader_id: Str) -> Bool {
  db.places.row(place.id) is some(saved)
    and (place.sponsors_note == ""
      or (place.sponsors_note == changes.holders_note(saved)
        and (saved.holder_id == reader_id or saved.sponsor_id == reader_id)))
    and (place.offer is none
      or (place.offer?.note == saved.offer?.note
        and (saved.holder_id == reader_id or saved.offer?.stand_in_id == reader_id)))
}

pub fn places_of(db: State, subject: Subject, tie: Tie, now: Moment) -> List<PlaceView> {
  claim every place in result { is_fit_for(place, subject.id) }
  claim every place in result { has_only_notes_for(db, place, subject.id) }

  ids = match tie {
    :holder => db.places.all_with_key(it => it.holder, subject.id).keys()
    :stand_in => db.places.all_with_key(it => it.stand_in, subject.id).keys()
    :sponsor => db.places.all_with_key(it => it.sponsor, subject.id).keys()
  }

  ids.map(id => shown_to(tie, place_view(db, id, now)))
}

fn shown_to(tie: Tie, take place: PlaceView) -> PlaceView {
  match tie {
    :holder => place
    :stand_in => PlaceView {
      ..place,
      sponsor: none,
      sponsors_note: "",
      mark: none,
      late_step: none,
      revision: 0,
    }
    :sponsor => PlaceView { ..place, offer: none, revision: 0 }
  }
}

// A stand-in's guess at what `shown_to` hides from them mustn't change the answer, so that isn't
// compared. The mark and the late step can be, since an offer is only answered at a party that has
// neither. A list also has lapsed offers, whose places may be marked.
fn check_unchanged_for_stand_in(db: State, seen: Seen<PlaceView>, now: Moment) {
  PlaceView { sponsor, sponsors_note, revision, .. } = seen.value
  current = place_view(db, seen.value.id, now)
  seen.check_unchanged(PlaceView { ..current, sponsor, sponsors_note, revision })
}

pub fn own_news(db: State, user: User, count: Int) -> List<News> {
  newest = db.events.all_with_key(it => it.told, user.id).reversed().limit(count)
  newest.map(row => News(db, row.key(), row.value(), user.id))
}

// All of a party's history, with the newest first.
pub fn party_news(db: State, staff: Staff, party_id: Str) -> List<News> {
  newest = db.events.all_with_key(it => it.party, party_id).reversed()
  newest.map(row => News(db, row.key(), row.value(), staff.id))
}

// One line, for a mail. It may have waited, so this goes by the role that the reader has now.
pub fn news_for(db: State, reader: Member, event_id: Str) -> News? {
  claim if result is not none {
    roles.is_caterer(reader.role)
      or (db.events.row(event_id) is some(line) and line.told.has(reader.id))
  }

  saved = try db.events.get(event_id)
  if not (roles.is_caterer(reader.role) or saved.told.has(reader.id)) { return none }
  News(db, event_id, saved, reader.id)
}

// ## Places to change
// `seen` comes from the browser, so it's only compared. The saved row says what's allowed.

pub fn own_place(db: State, tx: Tx, seen: Seen<PlaceView>) -> Place {
  if db.places.get(seen.value.id) is some(saved) and saved.holder_id == tx.user_id {
    check_upcoming(db, saved.party_id, tx.now)
    check_unchanged(db, seen, tx.now)
    return saved
  }

  fail calls.not_found("That place isn't yours. It may have just changed hands.")
}

pub fn offered_place(db: State, tx: Tx, seen: Seen<PlaceView>) -> Place {
  if db.places.get(seen.value.id) is some(saved) and saved.offer?.stand_in_id == tx.user_id {
    check_upcoming(db, saved.party_id, tx.now)
    check_unchanged_for_stand_in(db, seen, tx.now)
    return saved
  }

  fail calls.not_found("That place isn't on offer to you. The offer may have been withdrawn.")
}

pub fn place_to_arrange(db: State, staff: Staff, seen: Seen<PlaceView>, now: Moment) -> Place {
  saved = any_place(db, staff, seen.value.id)
  check_upcoming(db, saved.party_id, now)
  check_unchanged(db, seen, now)
  saved
}

// A party that's called off can still lose a place, so that one server can't keep it off.
pub fn place_to_remove(db: State, staff: Staff, seen: Seen<PlaceView>, now: Moment) -> Place {
  saved = any_place(db, staff, seen.value.id)
  check_before_start(db, saved.party_id, now)
  check_unchanged(db, seen, now)
  saved
}

pub fn place_on_the_day(db: State, staff: Staff, seen: Seen<PlaceView>, now: Moment) -> Place {
  saved = any_place(db, staff, seen.value.id)
  check_begun(db, saved.party_id, now)
  check_unchanged(db, seen, now)
  saved
}

pub fn place_at(db: State, _: Staff, party_id: Str, id: Str) -> Place {
  if db.places.get(id) is some(saved) and saved.party_id == party_id { return saved }
  fail calls.not_found("That party has no such place.")
}

fn any_place(db: State, _: Staff, id: Str) -> Place {
  db.places.get(id) else fail calls.not_found("That place has been removed.")
}

fn check_unchanged(db: State, seen: Seen<PlaceView>, now: Moment) {
  seen.check_unchanged(place_view(db, seen.value.id, now))
}
