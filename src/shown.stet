// What the page is sent about a saved row. access.stet decides who is sent which.
import ./party { Stage }
import ./place { Mark }
import ./state { State }

pub data PartyView {
  key id: Text,
  title: Text,
  venue: Text,
  starts: Moment,
  ends: Moment,
  pay: Int,
  note: Text,
  stage: Stage,
}

pub fn party_view(db: State, id: Str, now: Moment) -> PartyView {
  saved = db.party(id)
  party.Party { title, venue, starts, ends, pay, note, .. } = saved
  PartyView { id, title, venue, starts, ends, pay, note, stage: saved.stage(now) }
}

pub data Named { key id: Text, name: Text }

pub fn Named.new(db: State, id: Str) -> Named { Named { id, name: db.name_of(id) } }

// A mutation is passed this back, and refuses if any of it has changed. So it has all that a
// decision about the place depends on.
pub data PlaceView { key id: Text, party: PartyView, holder: Named, mark: Mark? }

pub fn place_view(db: State, id: Str, now: Moment) -> PlaceView {
  saved = db.places.get(id) else panic("the caller has just found this place")
  PlaceView {
    id,
    party: party_view(db, saved.party_id, now),
    holder: Named(db, saved.holder_id),
    mark: saved.mark,
  }
}
