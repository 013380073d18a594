// What the page is sent about a saved row. access.stet decides who is sent which.
import ./party { Stage }
import ./state { State }

pub data PartyView {
  key id: Text,
  title: Text,
  venue: Text,
  starts: Moment,
  ends: Moment,
  pay: Int,
  note: Text,
  stage: Stage,
}

pub fn party_view(db: State, id: Str, now: Moment) -> PartyView {
  saved = db.party(id)
  party.Party { title, venue, starts, ends, pay, note, .. } = saved
  PartyView { id, title, venue, starts, ends, pay, note, stage: saved.stage(now) }
}
