// What the page is sent about a saved row. access.stet decides who is sent which, and
// revisions.stet says what each `revision` counts.
import ./blocked
import ./party { Stage }
import ./place { Mark }
import ./revisions
import ./state { State }

pub data PartyView {
  key id: Text,
  title: Text,
  venue: Text,
  starts: Moment,
  ends: Moment,
  pay: Int,
  note: Text,
  stage: Stage,
  revision: Int,
}

pub fn party_view(db: State, id: Str, now: Moment) -> PartyView {
  saved = db.party(id)
  party.Party { title, venue, starts, ends, pay, note, .. } = saved
  revision = revisions.of_party(db, id)
  PartyView { id, title, venue, starts, ends, pay, note, stage: saved.stage(now), revision }
}

pub data Named { key id: Text, name: Text }

pub fn Named.new(db: State, id: Str) -> Named { Named { id, name: db.name_of(id) } }

pub data OfferView {
  stand_in: Named,
  note: Text,
  is_accepted: Bool,
  is_blocked: Bool,
  revision: Int,
}

// This leaves out the earlier sponsor, whom the holder and their sponsor aren't told of.
pub table LateStepView | label: Str {
  came_instead         | "Came instead"
  called_in            | "Called in"
}

// This has all that a decision about the place depends on.
pub data PlaceView {
  key id: Text,
  party: PartyView,
  holder: Named,
  sponsor: Named?,
  sponsors_note: Text,
  offer: OfferView?,
  mark: Mark?,
  late_step: LateStepView?,
  revision: Int,
}

pub fn place_view(db: State, id: Str, now: Moment) -> PlaceView {
  saved = db.places.get(id) else panic("the caller has just found this place")
  PlaceView {
    id,
    party: party_view(db, saved.party_id, now),
    holder: Named(db, saved.holder_id),
    sponsor: saved.sponsor_id.map(sponsor_id => Named(db, sponsor_id)),
    sponsors_note: saved.sponsors_note(),
    offer: saved.offer.map(it => OfferView {
      stand_in: Named(db, it.stand_in_id),
      note: it.note,
      is_accepted: it.is_accepted,
      is_blocked: blocked.is_blocked(db, id, now),
      revision: revisions.of_offer(db, saved, it),
    }),
    mark: saved.mark,
    late_step: match saved.late_step {
      some(:came_instead(_, _)) => :came_instead
      some(:called_in) => :called_in
      none => none
    },
    revision: revisions.of_place(db, saved),
  }
}
