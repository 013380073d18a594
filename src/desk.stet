// All that's waiting for the caterer.
import server/backend { Now, Staff }
import ./attendance { Turnout }
import ./parties { Summary }
import ./shown { Named, place_view, PlaceView }
import ./sponsors { Standing }
import ./state { State }

// A handover to decide on, with the sponsor's record and the stand-in's.
pub data Request { place: PlaceView, standing: Standing, turnout: Turnout }

// Each list of parties or places is in the order that they begin.
pub data Desk {
  requests: List<Request>,
  to_mark: List<Summary>,
  upcoming: List<Summary>,
  newcomers: List<Named>,
}

export query get(_: Staff, db: State, now: Now) -> Desk {
  summaries = db.parties.all_by(it => it.starts).keys().map(id => Summary(db, id, now))
  requests = db.places.all_by(it => it.stand_in).keys().filter_map(id => request(db, id, now))
  waiting = db.people.all().keys().filter(id => db.people.get(id)?.listing == :waiting)
  Desk {
    requests: requests.sorted_by(it => it.place.party.starts),
    to_mark: summaries.filter(it => it.to_mark > 0),
    upcoming: summaries.filter(it => it.party.stage == :upcoming),
    newcomers: waiting.map(id => Named(db, id)),
  }
}

fn request(db: State, place_id: Str, now: Moment) -> Request? {
  place = place_view(db, place_id, now)
  offer = try place.offer
  if not offer.is_accepted or place.party.stage != :upcoming { return none }
  Request {
    standing: Standing(db, place.holder.id),
    turnout: attendance.turnout_of(db, offer.stand_in.id),
    place,
  }
}
