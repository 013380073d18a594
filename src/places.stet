// What a server reads about places.
import server/backend { Now, User }
import ./access
import ./attendance { Turnout }
import ./schedule
import ./shown { Named, place_view, PlaceView }
import ./state { State }

// The user's places at parties that aren't over, soonest first.
export query mine(user: User, db: State, now: Now) -> List<PlaceView> {
  places = access.own_place_ids(db, user).map(id => place_view(db, id, now))
  places.filter(it => it.party.ends > now).sorted_by(it => it.party.starts)
}

pub data Candidate { person: Named, turnout: Turnout }

// Those who could take a place at this party, by name.
export query candidates(user: User, db: State, now: Now, party_id: Text) -> List<Candidate> {
  access.check_may_fill(db, user, party_id, now)
  free = db.people.all()
    .keys()
    .filter(id => db.is_listed(id) and schedule.places_during(db, id, party_id) == 0)
  free
    .map(id => Candidate { person: Named(db, id), turnout: attendance.turnout_of(db, id) })
    .sorted_by(it => it.person.name.lower_ascii())
}
