// What a server reads about places.
import server/backend { Now, User }
import ./access
import ./attendance { Turnout }
import ./news { News }
import ./schedule
import ./shown { Named, PlaceView }
import ./sponsors { Standing }
import ./state { State }

// The user's places at parties that aren't over, soonest first.
pub data Mine {
  held: List<PlaceView>,
  offered: List<PlaceView>,
  passed_on: List<PlaceView>,
  standing: Standing,
  news: List<News>,
}

export query mine(user: User, db: State, now: Now) -> Mine {
  held = current(db, user, :holder, now)

  // A lapsed offer says that they needn't come, which is wrong if they have a place there.
  offered = current(db, user, :stand_in, now)
    .filter(it => it.party.stage != :begun or held.all(own => own.party.id != it.party.id))

  // A place that's being offered back to its sponsor is only listed as an offer.
  passed_on = current(db, user, :sponsor, now).filter(it => offered.all(other => other.id != it.id))
  Mine {
    held,
    offered,
    passed_on,
    standing: Standing(db, user.id),
    news: access.own_news(db, user, count: 20),
  }
}

fn current(db: State, user: User, tie: access.Tie, now: Moment) -> List<PlaceView> {
  subject = access.look_into(db, user, user.id)
  not_over = access.places_of(db, subject, tie, now).filter(it => it.party.ends > now)
  not_over.sorted_by(it => it.party.starts)
}

pub data Candidate { person: Named, turnout: Turnout }

export query candidates(user: User, db: State, now: Now, party_id: Text) -> List<Candidate> {
  access.check_may_fill(db, user, party_id, now)
  free_for(db, party_id)
}

// Those who could take a place at this party, by name.
pub fn free_for(db: State, party_id: Str) -> List<Candidate> {
  free =
    db.people.all().keys().filter(id => db.is_listed(id) and not schedule.is_busy(db, id, party_id))
  free
    .map(id => Candidate { person: Named(db, id), turnout: attendance.turnout_of(db, id) })
    .sorted_by(it => it.person.name.lower_ascii())
}
