// A server's record in full, for them and for the caterer.
import fields
import server/backend { Now, User }
import ./access
import ./attendance { Turnout }
import ./place { Mark }
import ./shown { Named, PlaceView }
import ./sponsors { Standing }
import ./state { State }
import ./trust { Outcome }

pub data Entry {
  id: Text,
  party: Text,
  starts: Moment,
  holder: Text,
  mark: Mark?,
  is_in_last_three: Bool = false,
}

pub Entry is fields.Fields

// `sent` has the places that they were the last to pass on, and `held` has their own.
pub data Record {
  person: Named,
  standing: Standing,
  turnout: Turnout,
  sent: List<Entry>,
  held: List<Entry>,
}

// With no id, this is the user's own.
export query get(user: User, db: State, now: Now, id: Text?) -> Record {
  subject = access.look_into(db, user, id else user.id)
  var sent = entries(access.places_of(db, subject, :sponsor, now)), marked = 0
  for edit entry in sent {
    if entry.mark is none { continue }
    entry.is_in_last_three = marked < 3
    marked += 1
  }

  Record {
    person: Named(db, subject.id),
    standing: Standing(db, subject.id),
    turnout: attendance.turnout_of(db, subject.id),
    sent,
    held: entries(access.places_of(db, subject, :holder, now)),
  }
}

// These are latest first, in the order that trust goes by.
fn entries(places: [PlaceView]) -> List<Entry> {
  going_ahead = places.filter(it => it.party.stage != :called_off)
  found = going_ahead.map(it => Entry {
    id: it.id,
    party: it.party.title,
    starts: it.party.starts,
    holder: it.holder.name,
    mark: it.mark,
  })

  found.sorted_by(it => Outcome { at: it.starts, came: it.mark == :came }.order())
}
