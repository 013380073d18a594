// Planning parties, which only a caterer does.
import calls { Edit, Seen }
import fields
import time { Date, TimeOfDay }
import server/backend { Now, Staff, Tx }
import ../share/lagos
import ./access
import ./changes
import ./handovers
import ./history
import ./news { News }
import ./party { Naira, Note, Party, Title, Venue }
import ./schedule
import ./shown { party_view, PartyView, place_view, PlaceView }
import ./state { State }
import ./valid

// A party as its form has it, in Lagos time.
pub data Plan {
  title: Title,
  venue: Venue,
  day: Date,
  report_at: TimeOfDay,
  close_at: TimeOfDay,
  pay: Naira,
  note: Note,
}

// This is two years. A date beyond that is taken for a slip in typing the year.
const furthest_ahead = 24h * 731

fn Plan.new(saved: Party) -> Plan {
  Party { title, venue, starts, ends, pay, note, .. } = saved
  (report_at, close_at) = (lagos.time_of_day(starts), lagos.time_of_day(ends))
  Plan { title, venue, day: lagos.date(starts), report_at, close_at, pay, note }
}

fn planned_party(plan: Plan, now: Moment) -> Party {
  Plan { title, venue, day, report_at, close_at, pay, note } = plan
  (starts, closes) = (lagos.moment(day, report_at), lagos.moment(day, close_at))
  if starts <= now {
    fail calls.invalid("That day and time have already passed.", field: "day")
  }

  if starts > now + furthest_ahead {
    fail calls.invalid("That's over two years away. Check the year.", field: "day")
  }

  Party {
    title,
    venue,
    starts,
    ends: if closes > starts { closes } else { closes + 24h },
    pay,
    note,
  }
}

pub data Summary {
  party: PartyView,
  booked: Int,
  pending: Int,
  came: Int,
  missed: Int,
  to_mark: Int,
  can_be_put_back: Bool,
}

pub Summary is fields.Fields

pub fn Summary.new(db: State, id: Str, now: Moment) -> Summary {
  places = db.places.all_with_key(it => it.party, id).values()
  shown_party = party_view(db, id, now)
  Summary {
    booked: places.size,
    pending: if shown_party.stage is :upcoming {
      places.count(it => it.offer is not none)
    } else {
      0
    },
    came: places.count(it => it.mark == :came),
    missed: places.count(it => it.mark == :no_show),
    to_mark: if shown_party.stage is :begun { places.count(it => it.mark is none) } else { 0 },
    can_be_put_back: shown_party.stage is :called_off and access.is_before_start(db, id, now),
    party: shown_party,
  }
}

export query list(_: Staff, db: State, now: Now) -> List<Summary> {
  db.parties.all().keys().map(id => Summary(db, id, now))
}

// Servers are sent places too, so the numbers are kept apart from those.
pub data Roster {
  summary: Summary,
  places: List<PlaceView>,
  phones: Map<Text, Text>,  // of each holder, sponsor and stand-in, by their id
  news: List<News>,
}

export query get(staff: Staff, db: State, now: Now, id: Text) -> Roster {
  _ = access.any_party(db, staff, id)
  places =
    db.places.all_with_key(it => it.party, id).keys().map(place_id => place_view(db, place_id, now))
  named = places.map(it => it.holder)
    + places.filter_map(it => it.sponsor)
    + places.filter_map(it => it.offer?.stand_in)
  Roster {
    phones: Map.of(named, it => (it.id, Text(access.any_phone(db, staff, it.id)))),
    news: access.party_news(db, staff, id),
    summary: Summary(db, id, now),
    places: places.sorted_by(it => it.holder.name.lower_ascii()),
  }
}

export query plan_of(staff: Staff, db: State, id: Text) -> Plan {
  Plan(access.any_party(db, staff, id))
}

export mutation add(_: Staff, edit db: State, edit tx: Tx, plan: Plan) -> Text {
  id = tx.new_id()
  db.parties.insert(id, planned_party(plan, tx.now))
  id
}

export mutation update(
  staff: Staff,
  edit db: State,
  edit tx: Tx,
  id: Text,
  plan: Edit<Plan>,
) -> Plan {
  saved = access.any_party(db, staff, id)
  access.check_upcoming(db, id, tx.now)
  changed = planned_party(plan.over(Plan(saved)), tx.now)
  db.parties.put(id, changed)
  if schedule.double_booked(db, id) is some(person_id) {
    fail calls.invalid("{db.name_of(person_id)} has a place at another party at that time.")
  }

  if changed.is_moved_from(saved) {
    history.record_move(edit db, edit tx, id, saved, changed)
    handovers.ask_again(edit db, edit tx, id)
  } else if changed != saved {
    history.record_party(edit db, edit tx, id, :changed)
  }

  Plan(changed)
}

export mutation call_off(staff: Staff, edit db: State, edit tx: Tx, seen: Seen<PartyView>) {
  id = seen.value.id
  saved = access.any_party(db, staff, id)
  if saved.is_called_off { return }
  seen.check_unchanged(party_view(db, id, tx.now))
  if db.has_marks(id) {
    fail calls.invalid("Someone has been marked for this party, so it can't be called off.")
  }

  db.parties.put(id, Party { ..saved, is_called_off: true })
  history.record_party(edit db, edit tx, id, :called_off)
}

export mutation put_back(staff: Staff, edit db: State, edit tx: Tx, seen: Seen<PartyView>) {
  claim if succeeds and (old db).parties.row(seen.value.id) is some(was) {
    db.parties.row(seen.value.id) == Party { ..was, is_called_off: false }
      and (not was.is_called_off or changes.has_reopened_offers(old db, db, seen.value.id))
  }

  claim if succeeds {
    changes.touches_only_party(old db, db, seen.value.id)
      and changes.keeps_holders_sponsors_and_marks(old db, db)
  }

  id = seen.value.id
  saved = access.any_party(db, staff, id)
  if not saved.is_called_off { return }
  if not access.is_before_start(db, id, tx.now) {
    fail calls.invalid("It can't be put back on, since its reporting time has passed.")
  }

  seen.check_unchanged(party_view(db, id, tx.now))
  db.parties.put(id, Party { ..saved, is_called_off: false })
  check_holders(db, id)
  history.record_put_back(edit db, edit tx, id)
  handovers.reopen_offers(edit db, edit tx, id)
}

// While a party is off, its servers are free to leave the list or to work elsewhere.
fn check_holders(db: State, party_id: Str) {
  claim every id: Text {
    if succeeds and db.places.row(id) is some(place) and place.party_id == party_id {
      db.is_listed(place.holder_id) and valid.is_only_place(db, id)
    }
  }

  ids = db.places.all_with_key(it => it.party, party_id).keys()
  unlisted =
    ids.filter(id => db.places.get(id) is some(place) and not db.is_listed(place.holder_id))
  if not unlisted.is_empty() {
    fail calls.invalid(
      "It can't be put back on while a server there is off the list: {holder_names(db, unlisted)}."
    )
  }

  clashing = ids.filter(id => schedule.clashes(db, id))
  if not clashing.is_empty() {
    fail calls.invalid(
      "It can't be put back on while a server there has another place at that time: {clash_names(db, clashing)}."
    )
  }
}

fn holder_names(db: State, place_ids: [Text]) -> Text {
  place_ids
    .filter_map(id => db.places.get(id))
    .map(it => db.name_of(it.holder_id))
    .sorted()
    .join(", ")
}

// Each holder, with the other parties that they're due at, as in "Ada (Breakfast), Efe (Naming)".
fn clash_names(db: State, place_ids: [Text]) -> Text {
  place_ids
    .filter_map(id => db.places.get(id))
    .map(place => {
      others = schedule.other_parties_during(db, place.holder_id, place.party_id)
      "{db.name_of(place.holder_id)} ({others.map(it => Text(it.title)).join(" and ")})"
    })
    .sorted()
    .join(", ")
}
