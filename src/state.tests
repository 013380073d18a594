// These tests break each rule on purpose. The mutations never do, so nothing else would notice if a
// rule were weakened or removed.

import ./event { HandoverStep, Happening, Hours }
import ./place { Offer }

const starts = Moment.epoch() + 24h

const wedding = Party {
  title: "Wedding",
  venue: "Ikeja",
  starts,
  ends: starts + 6h,
  pay: 15_000,
  note: "",
}

const called_off = Party { ..wedding, is_called_off: true }
const adas_place = Place { party_id: "wedding", holder_id: "ada" }

fn sample_state(party: Party, first_place: Place) -> State {
  var sample = State {}
  for id in ["ada", "bisi", "chidi"] {
    sample.people.insert(id, Person { name: id, listing: :listed })
  }

  sample.people.insert("newcomer", Person { name: "Newcomer", listing: :waiting })
  sample.parties.insert("wedding", party)
  sample.places.insert("1", first_place)
  sample.events.insert("1", Event {
    party_id: "wedding",
    at: starts,
    what: :to_party(:changed),
    told: [],
  })

  sample
}

// Returns the name of the rule that stops `user_id` from making this edit, or "" if none does.
fn broken_by(
  user_id: Str,
  at: Moment = Moment.epoch(),
  party: Party = wedding,
  from: Place = adas_place,
  make_edit: fn(edit State),
) -> Text {
  broken_in(sample_state(party, from), user_id, at, make_edit)
}

fn broken_in(before: State, user_id: Str, at: Moment, make_edit: fn(edit State)) -> Text {
  role = if user_id == "caterer" { Role.caterer } else { Role.server }
  var after = copy before, tx = saved_state.fake_tx(user_id, at, role.rank())
  make_edit(edit after)
  saved_state.run_rules(before, after, edit tx)
  if tx.broken_rule is some(rule) { "{rule.text()}" } else { "" }
}

test "only a caterer keeps the list" {
  rule = "only a caterer keeps the list"
  (waiting, listed) =
    (Person { name: "Dayo", listing: :waiting }, Person { name: "Dayo", listing: :listed })
  expect broken_by("dayo", db => db.people.put("dayo", waiting)) == ""
  expect broken_by("caterer", db => db.people.put("newcomer", listed)) == ""
  expect broken_by("dayo", db => db.people.put("dayo", listed)) == rule
  expect broken_by(each("newcomer", "ada"), db => db.people.put("newcomer", listed)) == rule
  expect broken_by("ada", db => db.people.put("ada", listed)) == rule
}

test "nobody on the list is given a name that's taken" {
  rule = "nobody on the list is given a name that's taken"
  (id, second) = (each("chidi", "newcomer", "dayo"), Person { name: " BISI", listing: :listed })
  expect broken_by("caterer", db => db.people.put(id, second)) == rule
  expect broken_by("caterer", db => db.people.put("bisi", second)) == ""
  expect broken_by("caterer", db => db.people.put(id, Person { ..second, name: "Newcomer" })) == ""
  expect broken_by("caterer", db => db.people.put(id, Person {
    ..second,
    listing: each(:waiting, :unlisted),
  })) == ""
}

// Gives a party these details, and writes that in its history.
fn replan(edit db: State, id: Str, party: Party, told: [Text] = ["ada", "bisi", "chidi"]) {
  was = db.parties.get(id) else party
  db.parties.put(id, party)
  db.events.put("move", Event { party_id: id, at: starts, what: move_line(was, party), told })
}

fn move_line(from: Party, to: Party) -> Happening {
  :moved(
    Hours { starts: from.starts, ends: from.ends },
    Hours { starts: to.starts, ends: to.ends },
    false,
  )
}

test "only a caterer plans parties, and only beforehand" {
  later = Party { ..wedding, starts: starts + 1h }
  rule = "a party is fixed once it has begun or is called off"
  expect broken_by("caterer", db => replan(edit db, "wedding", later)) == ""
  expect broken_by("ada", db => db.parties.put(each("wedding", "new"), later))
    == "only a caterer plans parties"
  expect broken_by("caterer", at: starts, db => db.parties.put("wedding", later)) == rule
}

test "a party is never set for a time that has passed" {
  (id, earlier) = (each("wedding", "new"), Party { ..wedding, starts: starts - 2h })
  expect broken_by("caterer", at: starts - 121m, db => replan(edit db, id, earlier)) == ""
  expect broken_by("caterer", at: starts - each(2h, 1h), db => db.parties.put(id, earlier))
    == "a party is never set for a time that has passed"
}

test "only a caterer adds or removes a place, and only beforehand" {
  bisis = Place { ..adas_place, holder_id: "bisi" }
  expect broken_by("caterer", db => db.places.put("2", bisis)) == ""
  expect broken_by("bisi", db => db.places.put("2", bisis))
    == "only a caterer adds or removes a place"
  expect broken_by("ada", db => db.places.remove("1")) == "only a caterer adds or removes a place"

  too_late = "places are fixed once their party has begun or is called off"
  expect broken_by("caterer", at: starts, db => db.places.put(each("1", "2"), bisis)) == too_late
  expect broken_by("caterer", at: starts, db => db.places.remove("1")) == too_late
}

test "a party that's off can lose a place until its reporting time, but not gain or change one" {
  expect broken_by("caterer", at: starts - 1ms, party: called_off, db => db.places.remove("1"))
    == ""
  expect broken_by("caterer", at: starts, party: called_off, db => db.places.remove("1")) == frozen

  bisis = Place { ..adas_place, holder_id: "bisi" }
  expect broken_by("caterer", party: called_off, db => db.places.put(each("1", "2"), bisis))
    == frozen
}

test "whoever has a place to come is on the list" {
  unlisted = Place { ..adas_place, holder_id: each("newcomer", "nobody") }
  expect broken_by("caterer", db => db.places.put("1", unlisted))
    == "only someone on the list is given a place"
  expect broken_by("caterer", db => db.people.put("ada", Person {
    name: "Ada",
    listing: :unlisted,
  })) == "nobody leaves the list with a place still to come"
}

test "nobody has two places at the same time" {
  expect broken_by("caterer", db => db.places.put("2", adas_place))
    == "nobody has two places at the same time"
}

test "two parties clash for a server just when they share a moment, however that comes about" {
  // The wedding lasts for six hours.
  (later_by, length, is_clash) = each(
    (0h, 6h, true),
    (1h, 1h, true),
    (359m, 1h, true),
    (6h, 1h, false),
    (1m - 24h, 24h, true),
    (0h - 24h, 24h, false),
  )
  naming = Party { ..wedding, starts: starts + later_by, ends: starts + later_by + length }
  (second, now) = (Place { ..adas_place, party_id: "naming" }, starts - 48h)
  expected = if is_clash { "nobody has two places at the same time" } else { "" }

  var before = sample_state(wedding, adas_place)
  before.parties.put("naming", naming)
  expect broken_in(before, "caterer", now, db => db.places.put("2", second)) == expected

  before.places.put("2", Place { ..second, holder_id: "bisi" })
  line = Event { party_id: "naming", at: now, what: :between(:rebooked, "bisi", "ada"), told: [] }
  expect broken_in(before, "caterer", now, db => {
    db.places.put("2", second)
    db.events.put("2", line)
  }) == expected

  before.parties.put("naming", Party { ..wedding, starts: starts + 48h, ends: starts + 49h })
  before.places.put("3", second)
  expect broken_in(before, "caterer", now, db => replan(edit db, "naming", naming)) == expected

  before.parties.put("wedding", called_off)
  expect broken_in(before, "caterer", now, db => replan(edit db, "naming", naming)) == ""
}

const asking = Event {
  party_id: "wedding",
  at: starts,
  what: :between(:offered, "ada", "bisi"),
  told: [],
}

// Changes the place at the wedding. If that makes an offer, it's written in the history.
fn take_step(edit db: State, to: Place) {
  db.places.put("1", to)
  if to == offered { db.events.put("2", asking) }
}

fn broken_by_step(user_id: Str, from: Place, to: Place) -> Text {
  broken_by(user_id, from: from, db => take_step(edit db, to))
}

const offered = Place { ..adas_place, offer: Offer { stand_in_id: "bisi", note: "" } }

const accepted = Place {
  ..adas_place,
  offer: Offer { stand_in_id: "bisi", note: "", is_accepted: true },
}

const passed = Place { ..adas_place, holder_id: "bisi", sponsor_id: "ada" }

test "only a caterer marks, and only for a party that has begun" {
  rule = "only a caterer marks, and only for a party that has begun"
  marked = Place { ..adas_place, mark: :came }
  expect broken_by("caterer", at: starts, db => db.places.put("1", marked)) == ""
  expect broken_by("ada", at: starts, db => db.places.put("1", marked)) == rule
  expect broken_by_step("caterer", adas_place, marked) == rule
  expect broken_by("caterer", from: marked, db => db.parties.put("wedding", called_off)) == rule
}

test "a mark keeps its holder, its sponsor and its party's details, whatever the clock says" {
  (marked, rule) = (
    Place { ..passed, mark: :no_show },
    "a mark keeps its holder, its sponsor and its party's details",
  )
  expect broken_by_step("caterer", marked, passed) == ""
  expect broken_by_step(
    "caterer",
    marked,
    each(adas_place, Place { ..marked, holder_id: "chidi" }, Place { ..marked, sponsor_id: none }),
  ) == rule
  expect broken_by("caterer", from: marked, db => db.places.remove("1")) == rule

  later = Party { ..wedding, starts: starts + 1h }
  expect broken_by("caterer", from: marked, db => db.parties.put("wedding", later)) == rule
}

test "only its holder offers a place, and only the stand-in accepts" {
  rule = "only its holder offers a place, and only the stand-in accepts"
  expect broken_by_step("ada", adas_place, offered) == ""
  expect broken_by_step("bisi", offered, accepted) == ""
  expect broken_by_step(each("bisi", "caterer"), adas_place, offered) == rule
  expect broken_by_step(each("ada", "chidi", "caterer"), offered, accepted) == rule
  expect broken_by_step(each("ada", "bisi"), adas_place, accepted) == rule
  expect broken_by_step("chidi", offered, adas_place) == rule
}

test "an offer is only made, accepted or ended before the party" {
  rule = "offers are fixed once their party has begun or is called off"
  (user_id, from, to) =
    each(("ada", adas_place, offered), ("bisi", offered, accepted), ("bisi", accepted, adas_place))
  expect broken_by(user_id, at: starts - 1ms, from: from, db => take_step(edit db, to)) == ""
  expect broken_by(user_id, at: starts, from: from, db => take_step(edit db, to)) == rule
  expect broken_by(user_id, party: called_off, from: from, db => take_step(edit db, to)) == rule
}

const moves: List<Party> = [
  Party { ..wedding, starts: starts + 1h },
  Party { ..wedding, ends: starts + 7h },
  Party { ..wedding, starts: starts + 24h, ends: starts + 30h },
]

// The caterer gives the wedding these details, and changes its place.
fn broken_by_replanning(party: Party, from: Place, to: Place) -> Text {
  broken_by("caterer", from: from, db => {
    replan(edit db, "wedding", party)
    db.places.put("1", to)
  })
}

test "no yes outlives a move of its party" {
  rule = "no yes outlives a move of its party"
  moved = moves[each(0..moves.size)]
  expect broken_by_replanning(moved, offered, offered) == ""
  expect broken_by_replanning(moved, accepted, accepted) == rule
  expect broken_by_replanning(moved, accepted, passed) == rule
  expect broken_by_replanning(Party { ..wedding, venue: "Lekki" }, accepted, accepted) == ""
}

test "only a move takes back a yes, and it leaves the same offer" {
  rule = "only its holder offers a place, and only the stand-in accepts"
  moved = moves[each(0..moves.size)]
  expect broken_by_replanning(moved, accepted, offered) == ""
  expect broken_by_replanning(Party { ..wedding, venue: "Lekki" }, accepted, offered) == rule
  for offer in [
    Offer { stand_in_id: "chidi", note: "" },
    Offer { stand_in_id: "bisi", note: "New" },
  ] {
    expect broken_by_replanning(moved, accepted, Place { ..adas_place, offer }) == rule
  }
}

test "a move is told to each holder, stand-in and sponsor" {
  rule = "a move is told to each holder, stand-in and sponsor"
  (moved, place) = (moves[each(0..moves.size)], Place { ..offered, sponsor_id: "chidi" })
  expect broken_by("caterer", from: place, db => replan(edit db, "wedding", moved)) == ""
  expect broken_by("caterer", from: place, db => db.parties.put("wedding", moved)) == rule

  told: List<Text> = each(["ada", "bisi"], ["ada", "chidi"], ["bisi", "chidi"])
  expect broken_by("caterer", from: place, db => replan(edit db, "wedding", moved, told: told))
    == rule
}

test "a move's line has the old hours and the new" {
  moved = moves[each(0..moves.size)]
  what: Happening = each(:to_party(:changed), move_line(wedding, wedding), move_line(moved, moved))
  expect broken_by("caterer", db => {
    db.parties.put("wedding", moved)
    db.events.put("move", Event { party_id: "wedding", at: starts, what, told: ["ada"] })
  }) == "a move is told to each holder, stand-in and sponsor"
}

test "each offer is in the history, and there's a limit to them" {
  rule = "there's a limit to offers"
  expect broken_by("ada", db => db.places.put("1", offered)) == "each offer is in the history"

  var before = sample_state(wedding, adas_place)
  for earlier in 0..=10 {
    expect broken_in(before, "ada", Moment.epoch(), db => take_step(edit db, offered))
      == if earlier < 10 { "" } else { rule }
    before.events.put("earlier {earlier}", asking)
  }
}

test "nobody leaves the list with an offer still open, and nobody's record is removed" {
  left = Person { name: "Bisi", listing: each(:waiting, :unlisted) }
  pending = each(offered, accepted)
  expect broken_by("caterer", from: pending, db => db.people.put("bisi", left))
    == "nobody leaves the list with an offer still open"
  expect broken_by(
    "caterer",
    at: starts,
    from: pending,
    db => db.people.put(each("ada", "bisi"), left),
  ) == ""
  expect broken_by("caterer", db => db.people.remove("chidi")) == "nobody's record is removed"
}

// The caterer settles an offer that Bisi has accepted, and writes that in the history.
fn broken_by_caterer(settled: Place, recorded_as: HandoverStep) -> Text {
  line = Event {
    party_id: "wedding",
    at: starts,
    what: :between(recorded_as, "ada", settled.holder_id),
    told: [],
  }

  broken_by("caterer", from: accepted, db => {
    db.places.put("1", settled)
    db.events.put("2", line)
  })
}

test "a handover takes acceptance, and either trust or approval" {
  rule = "a handover takes acceptance, and either trust or approval"
  expect broken_by_caterer(passed, recorded_as: :approved) == ""
  expect broken_by_step(each("ada", "bisi", "caterer"), offered, passed) == rule
  expect broken_by_step(each("ada", "bisi"), accepted, passed) == rule
  expect broken_by_step("caterer", accepted, Place { ..passed, holder_id: "chidi" }) == rule
}

test "a place's sponsor is the last person who passed it" {
  rule = "a place's sponsor is the last person who passed it"
  from_chidi = Place { ..accepted, sponsor_id: "chidi" }
  expect broken_by_step("caterer", from_chidi, Place { ..passed, sponsor_id: "chidi" }) == rule
  expect broken_by_step(each("ada", "caterer"), passed, Place { ..passed, sponsor_id: none })
    == rule
}

test "a stand-in who has accepted a place only gets it with a sponsor" {
  unsponsored = Place { ..passed, sponsor_id: none }
  expect broken_by_caterer(unsponsored, recorded_as: each(:rebooked, :approved, :handed_over))
    == "a stand-in who has accepted a place only gets it with a sponsor"
}

test "an approval can't pass as a rebooking, or a rebooking as an approval" {
  rule = "each change of holder is in the history, which says whether it was a rebooking"
  rebooked = Place { ..adas_place, holder_id: "chidi" }
  expect broken_by_caterer(rebooked, recorded_as: :rebooked) == ""
  expect broken_by_caterer(rebooked, recorded_as: each(:approved, :handed_over)) == rule
  expect broken_by_caterer(passed, recorded_as: :rebooked) == rule
  expect broken_by_step("caterer", accepted, each(passed, rebooked)) == rule
}

test "the history is never rewritten" {
  expect broken_by("caterer", db => db.events.remove("1")) == "the history is never rewritten"
}

test "only its owner or a caterer changes a phone number" {
  number: Phone = "0803 555 0100"
  expect broken_by(each("ada", "caterer"), db => db.phones.put("ada", Private("ada", number))) == ""
  expect broken_by("bisi", db => db.phones.put("ada", Private("ada", number)))
    == "only its owner or a caterer changes a phone number"
  expect broken_by("caterer", db => db.phones.put("ada", Private("caterer", number)))
    == "only its owner or a caterer changes a phone number"
}

// ## Late steps

const late_rule =
  "a late step is only made or taken back whole, by a caterer, once its party has begun"

const unfair_mark = "only a caterer marks, and only for a party that has begun"
const frozen = "places are fixed once their party has begun or is called off"
const lapsed = Place { ..accepted, sponsor_id: "chidi" }
const filled = Place { ..passed, mark: :came, late_step: :came_instead("chidi", "") }

// Changes the place at the wedding, with these lines in the history.
fn broken_late(
  from: Place,
  to: Place,
  lines: [Happening],
  user_id: Str = "caterer",
  at: Moment = starts,
  party: Party = wedding,
  told: [Text] = ["ada", "bisi", "chidi"],
) -> Text {
  broken_by(user_id, at: at, party: party, from: from, db => {
    db.places.put("1", to)
    for i, what in lines {
      db.events.put("late {i}", Event { party_id: "wedding", at, what, told })
    }
  })
}

const filling: List<Happening> = [
  :between(:came_instead, "ada", "bisi"),
  :to_person(:freed_as_sponsor, "chidi"),
]

test "only a caterer says that a stand-in came instead, and only once the party has begun" {
  expect broken_late(lapsed, filled, filling) == ""
  expect broken_late(lapsed, filled, filling, user_id: each("ada", "bisi")) == unfair_mark
  expect broken_late(lapsed, filled, filling, at: starts - 1ms) == unfair_mark
  expect broken_late(lapsed, filled, filling, party: called_off) == unfair_mark
}

test "coming instead takes a yes and no mark, and keeps what it replaced" {
  (from, to) = each(
    (Place { ..offered, sponsor_id: "chidi" }, filled),
    (Place { ..lapsed, offer: none }, filled),
    (Place { ..lapsed, mark: :no_show }, filled),
    (lapsed, Place { ..filled, holder_id: "chidi" }),
    (lapsed, Place { ..filled, sponsor_id: "chidi" }),
    (lapsed, Place { ..filled, late_step: none }),
    (Place { ..lapsed, timely_note: "From Chidi" }, filled),
    (lapsed, Place { ..filled, late_step: :came_instead(none, "") }),
    (lapsed, Place { ..filled, late_step: :came_instead("chidi", "Another note") }),
  )
  expect broken_late(from, to, filling) == frozen
}

test "a late step's mark isn't changed, and an ordinary one doesn't become one" {
  expect broken_late(filled, Place { ..passed, mark: each(none, :came, :no_show) }, []) == late_rule
  expect broken_late(Place { ..passed, mark: :came }, filled, filling) == late_rule
}

const called_in = Place { ..adas_place, holder_id: "bisi", mark: :came, late_step: :called_in }

test "a place is only added on the day by a caterer's call-in, of someone who is listed and free" {
  (added, user_id, at, party, rule) = each(
    (called_in, "caterer", starts, wedding, ""),
    (called_in, "bisi", starts, wedding, "only a caterer adds or removes a place"),
    (called_in, "caterer", starts - 1ms, wedding, unfair_mark),
    (called_in, "caterer", starts, called_off, unfair_mark),
    (Place { ..called_in, late_step: none }, "caterer", starts, wedding, frozen),
    (filled, "caterer", starts, wedding, frozen),
    (
      Place { ..called_in, holder_id: "newcomer" },
      "caterer",
      starts,
      wedding,
      "only someone on the list is given a place",
    ),
    (
      Place { ..called_in, holder_id: "ada" },
      "caterer",
      starts,
      wedding,
      "nobody has two places at the same time",
    ),
  )
  what: Happening = :to_person(:called_in, added.holder_id)
  expect broken_by(user_id, at: at, party: party, db => {
    db.places.put("2", added)
    db.events.put("2", Event { party_id: "wedding", at, what, told: [added.holder_id] })
  }) == rule
}

const returning: List<Happening> = [
  :between(:taken_back, "bisi", "ada"),
  :to_person(:sponsor_again, "chidi"),
]

test "only a caterer takes a step back, and it leaves the place as it was" {
  expect broken_late(filled, lapsed, returning) == ""
  expect broken_late(filled, lapsed, returning, user_id: each("ada", "bisi")) == unfair_mark
  expect broken_late(filled, lapsed, returning, at: starts - 1ms) == late_rule

  wrong = each(
    Place { ..lapsed, mark: :no_show },
    Place { ..lapsed, sponsor_id: none },
    Place { ..lapsed, offer: none },
    Place { ..lapsed, timely_note: "Another note" },
    Place { ..offered, sponsor_id: "chidi" },
    Place { ..lapsed, holder_id: "chidi" },
  )
  expect broken_late(filled, wrong, returning) == frozen
  expect broken_late(Place { ..filled, late_step: none }, lapsed, returning) == frozen
}

test "of a party that has begun, only a called-in place is removed" {
  (place, told, rule) = each(
    (called_in, "bisi", ""),
    (called_in, "ada", untold),
    (filled, "bisi", frozen),
    (Place { ..called_in, late_step: none }, "bisi", frozen),
  )
  what: Happening = :to_person(:call_in_taken_back, "bisi")
  expect broken_by("caterer", at: starts, from: place, db => {
    db.places.remove("1")
    db.events.put("2", Event { party_id: "wedding", at: starts, what, told: [told] })
  }) == rule
}

const untold = "a late step and its taking back are told to everyone concerned"

test "a late step and its taking back are told to everyone concerned" {
  expect broken_by("caterer", at: starts, db => db.places.put("2", called_in)) == untold

  (from, to, lines) = each((lapsed, filled, filling), (filled, lapsed, returning))
  expect broken_late(from, to, lines[..1]) == untold and broken_late(from, to, lines[1..]) == untold
  expect broken_late(
    from,
    to,
    lines,
    told: each(["ada", "bisi"], ["ada", "chidi"], ["bisi", "chidi"]),
  ) == untold
}

// ## Putting a party back on

// The wedding is off. This gives it these details, changes its place, and writes in its history.
fn broken_by_putting_back(
  from: Place = adas_place,
  to: Place = adas_place,
  party: Party = wedding,
  user_id: Str = "caterer",
  at: Moment = starts - 1ms,
  what: Happening = :to_party(:put_back),
  told: [Text] = ["ada", "bisi", "chidi", "newcomer"],
) -> Text {
  broken_by(user_id, at: at, party: called_off, from: from, db => {
    db.parties.put("wedding", party)
    db.places.put("1", to)
    db.events.put("2", Event { party_id: "wedding", at, what, told })
  })
}

test "only a caterer puts a party back on, as it was, and before its reporting time" {
  rule = "a party is fixed once it has begun or is called off"
  expect broken_by_putting_back() == ""
  expect broken_by_putting_back(user_id: "ada") == "only a caterer plans parties"
  expect broken_by_putting_back(at: starts) == rule
  expect broken_by_putting_back(party: each(moves[0], Party { ..wedding, pay: 1 })) == rule
  expect broken_by_putting_back(from: accepted, to: passed) == frozen
}

test "no yes outlives a call-off, and the same offer is left" {
  expect broken_by_putting_back(from: each(accepted, offered), to: offered) == ""
  expect broken_by_putting_back(from: accepted, to: accepted)
    == "no yes outlives a call-off of its party"
  expect broken_by_putting_back(from: accepted, to: adas_place)
    == "offers are fixed once their party has begun or is called off"
  expect broken_by_putting_back(from: accepted, to: offered, party: called_off)
    == "only its holder offers a place, and only the stand-in accepts"
}

test "a party only goes back on with people who are on the list, and holders who are free" {
  to_leaver = Place { ..adas_place, offer: Offer { stand_in_id: "newcomer", note: "" } }
  place = each(to_leaver, Place { ..adas_place, holder_id: "newcomer" })
  expect broken_by_putting_back(from: to_leaver, to: adas_place) == ""
  expect broken_by_putting_back(from: place, to: place)
    == "a party only goes back on with holders and stand-ins who are on the list"

  var before = sample_state(called_off, adas_place)
  before.parties.put("naming", wedding)
  before.places.put("2", Place { ..adas_place, party_id: "naming" })
  line = Event { party_id: "wedding", at: starts, what: :to_party(:put_back), told: ["ada"] }
  expect broken_in(before, "caterer", Moment.epoch(), db => {
    db.parties.put("wedding", wedding)
    db.events.put("2", line)
  }) == "nobody has two places at the same time"
}

test "putting a party back on is told to each holder, stand-in and sponsor" {
  rule = "putting a party back on is told to each holder, stand-in and sponsor"
  place = Place { ..offered, sponsor_id: "chidi" }
  told: List<Text> = each(["ada", "bisi"], ["ada", "chidi"], ["bisi", "chidi"])
  expect broken_by_putting_back(from: place, to: place, told: told) == rule
  expect broken_by_putting_back(what: :to_party(:changed)) == rule
}
