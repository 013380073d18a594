// These tests break each rule on purpose. The mutations never do, so nothing else would notice if a
// rule were weakened or removed.

const starts = Moment.epoch() + 24h

const wedding = Party {
  title: "Wedding",
  venue: "Ikeja",
  starts,
  ends: starts + 6h,
  pay: 15_000,
  note: "",
}

const adas_place = Place { party_id: "wedding", holder_id: "ada" }

// Ada has a place at the wedding.
fn sample_state() -> State {
  var sample = State {}
  for id in ["ada", "bisi", "chidi"] {
    sample.people.insert(id, Person { name: id, listing: :listed })
  }

  sample.people.insert("newcomer", Person { name: "Newcomer", listing: :waiting })
  sample.parties.insert("wedding", wedding)
  sample.places.insert("1", adas_place)
  sample
}

// Returns the name of the rule that stops `user_id` from making this edit, or "" if none does.
fn broken_by(user_id: Str, at: Moment = Moment.epoch(), make_edit: fn(edit State)) -> Text {
  before = sample_state()
  role = if user_id == "caterer" { Role.caterer } else { Role.server }
  var after = copy before, tx = saved_state.fake_tx(user_id, at, role.rank())
  make_edit(edit after)
  saved_state.run_rules(before, after, edit tx)
  if tx.broken_rule is some(rule) { "{rule.text()}" } else { "" }
}

test "only a caterer keeps the list" {
  rule = "only a caterer keeps the list"
  (waiting, listed) =
    (Person { name: "Dayo", listing: :waiting }, Person { name: "Dayo", listing: :listed })
  expect broken_by("dayo", db => db.people.put("dayo", waiting)) == ""
  expect broken_by("caterer", db => db.people.put("newcomer", listed)) == ""
  expect broken_by("dayo", db => db.people.put("dayo", listed)) == rule
  expect broken_by(each("newcomer", "ada"), db => db.people.put("newcomer", listed)) == rule
  expect broken_by("ada", db => db.people.put("ada", listed)) == rule
}

test "only a caterer plans parties, and only beforehand" {
  later = Party { ..wedding, starts: starts + 1h }
  rule = "a party is fixed once it has begun or is called off"
  expect broken_by("caterer", db => db.parties.put("wedding", later)) == ""
  expect broken_by("ada", db => db.parties.put(each("wedding", "new"), later))
    == "only a caterer plans parties"
  expect broken_by("caterer", at: starts, db => db.parties.put("wedding", later)) == rule
}

test "only a caterer adds or removes a place, and only beforehand" {
  bisis = Place { ..adas_place, holder_id: "bisi" }
  expect broken_by("caterer", db => db.places.put("2", bisis)) == ""
  expect broken_by("bisi", db => db.places.put("2", bisis))
    == "only a caterer adds or removes a place"
  expect broken_by("ada", db => db.places.remove("1")) == "only a caterer adds or removes a place"

  too_late = "places are fixed once their party has begun or is called off"
  expect broken_by("caterer", at: starts, db => db.places.put(each("1", "2"), bisis)) == too_late
  expect broken_by("caterer", at: starts, db => db.places.remove("1")) == too_late
}

test "whoever has a place to come is on the list" {
  unlisted = Place { ..adas_place, holder_id: each("newcomer", "nobody") }
  expect broken_by("caterer", db => db.places.put("1", unlisted))
    == "only someone on the list is given a place"
  expect broken_by("caterer", db => db.people.put("ada", Person {
    name: "Ada",
    listing: :unlisted,
  })) == "nobody leaves the list with a place still to come"
}

test "nobody has two places at the same time" {
  expect broken_by("caterer", db => db.places.put("2", adas_place))
    == "nobody has two places at the same time"
}
