// These tests break each rule on purpose. The mutations never do, so nothing else would notice if a
// rule were weakened or removed.

fn sample_state() -> State {
  var sample = State {}
  for id in ["ada", "bisi", "chidi"] {
    sample.people.insert(id, Person { name: id, listing: :listed })
  }

  sample.people.insert("newcomer", Person { name: "Newcomer", listing: :waiting })
  sample
}

// Returns the name of the rule that stops `user_id` from making this edit, or "" if none does.
fn broken_by(user_id: Str, make_edit: fn(edit State)) -> Text {
  before = sample_state()
  role = if user_id == "caterer" { Role.caterer } else { Role.server }
  var after = copy before, tx = saved_state.fake_tx(user_id, Moment.epoch(), role.rank())
  make_edit(edit after)
  saved_state.run_rules(before, after, edit tx)
  if tx.broken_rule is some(rule) { "{rule.text()}" } else { "" }
}

test "only a caterer keeps the list" {
  rule = "only a caterer keeps the list"
  (waiting, listed) =
    (Person { name: "Dayo", listing: :waiting }, Person { name: "Dayo", listing: :listed })
  expect broken_by("dayo", db => db.people.put("dayo", waiting)) == ""
  expect broken_by("caterer", db => db.people.put("newcomer", listed)) == ""
  expect broken_by("dayo", db => db.people.put("dayo", listed)) == rule
  expect broken_by(each("newcomer", "ada"), db => db.people.put("newcomer", listed)) == rule
  expect broken_by("ada", db => db.people.put("ada", listed)) == rule
}
