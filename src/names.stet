// Keeps the names on the list apart, since a name is all that a server has to choose a stand-in by.
import calls
import ./person { name_key }
import ./state { State }

// If this person is on the list, someone else on it who has the same name. A rule and the mutations
// both call this, so its claim says exactly what it finds.
pub fn namesake_of(db: State, person_id: Str) -> Text? {
  claim (result is none) == every id: Text {
    if id != person_id
        and db.people.row(person_id) is some(one)
        and db.people.row(id) is some(other) {
      not (one.listing is :listed
        and other.listing is :listed
        and name_key(one.name) == name_key(other.name))
    }
  }

  if not db.is_listed(person_id) { return none }
  key = name_key(db.name_of(person_id))
  db.people.all()
    .keys()
    .first_where(id => id != person_id and db.is_listed(id) and name_key(db.name_of(id)) == key)
}

// Call this after putting someone on the list or renaming them. Its refusal undoes the change.
pub fn check_not_taken(db: State, person_id: Str) {
  other_id = namesake_of(db, person_id) else return
  fail calls.invalid(
    "{db.name_of(other_id)} is already on the list. Add a surname to tell them apart."
  )
}
