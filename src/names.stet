// Keeps the names on the list apart, since a name is all that a server has to choose a stand-in by.
import ./person { name_key }
import ./state { State }
import ./valid

// If this person is on the list, someone else on it who has the same name. A rule and the mutations
// both call this, so its claim says exactly what it finds.
pub fn namesake_of(db: State, person_id: Str) -> Text? {
  claim (result is none) == every id: Text { not valid.are_namesakes(db, person_id, id) }

  if not db.is_listed(person_id) { return none }
  key = name_key(db.name_of(person_id))
  db.people.all()
    .keys()
    .first_where(id => id != person_id and db.is_listed(id) and name_key(db.name_of(id)) == key)
}
