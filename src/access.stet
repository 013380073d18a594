// Who may see and do what, and when. Queries and mutations get their rows from these functions. One
// that takes `Staff` is for caterers alone.
import calls
import server/backend { Staff }
import ./party { Party }
import ./state { State }

pub fn any_party(db: State, _: Staff, id: Str) -> Party {
  db.parties.get(id) else fail calls.not_found("There's no such party.")
}

pub fn check_upcoming(saved: Party, now: Moment) {
  match saved.stage(now) {
    :upcoming => {}
    :begun => fail calls.invalid("It's too late for that, since the party has begun.")
    :called_off => fail calls.invalid("That party has been called off.")
  }
}
