// Puts a line of the history into words, for one reader. access.stet says who may read which.
import ../share/lagos
import ./event { Event, HandoverStep, Hours, PersonStep }
import ./state { State }

pub data News { key id: Text, at: Moment, party: Text, text: Text }

pub fn News.new(db: State, id: Str, saved: Event, reader_id: Str) -> News {
  text = match saved.what {
    :to_party(:changed) => "The caterer changed the party's details."
    :to_party(:called_off) => "The caterer called the party off."
    :to_party(:put_back) => "The party is back on."
    :moved(from, to, has_other_changes) => move_text(from, to, has_other_changes)
    :to_person(step, person_id) => person_text(step, mention(db, person_id, reader_id))
    :between(step, from_id, to_id) =>
      handover_text(step, mention(db, from_id, reader_id), mention(db, to_id, reader_id))
  }

  News { id, at: saved.at, party: db.party(saved.party_id).title, text }
}

fn move_text(from: Hours, to: Hours, has_other_changes: Bool) -> Text {
  (was, is_now) = (lagos.when_text(from.starts, from.ends), lagos.when_text(to.starts, to.ends))
  more = if has_other_changes { " Other details changed too." } else { "" }
  "The caterer moved the party from {was}, to {is_now}.{more}"
}

// What to call someone at the start of a sentence, and later in one, and their form of "to be".
data Mention { first: Text, later: Text, verb: Text }

fn mention(db: State, person_id: Str, reader_id: Str) -> Mention {
  if person_id == reader_id { return Mention { first: "You", later: "you", verb: "are" } }
  Mention { first: db.name_of(person_id), later: db.name_of(person_id), verb: "is" }
}

fn person_text(step: PersonStep, who: Mention) -> Text {
  match step {
    :booked => "The caterer booked {who.later}."
    :removed => "The caterer no longer needs {who.later}."
    :came => "{who.first} came."
    :no_show => "The caterer marked {who.later} as a no-show."
    :unmarked => "The caterer cleared the mark for {who.later}."
    :freed_as_sponsor =>
      "The place changed hands again, so it no longer counts for {who.later} as a sponsor."
    :sponsor_again => "The caterer took back a change of hands, so the place counts for {who.later} as a sponsor again."
    :call_in_taken_back => "The caterer took back calling {who.later} in, so that place is removed."
    :called_in => "The caterer called {who.later} in."
  }
}

fn handover_text(step: HandoverStep, from: Mention, to: Mention) -> Text {
  match step {
    :offered => "{from.first} asked {to.later} to stand in."
    :withdrawn => "{from.first} withdrew the offer to {to.later}."
    :declined => "{to.first} declined, so the place stayed with {from.later}."
    :accepted => "{to.first} agreed to stand in for {from.later}, if the caterer approves."
    :refused =>
      "The caterer refused the handover to {to.later}, so the place stayed with {from.later}."
    :stand_in_left => "The offer ended because {to.later} {to.verb} no longer on the list, so the place stayed with {from.later}."
    :blocked => "{to.first} {to.verb} no longer free, so the place is still with {from.later}."
    :approved => "The caterer approved, and {to.later} took over from {from.later}."
    :handed_over => "{to.first} took over from {from.later}, with no approval needed."
    :overtaken =>
      "The offer from {from.later} to {to.later} ended, since the caterer changed the booking."
    :asked_again =>
      "The party moved, so a new yes is needed for {to.later} to stand in for {from.later}."
    :reopened => "The call-off ended the earlier yes, so a new yes is needed for {to.later} to stand in for {from.later}."
    :rebooked => "The caterer moved the place from {from.later} to {to.later}."
    :came_instead => "The caterer recorded that {to.later} came instead of {from.later}."
    :taken_back =>
      "The caterer took back that {from.later} came instead, so the place returned to {to.later}."
  }
}
