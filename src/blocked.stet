// A handover is blocked while its stand-in's yes is waiting and they have another place at that
// time. That's worked out each time and never saved, so the yes is good again once the clash ends.
import ./place { Place }
import ./schedule
import ./state { State }
import ./valid

pub fn is_blocked(db: State, place_id: Str, now: Moment) -> Bool {
  claim result
    == (db.places.row(place_id) is some(place)
      and place.offer is some(offer)
      and offer.is_accepted
      and valid.is_to_come(db, place, now)
      and any id: Text {
        valid.is_held_during(db, id, offer.stand_in_id, place.party_id)
      })

  db.places.get(place_id) is some(place)
    and place.offer is some(offer)
    and offer.is_accepted
    and db.parties.get(place.party_id)?.stage(now) == :upcoming
    and schedule.is_busy(db, offer.stand_in_id, place.party_id)
}

// The places whose handovers this change has blocked.
pub fn by_change(before: State, after: State, now: Moment) -> List<Place> {
  rescheduled(before, after)
    .flat_map(person_id => after.places.all_with_key(it => it.stand_in, person_id).keys())
    .filter(id => is_blocked(after, id, now) and not is_blocked(before, id, now))
    .filter_map(id => after.places.get(id))
}

// Whoever has been given a place by this change, or has one at a party that it changed. Only
// they can have become busy. `all_changes` is used as a loop, by always answering true, since it
// walks just this change's rows. Comparing whole tables would slow every change.
fn rescheduled(before: State, after: State) -> List<Text> {
  var people = Set<Text>()
  _ = after.places.all_changes(before.places, (_, was, now_is) => {
    if now_is is some(place) and was?.holder_id != place.holder_id {
      _ = people.add(place.holder_id)
    }

    true
  })

  _ = after.parties.all_changes(before.parties, (id, _, _) => {
    for place in after.places.all_with_key(it => it.party, id).values() {
      _ = people.add(place.holder_id)
    }

    true
  })

  people.into_list()
}
