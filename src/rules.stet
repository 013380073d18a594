// What may happen in one change. `State.rules` holds every mutation to these, including any that's
// added later. They're written apart from the mutations, so that one slip can't change both.
//
// Each part begins with a function that lists its rules, and then defines them in that order. Every
// rule is checked as each change is made, and the `proved require` after it is its proof. A claim
// from valid.stet, changes.stet or recorded.stet is only proved, and never runs. `tx.skips_proof`
// lets off the tests that break a rule on purpose.
//
// `all_changes` passes each row that changed, as it was and as it is. It's none before it's added,
// and after it's removed. The rules are `inline` so that a proof can follow them through a loop.
part rules/people
part rules/parties
part rules/marks
part rules/offers
part rules/handovers
part rules/late_steps
part rules/history

import server/saved_state { Tx }
import ./changes
import ./event { Event, HandoverStep, PersonStep }
import ./names
import ./party { Party, Stage }
import ./place { most_offers, Offer, Place }
import ./recorded
import ./roles { is_caterer }
import ./schedule
import ./sponsors
import ./state { State }
import ./valid

fn stage(db: State, place: Place, tx: Tx) -> Stage? {
  db.parties.get(place.party_id)?.stage(tx.now)
}

fn is_moved(before: State, after: State, party_id: Str) -> Bool {
  (some(was), some(party)) =
    (before.parties.get(party_id), after.parties.get(party_id)) else return false
  party.starts != was.starts or party.ends != was.ends
}

fn is_put_back(before: State, after: State, party_id: Str) -> Bool {
  before.parties.get(party_id)?.is_called_off == true
    and after.parties.get(party_id)?.is_called_off == false
}
