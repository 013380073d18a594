// Whether a sponsor has earned the right to hand over without asking.

// How one stand-in did, at a party that began `at`.
pub data Outcome { at: Moment, came: Bool }

// Of two that began at the same moment, a no-show counts as the later, so a tie never hides it.
pub fn Outcome.order(self) -> (Int, Bool) { (-@at.micros(), @came) }

// Whether each of the last three stand-ins came, latest first. There may be fewer than three.
pub fn last_three(outcomes: [Outcome]) -> List<Bool> {
  latest_first(outcomes)[..min(3, outcomes.size)].map(it => it.came)
}

fn latest_first(outcomes: [Outcome]) -> List<Outcome> {
  claim is_permutation(result, outcomes) and is_latest_first(result)

  outcomes.sorted_by(it => it.order())
}

// The rule, without sorting: it takes three stand-ins, and every no-show has to have been followed
// by three who came.
pub spec fn is_earned(outcomes: [Outcome]) -> Bool {
  outcomes.size >= 3 and every one in outcomes { one.came or came_after(outcomes, one.at) >= 3 }
}

pub fn is_trusted(outcomes: [Outcome]) -> Bool {
  claim result == is_earned(outcomes)

  spec sorted = latest_first(outcomes)
  prove every one in outcomes { came_after(outcomes, one.at) == came_after(sorted, one.at) }
  prove every i in 0..sorted.size {
    if sorted.size >= 3 and not sorted[i].came { is_placed_by_count(sorted, i) }
  } by {
    no_show_is_placed_by_count(sorted, i)
  }

  last_three(outcomes) == [true, true, true]
}

spec fn is_latest_first(outcomes: [Outcome]) -> Bool {
  every j, b in outcomes {
    every i in 0..j {
      outcomes[i].at > b.at or (outcomes[i].at == b.at and (b.came or not outcomes[i].came))
    }
  }
}

// A no-show among the last three has fewer than three after it, and one that's behind three who
// came has at least those.
spec fn is_placed_by_count(sorted: [Outcome], i: Int) -> Bool {
  later = came_after(sorted, sorted[i].at)
  later <= i and (later >= 3 or not (sorted[0].came and sorted[1].came and sorted[2].came))
}

proof fn no_show_is_placed_by_count(sorted: [Outcome], i: Int) {
  require is_latest_first(sorted) and 0 <= i < sorted.size
  claim if sorted.size >= 3 and not sorted[i].came { is_placed_by_count(sorted, i) }

  if sorted.size >= 3 {
    at = sorted[i].at
    prove came_after(sorted[i..], at) == 0
    prove came_after(sorted, at) == came_after(sorted[..i], at) + came_after(sorted[i..], at)
    prove came_after(sorted, at) == came_after(sorted[..3], at) + came_after(sorted[3..], at)
  }
}

spec fn came_after(outcomes: [Outcome], at: Moment) -> Int {
  outcomes.count(it => it.came and it.at > at)
}

// However good a record was, nobody hands over unasked straight after sending a no-show.
pub proof fn a_no_show_ends_trust(outcomes: [Outcome], latest: Moment) {
  require outcomes.has(Outcome { at: latest, came: false })
  require every one in outcomes { one.at <= latest }
  claim not is_trusted(outcomes)
}
