// A place, as it's saved: one server's job at one party.
import server/store
import ./changes
import ./party { Note }

pub table Mark | label: Str {
  came         | "Came"
  no_show      | "No-show"
}

// A handover that's pending. It waits for the stand-in, and once it's accepted, for the caterer.
pub data Offer { stand_in_id: Text, note: Note, is_accepted: Bool = false }

// How often one server may ask another to stand in at one party. Every step of a handover is saved
// and mailed, and each begins with an offer, so this limits all that a server can pile up.
pub const most_offers = 10

// How a place got its holder after reporting time. It keeps what taking the step back has to
// restore.
pub type LateStep = came_instead(earlier_sponsor_id: Text?, note: Note) | called_in

pub data Place {
  party_id: Text,

  // The one person who is responsible. A place can't be written with nobody in it, or with two.
  holder_id: Text,

  // Whoever passed it to the holder. Each handover replaces this, so a result has only one sponsor.
  sponsor_id: Text? = none,
  offer: Offer? = none,
  mark: Mark? = none,
  late_step: LateStep? = none,

  // The note of the last handover that was finished before the party began. A stand-in who came
  // instead has theirs in `late_step`, so use `sponsors_note` to get the holder's.
  timely_note: Note = "",
}
  where offer?.stand_in_id != holder_id
    and (late_step is none or (mark == :came and offer is none and sponsor_id != holder_id))
    and (late_step is none or (sponsor_id is none) == (late_step == :called_in))

pub Place is store.Row { timely_note as "handover_note" }

// What its sponsor wrote for its holder.
pub fn Place.sponsors_note(self) -> Note {
  claim result == changes.holders_note(self)

  if @late_step is some(:came_instead(_, note)) { note } else { @timely_note }
}

// The same place, once its handover has been finished in time.
pub fn Place.taken_over(self, taken: Offer) -> Place {
  claim result.holder_id == taken.stand_in_id and result.sponsor_id == @holder_id

  Place {
    ..self,
    holder_id: taken.stand_in_id,
    sponsor_id: @holder_id,
    offer: none,
    timely_note: taken.note,
  }
}

// The same place, once the stand-in of its lapsed handover has come instead.
pub fn Place.filled_by(self, lapsed: Offer) -> Place {
  Place {
    ..self,
    holder_id: lapsed.stand_in_id,
    sponsor_id: @holder_id,
    offer: none,
    mark: :came,
    late_step: :came_instead(@sponsor_id, lapsed.note),
  }
}

// The place as it was before its late step. One that was called in didn't exist.
pub fn Place.taken_back(self) -> Place? {
  require @late_step is not none

  (some(:came_instead(sponsor_id, note)), some(holder_id)) =
    (@late_step, @sponsor_id) else return none
  offer = Offer { stand_in_id: @holder_id, note, is_accepted: true }
  Place { ..self, holder_id, sponsor_id, offer, mark: none, late_step: none }
}

// The same place, with any offer waiting for the stand-in again.
pub fn Place.unanswered(self) -> Place {
  pending = @offer else return self
  Place { ..self, offer: Offer { ..pending, is_accepted: false } }
}

pub data PlaceIndexes {
  party: store.Index<Text>,
  holder: store.Index<Text>,
  party_and_holder: store.Index<(Text, Text)>,
  sponsor: store.Index<Text>,
  stand_in: store.Index<Text>,
  marked: store.Index<Text>,  // by party
  came: store.Index<Text>,    // by holder
  missed: store.Index<Text>,  // by holder
}

pub PlaceIndexes is store.Indexes<Text, Place> {
  fn add_keys(edit self, _id: Text, saved: Place) {
    @party.add(saved.party_id)
    @holder.add(saved.holder_id)
    @party_and_holder.add((saved.party_id, saved.holder_id))
    if saved.sponsor_id is some(id) { @sponsor.add(id) }
    if saved.offer is some(offer) { @stand_in.add(offer.stand_in_id) }

    mark = saved.mark else return
    @marked.add(saved.party_id)
    if mark is :came { @came.add(saved.holder_id) } else { @missed.add(saved.holder_id) }
  }
}
