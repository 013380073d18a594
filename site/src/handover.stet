// How far a pending handover has got. Every screen gets that from here, so that they all agree.
import ../../src/parties { Summary }
import ../../src/shown { Named, PlaceView }

pub type Progress = unanswered | waiting | not_free | on_hold | lapsed

pub data Handover { stand_in: Named, note: Text, progress: Progress }

// Only a roster shows a handover at a party that's off. It passes the party's summary, which says
// whether that can still go back on.
pub fn handover_of(place: PlaceView, summary: Summary? = none) -> Handover? {
  offer = try place.offer
  progress: Progress = match place.party.stage {
    :upcoming if offer.is_blocked => :not_free
    :upcoming if offer.is_accepted => :waiting
    :upcoming => :unanswered
    :called_off if summary?.can_be_put_back == true => :on_hold
    :called_off | :begun => :lapsed
  }

  Handover { stand_in: offer.stand_in, note: offer.note, progress }
}

// This is for the holder or the caterer. The stand-in's ticket has words of its own.
pub fn Handover.status(self) -> Text {
  name = @stand_in.name
  match @progress {
    :unanswered => "Offered to {name}, who hasn't answered yet."
    :waiting => "{name} has accepted, and it's waiting for approval."
    :not_free => "{name} is no longer free, so the handover can't be approved."
    :on_hold => "The handover to {name} is on hold while the party is off."
    :lapsed => "The handover to {name} wasn't finished in time."
  }
}
