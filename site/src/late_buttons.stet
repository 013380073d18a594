// The late steps on one row of a roster.
import calls
import widgets/dialog
import ../../src/late_steps
import ../../src/shown { PlaceView }

pub view CameInsteadButton(place: PlaceView) {
  live decision = calls.deciding_on(place)

  if place.offer is some(offer) and offer.is_accepted {
    <button
      class="instead"
      aria-label="{offer.stand_in.name} came instead of {place.holder.name}"
      on.click={await Server.late_steps.came_instead(@decision.seen)}
    >
      "{offer.stand_in.name} came instead"
    </button>
  }
}

// A late step's mark can't be changed, so this stands where the buttons that mark would.
pub view TakeBackButton(place: PlaceView) {
  live decision = calls.deciding_on(place)

  action take_back() {
    skip if running

    name = place.holder.name
    (question, detail) = match place.sponsor {
      some(sponsor) =>
        ("Take back that {name} came instead?", "The place returns to {sponsor.name}, unmarked.")
      none => ("Take back calling {name} in?", "Their place is removed, with its mark and its pay.")
    }

    if await dialog.confirm(
      question,
      detail,
      accept: "Take it back",
      decline: "Keep it",
      is_destructive: true,
    ) {
      await Server.late_steps.take_back(@decision.seen)
    }
  }

  <button aria-label="Take back {place.holder.name}'s place" on.click={take_back()}>
    "Take back"
  </button>
}
