// The late steps on one row of a roster.
import calls
import ../../src/late_steps
import ../../src/shown { PlaceView }

pub view CameInsteadButton(place: PlaceView) {
  live decision = calls.deciding_on(place)

  if place.offer is some(offer) and offer.is_accepted {
    <button
      class="instead"
      aria-label="{offer.stand_in.name} came instead of {place.holder.name}"
      on.click={await Server.late_steps.came_instead(@decision.seen)}
    >
      "{offer.stand_in.name} came instead"
    </button>
  }
}
