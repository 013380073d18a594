// Who turned up: the caterer's buttons, and how everyone else sees the result.
import calls
import icons { Icon }
import ../../src/attendance { Turnout }
import ../../src/place { Mark }
import ../../src/shown { PlaceView }

// Pressing the one that's chosen clears it.
pub view MarkButtons(place: PlaceView) {
  live decision = calls.deciding_on(place)

  <span class="marks" role="group" aria-label="Did {place.holder.name} come?">
    for mark in Mark.all key mark {
      is_chosen = place.mark == mark
      <button
        class={mark.name}
        aria-label="{place.holder.name}: {mark.label}"
        aria-pressed={is_chosen}
        on.click={
          await Server.attendance.set_mark(@decision.seen, if is_chosen { none } else { mark })
        }
      >
        <MarkIcon came={mark is :came}/>
        {mark.label}
      </button>
    }
  </span>
}

pub view MarkIcon(came: Bool) {
  if came { <Icon name={icons.check}/> } else { <Icon name={icons.x}/> }
}

pub view MarkBadge(mark: Mark?) {
  <span class="badge" class.success={mark == :came} class.danger={mark == :no_show}>
    {mark?.label else "Not marked yet"}
  </span>
}

pub fn turnout_text(turnout: Turnout) -> Text {
  total = turnout.came + turnout.missed
  if total == 0 { "No parties yet" } else { "Came to {turnout.came} of {total}" }
}
