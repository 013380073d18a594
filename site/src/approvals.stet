// How the caterer decides on a handover.
import calls
import icons { Icon }
import ../../src/desk { Request }
import ../../src/handovers
import ../../src/shown { PlaceView }
import ./handover { handover_of }
import ./marks { turnout_text }
import ./party_parts { Ticket }
import ./standing { Beads }

pub view RequestTicket(request: Request) {
  place = request.place
  handover = handover_of(place) else return

  <Ticket party={place.party} class="asking">
    <div class="handover">
      <p><strong>{place.holder.name}</strong><small><Beads standing={request.standing}/></small></p>
      <span><Icon name={icons.move_right}/><span class="sr-only">"would send"</span></span>
      <p><strong>{handover.stand_in.name}</strong><small>{turnout_text(request.turnout)}</small></p>
      if not handover.note.is_blank() { <p class="note"><q>{handover.note}</q></p> }
      if handover.progress is :not_free { <p class="note"><b>{handover.status()}</b></p> }
    </div>
    <ApprovalButtons place={place}/>
  </Ticket>
}

// An offer can be refused at once, but only approved when it's been accepted.
pub view ApprovalButtons(place: PlaceView) {
  live decision = calls.deciding_on(place)

  offer = place.offer else return
  about = "{offer.stand_in.name} for {place.holder.name}"

  <span class="row">
    <button aria-label="Refuse {about}" on.click={await Server.handovers.refuse(@decision.seen)}>
      "Refuse"
    </button>
    if offer.is_accepted {
      <button
        class="primary"
        aria-label="Approve {about}"
        on.click={await Server.handovers.approve(@decision.seen)}
      >
        "Approve"
      </button>
    }
  </span>
}
