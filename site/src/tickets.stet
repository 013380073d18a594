// A place as its holder, its stand-in and its sponsor see it. Each says who is responsible.
import calls
import widgets/toasts
import ../../src/handovers
import ../../src/shown { PlaceView }
import ./handover { handover_of }
import ./offer_dialog { OfferDialog }
import ./party_parts { Ticket }

pub view HeldTicket(place: PlaceView, is_trusted: Bool) {
  live decision = calls.deciding_on(place)
  var is_offering = false

  <Ticket party={place.party} writer={place.sponsor} note={place.sponsors_note}>
    <p>
      if place.mark is some(mark) {
        <strong>"The caterer has marked you: {mark.label}"</strong>
      } else {
        <strong>"You're responsible for this place."</strong>
        if handover_of(place) is some(handover) { <small>{handover.status()}</small> }
      }
    </p>
    if place.party.stage is :upcoming {
      if place.offer is none {
        <button aria-label="Send someone to {place.party.title}" on.click={@is_offering = true}>
          "Send someone"
        </button>
      } else {
        <button
          aria-label="Withdraw the offer for {place.party.title}"
          on.click={await Server.handovers.withdraw(@decision.seen)}
        >
          "Withdraw the offer"
        </button>
      }
    }
  </Ticket>
  if @is_offering {
    <OfferDialog place={place} is_trusted={is_trusted} on.close={@is_offering = false}/>
  }
}

pub view OfferedTicket(place: PlaceView) {
  live decision = calls.deciding_on(place)
  live holder = place.holder.name

  handover = handover_of(place) else return

  <Ticket
    party={place.party}
    writer={place.holder}
    note={handover.note}
    class.asking={place.offer?.is_accepted == false}
  >
    match handover.progress {
      :unanswered => {
        <p><strong>"{@holder} asks you to stand in."</strong></p>
        <button
          aria-label="Decline {place.party.title}"
          on.click={await Server.handovers.decline(@decision.seen)}
        >
          "Decline"
        </button>
        <button
          class="primary"
          aria-label="Accept {place.party.title}"
          on.click={announce(await Server.handovers.accept(@decision.seen))}
        >
          "Accept"
        </button>
      }
      :waiting | :not_free => {
        <p>
          if handover.progress is :not_free {
            <strong>"You're no longer free at that time."</strong>
            <small>
              "{@holder} is still responsible. Your yes stays, in case you're free again."
            </small>
          } else {
            <strong>"You've accepted."</strong>
            <small>"{@holder} is responsible until the caterer approves."</small>
          }
        </p>
        <button
          aria-label="Back out of {place.party.title}"
          on.click={await Server.handovers.decline(@decision.seen)}
        >
          "Back out"
        </button>
      }
      :lapsed => <p>
        <strong>"{@holder} is responsible for this place."</strong>
        <small>"The handover wasn't finished in time, so you needn't come."</small>
      </p>
      :on_hold => {}  // The ticket itself says that the party is off.
    }
  </Ticket>
}

// A toast stays up whatever happens next, so it doesn't say that the handover is waiting.
fn announce(acceptance: handovers.Acceptance) {
  match acceptance {
    :handed_over => toasts.show("The place is yours.", kind: :success)
    :awaiting_approval => toasts.show("Your yes has gone to the caterer.")
  }
}

pub view PassedTicket(place: PlaceView) {
  <Ticket party={place.party}>
    <p>
      <strong>"{place.holder.name} is responsible for this place."</strong>
      <small>
        if place.mark is some(mark) {
          "On your record: {mark.label}"
        } else {
          "Whether they come goes on your record."
        }
      </small>
    </p>
  </Ticket>
}
