// Where a server chooses whom to vouch for.
import calls
import widgets/dialog
import ../../share/lagos
import ../../src/handovers
import ../../src/shown { Named, PlaceView }
import ./layout { Field }
import ./picker { ServerPicker }

pub view OfferDialog(place: PlaceView, is_trusted: Bool, on.close) {
  live decision = calls.deciding_on(place)
  var chosen: Named? = none

  <dialog.Dialog aria-label="Offering your place" on.close={on.close()}>
    <form
      on.submit={
        person = @chosen else return
        await Server.handovers.offer(@decision.seen, person.id, form)
        on.close()
      }
    >
      <hgroup>
        <h2>"Who will you send?"</h2>
        <p>"{place.party.title}, {lagos.day_text(place.party.starts)}"</p>
      </hgroup>
      <ServerPicker party_id={place.party.id} chosen={edit @chosen}/>
      <Field label="A word for them and the caterer (optional)" name="note" autocomplete="off"/>
      <p class="muted">
        if is_trusted {
          "It stays your place until they accept. "
        } else {
          "It stays your place until they accept and the caterer approves. "
        }
        "Whether they come goes on your record."
      </p>
      <footer>
        <button type="button" on.click={on.close()}>"Cancel"</button>
        <button class="primary" disabled={@chosen is none}>"Offer my place"</button>
      </footer>
    </form>
  </dialog.Dialog>
}
