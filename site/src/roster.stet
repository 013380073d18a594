// One place in the caterer's list for a party, and what she can do with it.
import avatar { Avatar }
import calls
import icons { Icon }
import widgets/dialog
import widgets/menus { Menu, MenuItem }
import ../../src/bookings
import ../../src/shown { Named, PlaceView }
import ./approvals { ApprovalButtons }
import ./handover { Handover }
import ./late_buttons { CameInsteadButton, TakeBackButton }
import ./marks { MarkBadge, MarkButtons }
import ./party_parts { HandoverNote }
import ./phone_link { PhoneLink }
import ./picker { ServerPicker }

pub view RosterRow(
  place: PlaceView,
  handover: Handover?,
  phones: Map<Text, Text>,
  can_remove: Bool,
) {
  <li>
    <Avatar name={place.holder.name}/>
    <div class="who">
      <a class="holder" href="/people/{place.holder.id}">{place.holder.name}</a>
      if place.late_step is some(step) { <span class="badge primary">{step.label}</span> }
      <Number person={place.holder} phones={phones}/>
    </div>
    if place.sponsor is some(sponsor) {
      <p class="tie">
        <span>"Sent by {sponsor.name}"</span><Number person={sponsor} phones={phones}/>
        <HandoverNote writer={sponsor} note={place.sponsors_note}/>
      </p>
    }
    if handover is some(pending) {
      <p class="tie">
        <span>{pending.status()}</span><Number person={pending.stand_in} phones={phones}/>
        <HandoverNote writer={place.holder} note={pending.note}/>
      </p>
    }
    if place.party.stage is :upcoming { <ApprovalButtons place={place}/> }
    if place.late_step is not none {
      <span class="late"><MarkBadge mark={place.mark}/><TakeBackButton place={place}/></span>
    } else if place.party.stage is :begun {
      <MarkButtons place={place}/>
      <CameInsteadButton place={place}/>
    }
    <PlaceMenu place={place} can_remove={can_remove}/>
  </li>
}

view Number(person: Named, phones: Map<Text, Text>) {
  phone = phones.get(person.id) else panic("a roster has an entry for everyone that it names")

  <PhoneLink name={person.name} phone={phone}/>
}

view PlaceMenu(place: PlaceView, can_remove: Bool) {
  live decision = calls.deciding_on(place)
  var is_giving = false

  action remove() {
    skip if running

    question = "Remove {place.holder.name}'s place?"
    detail = "The party will have one server fewer."
    if await dialog.confirm(question, detail, accept: "Remove", is_destructive: true) {
      await Server.bookings.remove(@decision.seen)
    }
  }

  if can_remove {
    <Menu aria-label="More for {place.holder.name}" class="ghost icon">
      view label() { <Icon name={icons.ellipsis}/> }
      if place.party.stage is :upcoming {
        <MenuItem on.click={@is_giving = true}>"Give to someone else"</MenuItem>
      }
      <MenuItem on.click={remove()}>"Remove this place"</MenuItem>
    </Menu>
  }
  if @is_giving {
    <GiveDialog place={place} on.close={@is_giving = false}/>
  }
}

view GiveDialog(place: PlaceView, on.close) {
  live decision = calls.deciding_on(place)
  var chosen: Named? = none

  <dialog.Dialog aria-label="Giving a place" on.close={on.close()}>
    <form
      on.submit={
        person = @chosen else return
        await Server.bookings.give_to(@decision.seen, person.id)
        on.close()
      }
    >
      <hgroup>
        <h2>"Who takes {place.holder.name}'s place?"</h2>
        <p>"This is your own choice, so it goes on no sponsor's record."</p>
      </hgroup>
      <ServerPicker party_id={place.party.id} chosen={edit @chosen}/>
      <footer>
        <button type="button" on.click={on.close()}>"Cancel"</button>
        <button class="primary" disabled={@chosen is none}>"Give the place"</button>
      </footer>
    </form>
  </dialog.Dialog>
}
