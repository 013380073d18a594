// Marking all of a party's unmarked places at once.
import icons { Icon }
import widgets/dialog
import widgets/toasts
import ../../src/attendance
import ../../src/shown { PlaceView }

pub view MarkRestButton(party_id: Text, places: List<PlaceView>) {
  live unmarked = places.filter(it => it.mark is none)
  live rest = @unmarked.filter(it => it.offer?.is_accepted != true)
  live skipped = @unmarked.filter(it => it.offer?.is_accepted == true)

  action mark_rest() {
    skip if running

    // The roster may change while she's being asked, and her answer is only about these.
    ids = @rest.map(it => it.id)
    question = "Mark {ids.size.with_noun("place", "places")} as Came?"
    detail = skipping_text(@skipped) else "You can correct each mark afterwards."
    if not await dialog.confirm(question, detail, accept: "Mark as Came") { return }

    marked = await Server.attendance.mark_rest(party_id, ids)
    others = if marked < ids.size { " Marks made in the meantime were kept." } else { "" }
    toasts.show("Marked {marked.with_noun("place", "places")} as Came.{others}", kind: :success)
  }

  if not @rest.is_empty() {
    <button class="primary" on.click={mark_rest()}>
      <Icon name={icons.check_check}/>"Mark the rest as Came"
    </button>
  }
  if skipping_text(@skipped) is some(text) { <p class="skipped muted">{text}</p> }
}

fn skipping_text(skipped: [PlaceView]) -> Text? {
  if skipped.is_empty() { return none }
  pairs =
    skipped.filter_map(it => it.offer.map(offer => "{it.holder.name} or {offer.stand_in.name}"))
  places = skipped.size.with_noun("place", "places")
  "Marking the rest skips {places} whose accepted handover lapsed. Say which of the two came: {pairs.join("; ")}."
}
