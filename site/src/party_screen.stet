// One party, as the caterer sees it.
import calls
import widgets/dialog
import ../../src/parties { Summary }
import ./layout { Shell }
import ./party_parts { Facts }
import ./picker { BookingForm }
import ./roster { RosterRow }

view PartyScreen(id: Text) at "/parties/{id}" in Shell {
  live roster = await Server.parties.get(id)
  live summary = @roster.summary
  live party = @summary.party

  <title>{@party.title}</title>
  <PartyHeader summary={@summary}/>
  <Facts party={@party}/>
  if @party.stage is :called_off { <p class="alert warning">"This party was called off."</p> }
  <section>
    <h2>{@summary.booked.with_noun("place", "places")}</h2>
    if @party.stage is :upcoming { <BookingForm party_id={id}/> }
    if @roster.places.is_empty() { <p class="empty">"Nobody is booked."</p> }
    <ul class="list roster">
      for place in @roster.places { <RosterRow place={place}/> }
    </ul>
  </section>
}

view PartyHeader(summary: Summary) {
  live party = summary.party
  live decision = calls.deciding_on(@party)

  action call_off() {
    skip if running

    detail = "Everyone who is booked will be freed. You can't undo this."
    is_sure = await dialog.confirm(
      "Call off {@party.title}?",
      detail,
      accept: "Call it off",
      decline: "Keep it",
      is_destructive: true,
    )
    if is_sure { await Server.parties.call_off(@decision.seen) }
  }

  <header>
    <h1>{@party.title}</h1>
    if @party.stage is :upcoming {
      <a class="button" href="/parties/{@party.id}/edit">"Edit"</a>
    }
    if @party.stage is not :called_off {
      <button class="ghost" on.click={call_off()}>"Call off"</button>
    }
  </header>
}
