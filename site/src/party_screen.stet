// One party, as the caterer sees it.
import calls
import icons { Icon }
import widgets/dialog
import ../../share/lagos
import ../../src/parties { Roster, Summary }
import ./call_in_dialog { CallInDialog }
import ./handover { handover_of }
import ./layout { Shell }
import ./mark_rest { MarkRestButton }
import ./news_list { NewsList }
import ./party_parts { Facts, Tally }
import ./picker { BookingForm }
import ./roster { RosterRow }

view PartyScreen(id: Text) at "/parties/{id}" in Shell {
  live roster = await Server.parties.get(id)
  live summary = @roster.summary
  live party = @summary.party

  // Nothing is saved when a party begins, so the page has to ask which buttons it has from then on.
  task watch_for_start {
    restart on @party.starts

    while is_before_start(@summary) {
      await sleep((@party.starts - Clock.now()).clamp(5s, 1h))
      Server.refresh()
    }
  }

  <title>{@party.title}</title>
  <PartyHeader summary={@summary}/>
  <Facts party={@party}/>
  if @party.stage is :called_off { <p class="alert warning">"This party was called off."</p> }
  <div class="with-aside">
    <div class="groups">
      if @party.stage is :begun { <Pay summary={@summary}/> }
      <Places roster={@roster}/>
    </div>
    <aside><NewsList title="History" news={@roster.news} names_party={false}/></aside>
  </div>
}

// Whether its reporting time is still to come, even if it's called off.
fn is_before_start(summary: Summary) -> Bool {
  summary.party.stage is :upcoming or summary.can_be_put_back
}

view Pay(summary: Summary) {
  Summary { party, came, to_mark, .. } = summary

  <div class="pay">
    <strong>"You owe {lagos.naira(party.pay * came)}"</strong>
    <span>"{came} came, at {lagos.naira(party.pay)} each."</span>
    if to_mark > 0 {
      <span>
        "{to_mark.with_noun("unmarked place isn't", "unmarked places aren't")} counted yet."
      </span>
    }
  </div>
}

view Places(roster: Roster) {
  summary = roster.summary

  <section>
    <header class="row">
      <h2>{summary.booked.with_noun("place", "places")}</h2>
      <Tally summary={summary}/>
    </header>
    if summary.party.stage is :upcoming { <BookingForm party_id={summary.party.id}/> }
    if summary.party.stage is :begun { <DayTools roster={roster}/> }
    if roster.places.is_empty() { <p class="empty">"Nobody is booked."</p> }
    <ul class="list roster">
      for place in roster.places {
        <RosterRow
          place={place}
          handover={handover_of(place, summary: summary)}
          phones={roster.phones}
          can_remove={is_before_start(summary)}
        />
      }
    </ul>
  </section>
}

view DayTools(roster: Roster) {
  var is_calling = false

  <div class="row day-tools">
    <button on.click={@is_calling = true}><Icon name={icons.phone}/>"Call someone in"</button>
    <MarkRestButton party_id={roster.summary.party.id} places={roster.places}/>
  </div>
  if @is_calling {
    <CallInDialog party_id={roster.summary.party.id} on.close={@is_calling = false}/>
  }
}

view PartyHeader(summary: Summary) {
  live party = summary.party
  live decision = calls.deciding_on(@party)

  action call_off() {
    skip if running

    undoing = if @party.stage is :upcoming {
      "The party can be put back on until reporting time."
    } else {
      "You can't undo this."
    }

    is_sure = await dialog.confirm(
      "Call off {@party.title}?",
      "Everyone who is booked will be freed. {undoing}",
      accept: "Call it off",
      decline: "Keep it",
      is_destructive: true,
    )
    if is_sure { await Server.parties.call_off(@decision.seen) }
  }

  action put_back() {
    skip if running

    is_sure = await dialog.confirm(
      "Put {@party.title} back on?",
      "Everyone who was booked has their place again, and will be told. Any handover that was waiting for approval needs a new yes.",
      accept: "Put it back on",
      decline: "Leave it off",
    )
    if is_sure { await Server.parties.put_back(@decision.seen) }
  }

  <header>
    <h1>{@party.title}</h1>
    if @party.stage is :upcoming {
      <a class="button" href="/parties/{@party.id}/edit">"Edit"</a>
    }
    if @party.stage is not :called_off and summary.came + summary.missed == 0 {
      <button on.click={call_off()}>"Call off"</button>
    }
    if summary.can_be_put_back { <button on.click={put_back()}>"Put back on"</button> }
  </header>
}
