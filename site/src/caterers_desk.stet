// The caterer's first screen: what to decide, what to mark, and what's coming.
import ../../share/lagos
import ../../src/desk { Request }
import ../../src/parties { Summary }
import ./approvals { RequestTicket }
import ./party_parts { DateTile, Tally }

pub view CaterersDesk() {
  live loaded = Server.desk.get()

  <title>"Your desk"</title>
  <h1>"Your desk"</h1>
  if @loaded.failure is some(error) { <p class="alert danger">{error.message}</p> }

  waiting = @loaded else return

  if not waiting.newcomers.is_empty() {
    <p class="alert primary">
      <span>
        "Asking to join: {waiting.newcomers.map(it => it.name).join(", ")}. "
        <a href="/people">"Go to the list"</a>
      </span>
    </p>
  }
  <div class="with-aside">
    <div class="groups"><Requests requests={waiting.requests}/></div>
    <aside>
      if not waiting.to_mark.is_empty() {
        <section class="to-mark">
          <h2>"Who turned up?"</h2><PartyLinks summaries={waiting.to_mark}/>
        </section>
      }
      <section class="upcoming">
        <h2>"Coming up"</h2>
        <PartyLinks summaries={waiting.upcoming}/>
        <a href="/parties/new">"Plan a party"</a>
      </section>
    </aside>
  </div>
}

view Requests(requests: List<Request>) {
  <section>
    <h2>"Handovers to approve"</h2>
    if requests.is_empty() { <p class="empty">"No handover is waiting for you."</p> }
    for request in requests key request.place.id { <RequestTicket request={request}/> }
  </section>
}

view PartyLinks(summaries: List<Summary>) {
  <div class="party-links">
    for summary in summaries key summary.party.id {
      party = summary.party
      <a href="/parties/{party.id}" title={lagos.day_text(party.starts)}>
        <DateTile at={party.starts}/>
        <span>
          <strong>{party.title}</strong>
          <small>
            "{lagos.clock_text(party.starts)} · {summary.booked.with_noun("place", "places")}"
          </small>
          <Tally summary={summary}/>
        </span>
      </a>
    }
  </div>
}
