// A server's first screen: what needs their answer, where they're due, and whom they've sent.
import ../../src/places { Mine }
import ./news_list { NewsList }
import ./standing { StandingCard }
import ./tickets { HeldTicket, OfferedTicket, PassedTicket }

pub view MyPlaces(mine: Mine) {
  <title>"My places"</title>
  <h1>"My places"</h1>
  <div class="with-aside">
    <div class="groups">
      if not mine.offered.is_empty() {
        <section class="offered">
          <h2>"Will you stand in?"</h2>
          for place in mine.offered { <OfferedTicket place={place}/> }
        </section>
      }
      <section class="held">
        <h2>"You're booked for"</h2>
        if mine.held.is_empty() {
          <p class="empty">"You aren't booked for any party just now."</p>
        }
        for place in mine.held {
          <HeldTicket place={place} is_trusted={mine.standing.is_trusted}/>
        }
      </section>
      if not mine.passed_on.is_empty() {
        <section class="passed">
          <h2>"You've sent someone to"</h2>
          for place in mine.passed_on { <PassedTicket place={place}/> }
        </section>
      }
    </div>
    <aside>
      <StandingCard standing={mine.standing}/>
      <NewsList title="Lately" news={mine.news} names_party={true}/>
    </aside>
  </div>
}
