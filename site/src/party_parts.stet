// The pieces that describe a party, on any screen.
import icons { Icon }
import ../../share/lagos
import ../../src/parties { Summary }
import ../../src/shown { Named, PartyView }

pub view Facts(party: PartyView) {
  <ul class="facts">
    <li>
      <Icon name={icons.clock}/>
      {lagos.when_text(party.starts, party.ends)}
    </li>
    <li><Icon name={icons.map_pin}/>{party.venue}</li>
    <li><Icon name={icons.banknote}/>{lagos.naira(party.pay)}</li>
    if not party.note.is_blank() { <li><Icon name={icons.shirt}/>{party.note}</li> }
  </ul>
}

pub view DateTile(at: Moment) {
  <span class="date-tile" aria-hidden="true">
    <span>{lagos.weekday(at)}</span>
    <b>"{lagos.date(at).day}"</b>
    <span>{lagos.month(at)}</span>
  </span>
}

// What a server wrote for their stand-in and the caterer.
pub view HandoverNote(writer: Named?, note: Str) {
  if writer is some(person) and not note.is_blank() {
    <span class="handover-note">"{person.name} wrote: "<q>{note}</q></span>
  }
}

// A party and any note for the reader, with a stub below it that says where they stand.
pub view Ticket(
  party: PartyView,
  writer: Named? = none,
  note: Str = "",
  children: view(),
  ...article,
) {
  <article class="ticket" class.called-off={party.stage is :called_off} ...>
    <div class="face">
      <DateTile at={party.starts}/>
      <div>
        <h3>{party.title}</h3><Facts party={party}/><HandoverNote writer={writer} note={note}/>
      </div>
    </div>
    <footer>
      if party.stage is :called_off { "Called off. Nobody needs to come." } else { children() }
    </footer>
  </article>
}

pub view Tally(summary: Summary) {
  <span class="tally">
    if summary.party.stage is :called_off { <span class="badge">"Called off"</span> }
    if summary.pending > 0 {
      <span class="badge warning">
        "{summary.pending.with_noun("handover", "handovers")} pending"
      </span>
    }
    if summary.to_mark > 0 {
      <span class="badge warning">"{summary.to_mark} to mark"</span>
    }
    if summary.came > 0 { <span class="badge success">"{summary.came} came"</span> }
    if summary.missed > 0 {
      <span class="badge danger">{summary.missed.with_noun("no-show", "no-shows")}</span>
    }
  </span>
}
