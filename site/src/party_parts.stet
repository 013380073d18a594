// The pieces that describe a party, on any screen.
import icons { Icon }
import ../../share/lagos
import ../../src/shown { PartyView }

pub view Facts(party: PartyView) {
  <ul class="facts">
    <li>
      <Icon name={icons.clock}/>
      "{lagos.day_text(party.starts)}, {lagos.hours_text(party.starts, party.ends)}"
    </li>
    <li><Icon name={icons.map_pin}/>{party.venue}</li>
    <li><Icon name={icons.banknote}/>{lagos.naira(party.pay)}</li>
    if not party.note.is_blank() { <li><Icon name={icons.shirt}/>{party.note}</li> }
  </ul>
}
