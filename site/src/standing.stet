// A sponsor's last three stand-ins, and the right that follows from them.
import ../../src/sponsors { Standing }
import ./marks { MarkIcon }

// Three beads, with the latest on the right. An empty one is a stand-in who is yet to be sent.
pub view Beads(standing: Standing) {
  live oldest_first = standing.last_three.reversed()
  live words = @oldest_first.map(came => if came { "came" } else { "no-show" }).join(", ")

  <span
    class="beads"
    role="img"
    aria-label={if @words.is_empty() { "No stand-ins yet" } else { "Last stand-ins: {@words}" }}
  >
    for i, came in @oldest_first key i {
      <span class="bead {if came { "came" } else { "missed" }}"><MarkIcon came={came}/></span>
    }
    for i in @oldest_first.size..3 key i { <span class="bead"></span> }
  </span>
}

pub fn right_text(standing: Standing) -> Text {
  if standing.is_trusted { "Hands over directly" } else { "Needs approval" }
}

pub view StandingCard(standing: Standing) {
  live in_a_row = standing.last_three.find(false) else standing.last_three.size

  <div class="standing adire">
    <Beads standing={standing}/>
    <h2>
      if standing.is_trusted { "Trusted to hand over directly" } else { "Handovers need approval" }
    </h2>
    <p>
      match @in_a_row {
        0 => "It takes three stand-ins in a row who come to hand over without asking."
        1 => "If the next two stand-ins come, there'll be no need to ask."
        2 => "If the next stand-in comes, there'll be no need to ask."
        else => "The last three stand-ins all came. One no-show, and it's back to asking."
      }
    </p>
  </div>
}
