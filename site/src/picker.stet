// Choosing from the servers who are free for a party.
import avatar { Avatar }
import text_search
import unicode
import widgets/combobox { Combobox, MultiSelect, Option }
import ../../src/bookings
import ../../src/places { Candidate }
import ../../src/shown { Named }
import ./marks { turnout_text }

fn matching(candidates: List<Candidate>?, typed: Str) -> List<Candidate> {
  wanted = single_spaced(typed)
  (candidates else []).filter(it => text_search.contains(single_spaced(it.person.name), wanted))
}

// A phone's keyboard adds spaces, both to a search and to a name as it's first given.
fn single_spaced(text: Str) -> Text { unicode.words(text).join(" ") }

pub view ServerPicker(party_id: Text, edit chosen: Named?) {
  live candidates = Server.places.candidates(party_id)
  var typed = ""

  if @chosen is some(person) {
    <div class="row chosen">
      <Avatar name={person.name}/>
      <strong>{person.name}</strong>
      <button type="button" class="link end" on.click={@chosen = none}>"Choose another"</button>
    </div>
  } else if @candidates?.size == 0 {
    <p class="empty">"Nobody else on the list is free at that time."</p>
  } else {
    <div class="picker">
      <Combobox
        aria-label="Who is free"
        placeholder="Search those who are free"
        data-never-store=""
        mode={:always_open}
        text={@typed}
        options={matching(@candidates, @typed)}
        on.input={@typed = value}
        on.pick={@chosen = value.person}
      >
        view row(candidate) {
          <span class="name">{candidate.person.name}</span>
          <small class="muted">{turnout_text(candidate.turnout)}</small>
        }
      </Combobox>
    </div>
  }
}

pub view BookingForm(party_id: Text) {
  live candidates = Server.places.candidates(party_id)
  var typed = ""
  var chosen: List<Option> = []

  <form
    class="booking"
    data-never-store=""
    on.submit={
      await Server.bookings.book(party_id, @chosen.map(it => it.value))
      @chosen = []
    }
  >
    <MultiSelect
      aria-label="Servers to book"
      placeholder="Add servers who are free"
      chosen={@chosen}
      options={matching(@candidates, @typed)
        .map(it => Option { value: it.person.id, label: it.person.name })}
      on.search={@typed = value}
      on.change={@chosen = value}
    />
    <button class="primary" disabled={@chosen.is_empty()}>"Book"</button>
  </form>
}
