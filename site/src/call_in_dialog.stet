// Where the caterer finds someone to phone, and adds them when they arrive.
import extra/data_table { DataTable }
import widgets/dialog
import ../../src/late_steps { Reserve }
import ./marks { turnout_text }
import ./phone_link { PhoneLink }

pub view CallInDialog(party_id: Text, on.close) {
  live reserves = Server.late_steps.reserves(party_id)
  live columns = [
    data_table.column("candidate.person.name", "Name", cell_class: "wrap"),
    data_table.column("candidate.turnout.came", "Turnout", searchable: false),
    data_table.column("phone", "Phone", sortable: false),
    data_table.column("add", "Arrived?", cell_class: "card-top", has_data: false),
  ]
  live table = data_table.table(@reserves, it => it.candidate.person.id, @columns)

  <dialog.Dialog aria-label="Calling someone in" class="call-in" on.close={on.close()}>
    // The list may be long, so the way out is above it.
    <header class="row">
      <h2>"Who is free?"</h2>
      <button class="end" on.click={on.close()}>"Close"</button>
    </header>
    <p class="muted">"Add them when they arrive. They get a new place, marked Came."</p>
    if @reserves.failure is some(error) { <p class="alert danger">{error.message}</p> }
    <DataTable
      table={@table}
      label="Free servers"
      empty="Nobody else on the list is free at that time."
    >
      view cell(reserve, field) {
        person = reserve.candidate.person
        match field {
          "candidate.person.name" => <strong class="name">{person.name}</strong>
          "candidate.turnout.came" => <span class="turnout">
            {turnout_text(reserve.candidate.turnout)}
          </span>
          "phone" => <PhoneLink name={person.name} phone={reserve.phone}/>
          else => <button
            aria-label="Add {person.name}"
            on.click={
              await Server.late_steps.call_in(party_id, person.id)
              await on.close()
            }
          >
            "Add"
          </button>
        }
      }
    </DataTable>
  </dialog.Dialog>
}
