// The caterer's parties, both those to come and those that are over.
import icons { Icon }
import extra/data_table { DataTable }
import widgets/tabs
import ../../share/lagos
import ../../src/parties { Summary }
import ./layout { Shell }
import ./party_parts { Tally }

table Period | label: Str            | sort: Str {
  upcoming   | "Coming up"           | "party.starts"
  past       | "Past and called off" | "-party.starts"
}

view PartiesScreen(edit period: Period = :upcoming) at "/parties" in Shell {
  live summaries = await Server.parties.list()
  live listed = @summaries.filter(it => (it.party.stage == :upcoming) == (@period == :upcoming))

  <title>"Parties"</title>
  <header>
    <h1>"Parties"</h1>
    <a class="button primary" href="/parties/new"><Icon name={icons.plus}/>"New party"</a>
  </header>
  <tabs.Tabs
    id="periods"
    aria-label="Period"
    items={Period.all}
    selected={@period}
    on.select={@period = value}
  >
    view label(choice) { "{choice.label}" }
  </tabs.Tabs>
  <tabs.Panel id="periods">
    <PartyTable key={@period} summaries={@listed} sort={@period.sort}/>
  </tabs.Panel>
}

view PartyTable(summaries: List<Summary>, sort: Str) {
  live columns = [
    data_table.column("party.title", "Party", cell_class: "wrap"),
    data_table.column("party.starts", "When"),
    data_table.column("party.venue", "Where", cell_class: "wrap"),
    data_table.column("booked", "Places"),
    data_table.column("tally", "How it stands", has_data: false),
  ]
  live table = data_table.table(summaries, it => it.party.id, @columns, default_sort: sort)

  <DataTable table={@table} label="Parties" empty="There are no parties here yet.">
    view cell(summary, field) {
      party = summary.party
      match field {
        "party.title" => <a class="row-link" href="/parties/{party.id}">{party.title}</a>
        "party.starts" => "{lagos.day_text(party.starts)}, {lagos.clock_text(party.starts)}"
        "tally" => <Tally summary={summary}/>
        else => "{@table.cell_text(summary, field)}"
      }
    }
  </DataTable>
}
