// A server's record, as they see it and as the caterer does.
import extra/data_table
import ../../share/lagos
import ../../src/records { Entry, Record }
import ../../src/contacts
import ./contact_form { ContactForm }
import ./layout { Shell }
import ./marks { MarkBadge, turnout_text }
import ./standing { StandingCard }

view MyRecordScreen() at "/record" in Shell {
  live record = await Server.records.get(none)

  <title>"My record"</title>
  <h1>"My record"</h1>
  <div class="with-aside">
    <aside><StandingCard standing={@record.standing}/></aside>
    <RecordTables record={@record}/>
  </div>
}

view PersonScreen(id: Text) at "/people/{id}" in Shell {
  live record = await Server.records.get(id)
  live contact = await Server.contacts.get(id)

  <title>{@record.person.name}</title>
  <h1>{@record.person.name}</h1>
  <div class="with-aside">
    <aside>
      <StandingCard standing={@record.standing}/>
      <ContactForm id={id} contact={@contact} may_rename={true}/>
    </aside>
    <RecordTables record={@record}/>
  </div>
}

view RecordTables(record: Record) {
  live came = record.sent.count(it => it.mark == :came)
  live marked = record.sent.count(it => it.mark is not none)

  <div class="groups">
    <section class="sent">
      <hgroup>
        <h2>"Stand-ins sent"</h2>
        <p>
          if @marked > 0 { "{@came} of {@marked} came. " }
          "A place counts only for the last person who passed it on."
        </p>
      </hgroup>
      <EntryTable entries={record.sent} label="Stand-ins sent" shows_holder={true}/>
    </section>
    <section class="own">
      <hgroup><h2>"Own places"</h2><p>{turnout_text(record.turnout)}</p></hgroup>
      <EntryTable entries={record.held} label="Own places" shows_holder={false}/>
    </section>
  </div>
}

view EntryTable(entries: List<Entry>, label: Str, shows_holder: Bool) {
  live columns = [
    data_table.column(
      "holder",
      "Stand-in",
      sortable: false,
      hidden: not shows_holder,
      cell_class: "wrap",
    ),
    data_table.column("party", "Party", sortable: false, cell_class: "wrap"),
    data_table.column("starts", "When", sortable: false),
    data_table.column("result", "Result", cell_class: "card-top", has_data: false),
  ]
  live table = data_table.table(entries, it => it.id, @columns)

  if entries.is_empty() {
    <p class="empty">"None so far."</p>
    return
  }
  <data_table.Table table={@table} label={label}>
    view cell(entry, field) {
      match field {
        "starts" => "{lagos.day_text(entry.starts)}"
        "result" => <span class="tally">
          <MarkBadge mark={entry.mark}/>
          if entry.is_in_last_three { <span class="badge primary">"Last three"</span> }
        </span>
        else => "{@table.cell_text(entry, field)}"
      }
    }
  </data_table.Table>
  if @table.page_count > 1 { <data_table.Footer table={@table}/> }
}
