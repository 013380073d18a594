// The caterer's list. For anyone else the query is refused, and they get the error page.
import avatar { Avatar }
import icons { Icon }
import extra/data_table { DataTable }
import ../../src/people { Row }
import ./layout { Shell }
import ./marks { turnout_text }
import ./people_actions { AccountMenu, InviteDialog }
import ./standing { Beads, right_text }

view PeopleScreen() at "/people" in Shell {
  live everyone = await Server.people.list()
  live columns = [
    data_table.column("account.name", "Name", also_shows: ["account.email"]),
    data_table.column("turnout.came", "Turnout", searchable: false),
    data_table.column("standing.is_trusted", "As a sponsor", searchable: false),
    data_table.column("account.status", "Status", searchable: false),
    data_table.actions_column("Actions"),
  ]
  live table =
    data_table.table(@everyone, it => it.account.id, @columns, default_sort: "account.name")
  live servers = @everyone.filter(it => it.account.status is (:listed | :invited))
  live trusted = @servers.count(it => it.standing.is_trusted)
  var is_inviting = false

  <title>"The list"</title>
  <header>
    <hgroup>
      <h1>"The list"</h1>
      <p>
        "{@servers.size.with_noun("server", "servers")}, and {@trusted} trusted to hand over directly"
      </p>
    </hgroup>
    <button class="primary" on.click={@is_inviting = true}>
      <Icon name={icons.user_plus}/>
      "Invite someone"
    </button>
  </header>
  <DataTable table={@table} label="People" cell={PersonCell}/>
  if @is_inviting { <InviteDialog on.close={@is_inviting = false}/> }
}

view PersonCell(row: Row, field: Text) {
  account = row.account
  has_record = account.status is not (:caterer | :waiting)

  match field {
    "account.name" => <a class="row-link person" href="/people/{account.id}">
      <Avatar name={account.name}/>
      <span><strong>{account.name}</strong><small>{account.email}</small></span>
    </a>
    "turnout.came" if has_record => <span class="turnout">{turnout_text(row.turnout)}</span>
    "standing.is_trusted" if has_record => <span class="right">
      <Beads standing={row.standing}/>{right_text(row.standing)}
    </span>
    "account.status" => <span class="badge" class.warning={account.status is :waiting}>
      {account.status.label}
    </span>
    "actions" if not row.is_me => <AccountMenu account={account}/>
    else => {}
  }
}
