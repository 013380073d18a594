// The caterer's list. For anyone else the query is refused, and they get the error page.
import icons { Icon }
import extra/data_table { DataTable }
import ../../src/people
import ./layout { Shell }
import ./people_actions { AccountMenu, InviteDialog }

view PeopleScreen() at "/people" in Shell {
  live everyone = await Server.people.list()
  live columns = [
    data_table.column("name", "Name"),
    data_table.column("email", "Email"),
    data_table.column("status", "Status"),
    data_table.actions_column("Actions"),
  ]
  live table = data_table.table(@everyone, account => account.id, @columns, default_sort: "name")
  var is_inviting = false

  <title>"The list"</title>
  <header>
    <h1>"The list"</h1>
    <button class="primary" on.click={@is_inviting = true}>
      <Icon name={icons.user_plus}/>
      "Invite someone"
    </button>
  </header>
  <DataTable table={@table} label="People">
    view cell(account, field) {
      match field {
        "status" => "{account.status.label}"
        "actions" => <AccountMenu account={account}/>
        else => "{@table.cell_text(account, field)}"
      }
    }
  </DataTable>
  if @is_inviting { <InviteDialog on.close={@is_inviting = false}/> }
}
