// How the caterer puts people on the list and takes them off.
import calls { Seen }
import icons { Icon }
import widgets/dialog
import widgets/menus { Menu, MenuItem }
import widgets/toasts
import ../../src/people { Account, Status }
import ./layout { Field }

pub view InviteDialog(on.close) {
  <dialog.Dialog aria-label="Invitation" on.close={on.close()}>
    <form
      on.submit={
        await Server.people.invite(form)
        toasts.show("The invitation is on its way.", kind: :success)
        on.close()
      }
    >
      <hgroup>
        <h2>"Invite someone"</h2>
        <p>"We'll email them a link to choose a password. You can book them straight away."</p>
      </hgroup>
      <Field label="Their name" name="name" required autocomplete="off"/>
      <Field label="Their email" name="email" type="email" required autocomplete="off"/>
      <label>
        "Their role"
        <select name="role">
          <option value="server">"Server"</option>
          <option value="caterer">"Caterer, who can do all that you can"</option>
        </select>
      </label>
      <footer>
        <button type="button" on.click={on.close()}>"Cancel"</button>
        <button class="primary">"Invite"</button>
      </footer>
    </form>
  </dialog.Dialog>
}

pub view AccountMenu(account: Account) {
  live decision = calls.deciding_on(account)

  <Menu aria-label="Change {account.name}" class="ghost icon">
    view label() { <Icon name={icons.ellipsis}/> }
    if listing_label(account.status) is some(words) {
      <MenuItem on.click={await Server.people.admit(@decision.seen, :server)}>{words}</MenuItem>
    }
    if account.status is :invited {
      <MenuItem
        on.click={
          await Server.people.invite(account.name, account.email, :server)
          toasts.show("A new link is on its way.", kind: :success)
        }
      >
        "Invite again"
      </MenuItem>
    }
    if account.status is not (:caterer | :left) {
      <MenuItem on.click={make_caterer(@decision.seen)}>"Make a caterer"</MenuItem>
    }
    if account.status is not :left {
      <MenuItem on.click={take_off(@decision.seen)}>"Take off the list"</MenuItem>
    }
  </Menu>
}

table listing_label(status: Status) -> Str? {
  :waiting            => "Put on the list"
  :left               => "Put back on the list"
  :caterer            => "Make a server"
  :invited or :listed => none
}

action make_caterer(seen: Seen<Account>) {
  overlap if running

  detail = "They'll be able to do all that you can, including taking you off."
  if await dialog.confirm("Make {seen.value.name} a caterer?", detail, accept: "Make caterer") {
    await Server.people.admit(seen, :caterer)
  }
}

action take_off(seen: Seen<Account>) {
  overlap if running

  question = "Take {seen.value.name} off the list?"
  detail = "They won't be able to sign in. Their record is kept, and you can put them back."
  if await dialog.confirm(question, detail, accept: "Take off", is_destructive: true) {
    await Server.people.take_off(seen)
  }
}
