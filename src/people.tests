import tasks
import test_tabs { css, open_tab }
import server/scenarios { TestClient, anonymous, becomes_true, checkpoint, wait }
import ./account { address_of, join_by_form, joined, mailed_code, signed_in }
import ./main { play }
import ./reset
import ./timing { race }

with scenarios

// Returns someone whom the caterer has invited, and their account's id.
pub fn invited(name: Str, role: Role = :server) -> (TestClient, Text) {
  (caterer, since) = (signed_in("caterer"), checkpoint())
  caterer.send(Server.people.invite(name, address_of(name), role))
  anonymous().send(Server.reset.set_password(mailed_code(name, since), "a-password"))
  (signed_in(name), account_of(caterer, name).value.id)
}

pub fn account_of(caterer: TestClient, name: Str) -> Seen<Account> {
  accounts = caterer.send(Server.people.list()).map(it => it.account)
  Seen.of(accounts.first_where(it => it.name == name) else never)
}

// For someone whose name may not be theirs alone.
pub fn account_at(caterer: TestClient, mailbox: Str) -> Seen<Account> {
  accounts = caterer.send(Server.people.list()).map(it => it.account)
  Seen.of(accounts.first_where(it => it.email == address_of(mailbox)) else never)
}

test "someone who asks to join waits until the caterer puts them on the list" with test_tabs {
  play(() => {
    ada = open_tab("/")
    join_by_form(ada, "Ada")
    expect ada.is_visible("You've asked to join")

    office = signed_in("caterer").open_tab("/people")
    office.click("Change Ada")
    office.click("Put on the list")
    expect becomes_true(15s, () => not ada.is_visible("You've asked to join"))
  })
}

test "the caterer invites a server, takes them off the list, and puts them back" with test_tabs {
  play(() => {
    (office, since) = (signed_in("caterer").open_tab("/people"), checkpoint())
    office.click("Invite someone")
    office.type("Their name", "Ada")
    office.type("Their email", "ada@example.com")
    office.click("Invite")
    expect office.has_text(css("tbody"), "Invited")
    anonymous().send(Server.reset.set_password(mailed_code("ada", since), "a-password"))
    ada = signed_in("ada")
    expect ada.send(Server.account.me()).is_listed

    office.reload()
    office.click("Change Ada")
    office.click("Take off the list")
    office.click("Take off")
    expect ada.send(Server.account.me()) fails e and e.kind is :signed_out

    office.click("Change Ada")
    office.click("Put back on the list")
    expect signed_in("ada").send(Server.account.me()).is_listed
  })
}

test "nobody but a caterer can read the list, invite someone or let themselves in" {
  play(() => {
    user = if each(true, false) { joined("Ada") } else { invited("Ada").0 }
    seen = account_of(signed_in("caterer"), "Ada")
    inviting = Server.people.invite("Bisi", "bisi@example.com", :server)
    expect user.send(Server.people.list()) fails e and e.kind is :forbidden
    expect user.send(inviting) fails e and e.kind is :forbidden
    expect user.send(Server.people.admit(seen, :caterer)) fails e and e.kind is :forbidden
    expect user.send(Server.people.take_off(seen)) fails e and e.kind is :forbidden
  })
}

test "a caterer isn't on the list, and can remove another caterer but not themselves" {
  play(() => {
    ((ada, _), first) = (invited("Ada"), signed_in("caterer"))
    first.send(Server.people.admit(account_of(first, "Ada"), :caterer))
    expect not ada.send(Server.account.me()).is_listed
    expect ada.send(Server.people.take_off(account_of(ada, "Ada"))) fails e
      and e.message == "Only another caterer can change your role."
    ada.send(Server.people.take_off(account_of(ada, "Caterer")))
    expect first.send(Server.people.list()) fails e and e.kind is :signed_out
  })
}

test "a screen that's out of date can't let in someone who has just been turned away" {
  play(() => {
    (caterer, _) = (signed_in("caterer"), joined("Mallam"))
    waiting = account_of(caterer, "Mallam")
    caterer.send(Server.people.take_off(waiting))
    expect caterer.send(Server.people.admit(waiting, :server)) fails e
      and e.code == "changed_elsewhere"
  })
}

test "two caterers who remove each other at once leave one of them in charge" {
  play(() => {
    (first, (ada, _)) = (signed_in("caterer"), invited("Ada", :caterer))
    (adas, firsts) = (account_of(first, "Ada"), account_of(first, "Caterer"))
    won = race([
      first.new_call(each(Server.people.take_off(adas), Server.people.admit(adas, :server))),
      ada.new_call(Server.people.admit(firsts, :server)),
    ])
    expect won[0] != won[1]
    expect (if won[0] { first } else { ada }).send(Server.account.me()).is_caterer
  })
}

test "an invitation can be sent again, but not to someone who has joined or been taken off"
    with test_tabs {
  play(() => {
    (caterer, _) = (signed_in("caterer"), joined("Bisi"))
    inviting = Server.people.invite("Ada", "ada@example.com", :server)
    caterer.send(inviting)
    wait(15m)
    (office, since) = (caterer.open_tab("/people"), checkpoint())
    expect not office.is_visible("Change Caterer")
    office.click("Change Ada")
    office.click("Invite again")
    _ = mailed_code("Ada", since)

    caterer.send(Server.people.take_off(account_of(caterer, "Ada")))
    for call in [inviting, Server.people.invite("Bisi", "BISI@example.com", :server)] {
      expect caterer.send(call) fails e
        and e.message == "That address already has an account. Look for it on the list."
    }
  })
}

test "one of two who were saved with the same name can be invited again, which leaves them listed" {
  var db = names.saved_namesakes()
  enlist(edit db, "second")
  expect db.is_listed("first") and db.is_listed("second")
}
