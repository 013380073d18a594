// Who may have which name, and what may change one.
import calls { Edit }
import tasks
import test_tabs { css }
import server/saved_state
import server/scenarios { TestClient, anonymous, checkpoint, wait }
import ./account { joined, joined_as, mailed_code, signed_in }
import ./bookings
import ./contacts { Contact, rename }
import ./main { play }
import ./parties { plan }
import ./people { account_at, account_of }
import ./person { Person }
import ./reset
import ./roles { Role }
import ./team { Team }
import ./timing { race_statuses }

with scenarios

test "inviting someone else at an invited address is refused, and its first link still works"
    with test_tabs {
  play(() => {
    (team, first) = (Team(["Ada", "Bisi", "Chidi"]), checkpoint())
    team.caterer.send(Server.people.invite("Dayo", "dayo@example.com", :server))
    (link, wedding) = (mailed_code("Dayo", first), team.party(plan("Wedding", 6), []))
    team.caterer.send(Server.bookings.book(wedding, [account_of(team.caterer, "Dayo").value.id]))
    wait(15m)

    (office, since) = (team.caterer.open_tab("/people"), checkpoint())
    office.click("Invite someone")
    office.type("Their name", "Efe")
    office.type("Their email", "Dayo@Example.com")
    office.click("Invite")
    expect team.holders(wedding) == ["Dayo"]
    expect office.is_visible("That address is Dayo's, who has already been invited.")
    wait(1m)
    expect since.outgoing_calls("MAIL").is_empty()
    anonymous().send(Server.reset.set_password(link, "a-password"))
    expect signed_in("Dayo").send(Server.account.me()).name == "Dayo"
  })
}

test "inviting someone again sends a new link, and keeps their name as it was first spelled" {
  play(() => {
    (caterer, first) = (signed_in("caterer"), checkpoint())
    caterer.send(Server.people.invite("Dayo Ola", "dayo@example.com", :server))
    old_link = mailed_code("Dayo", first)
    wait(15m)

    since = checkpoint()
    caterer.send(Server.people.invite(each("Dayo Ola", " dayo  OLA"), "Dayo@Example.com", :server))
    link = mailed_code("Dayo", since)
    expect link != old_link
    anonymous().send(Server.reset.set_password(link, "a-password"))
    expect signed_in("Dayo").send(Server.account.me()).name == "Dayo Ola"
  })
}

// ## One name each

fn taken(name: Str) -> Text {
  "{name} is already on the list. Add a surname to tell them apart."
}

fn listed_names(caterer: TestClient) -> List<Text> {
  accounts = caterer.send(Server.people.list()).map(it => it.account)
  accounts.filter(it => it.status is (:listed | :invited)).map(it => it.name).sorted()
}

test "nobody is invited or renamed to a name that's on the list" {
  play(() => {
    caterer = Team(["Ada", "Bisi", "Chidi"]).caterer
    (since, everyone) = (checkpoint(), caterer.send(Server.people.list()))
    expect caterer.send(Server.people.invite(" bisi ", "new@example.com", :server)) fails e
      and e.message == taken("Bisi")
    expect rename(caterer, "chidi", "BISI") fails e and e.message == taken("Bisi")
    wait(1m)
    expect caterer.send(Server.people.list()) == everyone
      and since.outgoing_calls("MAIL").is_empty()

    rename(caterer, "bisi", "BISI")
    caterer.send(Server.people.invite("Bisi Ade", "new@example.com", :server))
    expect caterer.send(Server.people.invite("bisi   ade", "other@example.com", :server)) fails e
      and e.message == taken("Bisi Ade")
    caterer.send(Server.people.invite("Bísí", "other@example.com", :server))
    expect listed_names(caterer) == ["Ada", "BISI", "Bisi Ade", "Bísí", "Chidi"]
  })
}

test "a newcomer may ask to join under a name that's taken, and is renamed before being let in"
    with test_tabs {
  play(() => {
    caterer = Team(["Ada", "Bisi", "Chidi"]).caterer
    newcomer = joined_as("Chidi", "obi")
    expect newcomer.open_tab("/").is_visible("You've asked to join")

    office = caterer.open_tab("/people")
    office.click(css("tr:has(.warning) button[aria-label='Change Chidi']"))
    office.click("Put on the list")
    expect not newcomer.send(Server.account.me()).is_listed
    expect office.screen().contains(taken("Chidi"))

    office.visit("/people/{account_at(caterer, "obi").value.id}")
    office.type("Name", "Chidi Obi")
    office.click("Save")
    office.visit("/people")
    office.click("Change Chidi Obi")
    office.click("Put on the list")
    expect listed_names(caterer) == ["Ada", "Bisi", "Chidi", "Chidi Obi"]
  })
}

test "someone who has left and a caterer don't hold a name, and can't bring it onto the list" {
  play(() => {
    caterer = Team(["Ada", "Bisi", "Chidi"]).caterer
    caterer.send(Server.people.take_off(account_at(caterer, "bisi")))
    caterer.send(Server.people.invite("Bisi", "new@example.com", :server))
    expect caterer.send(Server.people.admit(account_at(caterer, "bisi"), :server)) fails e
      and e.message == taken("Bisi")
    expect account_at(caterer, "bisi").value.status == :left

    caterer.send(Server.people.invite("Ada", "partner@example.com", :caterer))
    demoting = each(
      Server.people.admit(account_at(caterer, "partner"), :server),
      Server.people.invite("Ada", "partner@example.com", :server),
    )
    expect caterer.send(demoting) fails e and e.message == taken("Ada")
    expect account_at(caterer, "partner").value.status == :caterer
  })
}

test "the forms show why a name is refused, and keep what was typed" with test_tabs {
  play(() => {
    team = Team(["Bisi", "Chidi"])
    var office = team.caterer.open_tab("/people/{team.id("Chidi")}")
    office.type("Name", "bisi")
    office.click("Save")
    expect office.is_visible(taken("Bisi")) and office.value("Name") == "bisi"

    office = team.caterer.open_tab("/people")
    office.click("Invite someone")
    office.type("Their name", "chidi")
    office.type("Their email", "new@example.com")
    office.click("Invite")
    expect office.is_visible(taken("Chidi")) and office.value("Their name") == "chidi"
  })
}

test "an invitation, an admission and a renaming race for a name, and just one gets it" {
  set_time_limit(5m)
  play(() => {
    (team, _) = (Team(["Ada"]), joined("Bisi"))
    renaming = Edit.of(Contact { name: "Ada", phone: "" }, Contact { name: "Bisi", phone: "" })
    statuses = race_statuses([
      team.caterer.new_call(Server.people.invite("Bisi", "new@example.com", :server)),
      team.caterer.new_call(Server.people.admit(account_at(team.caterer, "bisi"), :server)),
      team.caterer.new_call(Server.contacts.update(team.id("Ada"), renaming)),
    ])
    expect statuses.sorted() == [200, 400, 400]
    expect listed_names(team.caterer).count(it => it == "Bisi") == 1
  })
}

test "a newcomer who tries to take a name gets the same answer whether or not it's on the list" {
  play(() => {
    (_, newcomer) = (Team(["Bisi"]), joined("Mallam"))
    saved = Contact { name: "Mallam", phone: "" }
    renaming = Edit.of(saved, Contact { ..saved, name: each("Bisi", "Efe") })
    expect newcomer.send(Server.contacts.update(none, renaming)) fails e
      and e.message == "Ask the caterer to change your name."
  })
}

// ## Saved before the rule

// This release can't save these, so they're tested without a server.
pub fn saved_namesakes() -> State {
  var saved = State {}
  for id in ["first", "second"] {
    saved.people.insert(id, Person { name: "Bisi", listing: :listed })
  }

  saved
}

fn after_editing(user_id: Str, role: Role, contact: Contact) -> State {
  var db = saved_namesakes(), tx = saved_state.fake_tx(user_id, Moment.epoch(), role.rank())
  change = Edit.of(Contact { name: "Bisi", phone: "" }, contact)
  _ = contacts.update(edit db, edit tx, "second", change)
  saved_state.run_rules(saved_namesakes(), db, edit tx)
  expect tx.broken_rule is none
  db
}

test "two who were saved with one name can edit their numbers, and either can be renamed" {
  (user_id, role) = each(("second", Role.server), ("caterer", Role.caterer))
  with_number = after_editing(user_id, role, Contact { name: "Bisi", phone: "0803 555 0100" })
  expect with_number.phones.has("second") and namesake_of(with_number, "first") == "second"

  renamed = after_editing("caterer", :caterer, Contact { name: "Bisi Obi", phone: "" })
  expect renamed.name_of("second") == "Bisi Obi" and namesake_of(renamed, "first") is none
  expect after_editing("caterer", :caterer, Contact { name: "BISI", phone: "" }) fails _
}
