import test_tabs
import server/scenarios
import ./main { play }
import ./team { Team }

with scenarios

test "a server gives their number, and the caterer calls it and corrects their name"
    with test_tabs {
  play(() => {
    team = Team(["Ada"])
    ada = team.client("Ada").open_tab("/account")
    ada.type("Phone", "ask my sister")
    ada.click("Save")
    expect ada.is_visible("Enter a number such as 0803 123 4567.")
    ada.type("Phone", "+234 803 555 0100")
    ada.click("Save")

    office = team.caterer.open_tab("/people/{team.id("Ada")}")
    expect office.attribute("Call", "href") == "tel:+2348035550100"
    office.type("Name", "Ada Okonkwo")
    office.click("Save")
    expect team.client("Ada").send(Server.contacts.get(none))
      == Contact { name: "Ada Okonkwo", phone: "+234 803 555 0100" }
  })
}

test "a server can't rename themselves, or read or change another's number" {
  play(() => {
    team = Team(["Ada", "Bisi"])
    (ada, bisi, saved) =
      (team.client("Ada"), team.client("Bisi"), Contact { name: "Ada", phone: "" })
    expect ada.send(Server.contacts.update(none, Edit.of(saved, Contact {
      ..saved,
      name: "Bisi",
    }))) fails e and e.message == "Ask the caterer to change your name."

    expect bisi.send(Server.contacts.get(team.id("Ada"))) fails e and e.kind is :not_found
    expect bisi.send(Server.contacts.update(team.id("Ada"), Edit.of(saved, saved))) fails e
      and e.kind is :not_found
  })
}
