import test_tabs { css }
import server/scenarios { TestClient, move_clock }
import ./main { play }
import ./people { account_at }
import ./team { Team }
import ./wedding { until_noon, wedding_with_numbers }

with scenarios

pub fn rename(caterer: TestClient, mailbox: Str, name: Str) {
  id = account_at(caterer, mailbox).value.id
  saved = caterer.send(Server.contacts.get(id))
  _ = caterer.send(Server.contacts.update(id, Edit.of(saved, Contact { ..saved, name })))
}

test "a server gives their number, and the caterer calls it and corrects their name"
    with test_tabs {
  play(() => {
    team = Team(["Ada"])
    ada = team.client("Ada").open_tab("/account")
    ada.type("Phone", "ask my sister")
    ada.click("Save")
    expect ada.is_visible("Enter a number such as 0803 123 4567.")
    ada.type("Phone", "+234 803 555 0100")
    ada.click("Save")

    office = team.caterer.open_tab("/people/{team.id("Ada")}")
    expect office.attribute("Call", "href") == "tel:+2348035550100"
    office.type("Name", "Ada Okonkwo")
    office.click("Save")
    expect team.client("Ada").send(Server.contacts.get(none))
      == Contact { name: "Ada Okonkwo", phone: "+234 803 555 0100" }
  })
}

test "a server can't rename themselves, or read or change another's number" {
  play(() => {
    team = Team(["Ada", "Bisi"])
    (ada, bisi, saved) =
      (team.client("Ada"), team.client("Bisi"), Contact { name: "Ada", phone: "" })
    expect ada.send(Server.contacts.update(none, Edit.of(saved, Contact {
      ..saved,
      name: "Bisi",
    }))) fails e and e.message == "Ask the caterer to change your name."

    expect bisi.send(Server.contacts.get(team.id("Ada"))) fails e and e.kind is :not_found
    expect bisi.send(Server.contacts.update(team.id("Ada"), Edit.of(saved, saved))) fails e
      and e.kind is :not_found
  })
}

test "the roster dials each holder, sponsor and stand-in, or says there's no number"
    with test_tabs {
  play(() => {
    team = Team(["Ada", "Bisi", "Chidi", "Dayo"])
    wedding = wedding_with_numbers(team)
    move_clock(each(0h, until_noon))
    tab = team.caterer.open_tab("/parties/{wedding}")
    tab.resize(390, 800)
    expect tab.texts(css(".who > *")) == ["Chidi", "No number"]
    expect tab.texts(css(".tie .phone")) == ["0803 111 2222", "0805 333 4444"]
    expect tab.attribute("Call Ada on 0803 111 2222", "href") == "tel:08031112222"
    expect tab.attribute("Call Bisi on 0805 333 4444", "href") == "tel:08053334444"

    team.set_phone("Chidi", "+234 809 777 8888")
    team.set_phone("Ada", "0803+1")
    team.set_phone("Bisi", " ")
    tab.reload()
    expect tab.attribute(css(".roster a.phone"), "href") == "tel:+2348097778888"
    expect tab.texts(css(".tie .phone")) == ["0803+1", "No number"]
  })
}
