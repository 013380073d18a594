// Follows the example in README.md, button by button.
import test_tabs { BrowserTab, css, open_tab }
import server/scenarios { checkpoint, wait }
import ./account { address_of, mailed_code, sign_in_by_form }
import ./main { play }
import ./team { pick }

// Returns the page that they've signed in to, in a browser of their own.
fn invite(office: BrowserTab, name: Str) -> BrowserTab {
  since = checkpoint()
  office.click("Invite someone")
  office.type("Their name", name)
  office.type("Their email", address_of(name))
  office.click("Invite")

  tab = open_tab("/reset#{mailed_code(name, since)}", browser: name)
  tab.type("Password", "a-password")
  for button in ["Set password", "Sign in with it"] { tab.click(button) }
  sign_in_by_form(tab, name, "a-password")
  tab
}

test "a newcomer gets from an empty list to a mark on a sponsor's record"
    with scenarios, test_tabs {
  play(() => {
    office = open_tab("/")
    sign_in_by_form(office, "caterer", "a-password")
    office.click("The list")
    (ada, bisi) = (invite(office, "Ada"), invite(office, "Bisi"))

    for button in ["Parties", "New party"] { office.click(button) }
    for (field, typed) in [
      ("Party", "Wedding"),
      ("Venue", "Ikeja"),
      ("Day", "2027-03-01"),
      ("Servers report at", "10:05"),
      ("They close at", "18:00"),
      ("Pay for each server (₦)", "15000"),
    ] {
      office.type(field, typed)
    }

    office.click("Add the party")
    office.type("Servers to book", "Ada")
    office.click(css("[role=option]"))
    office.click("Book")

    wait(5s)
    ada.click("Send someone to Wedding")
    pick(ada, "Bisi")
    ada.click("Offer my place")
    wait(5s)
    bisi.click("Accept Wedding")
    expect bisi.is_visible("Ada is responsible until the caterer approves.")
    wait(5s)
    office.click("Approve Bisi for Ada")
    expect office.texts(css(".holder")) == ["Bisi"] and office.is_visible("Sent by Ada")

    wait(5m)
    office.click("Bisi: Came")
    ada.click("My record")
    expect ada.has_text(css(".sent hgroup"), "1 of 1 came.")
  })
}
