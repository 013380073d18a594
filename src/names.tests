// Who may have which name, and what may change one.
import test_tabs { css }
import server/scenarios { anonymous, checkpoint, wait }
import ./account { mailed_code, signed_in }
import ./bookings
import ./main { play }
import ./parties { plan }
import ./people { account_of }
import ./reset
import ./team { Team }

with scenarios

test "inviting someone else at an invited address is refused, and its first link still works"
    with test_tabs {
  play(() => {
    (team, first) = (Team(["Ada", "Bisi", "Chidi"]), checkpoint())
    team.caterer.send(Server.people.invite("Dayo", "dayo@example.com", :server))
    (link, wedding) = (mailed_code("Dayo", first), team.party(plan("Wedding", 6), []))
    team.caterer.send(Server.bookings.book(wedding, [account_of(team.caterer, "Dayo").value.id]))
    wait(15m)

    (office, since) = (team.caterer.open_tab("/people"), checkpoint())
    office.click("Invite someone")
    office.type("Their name", "Efe")
    office.type("Their email", "Dayo@Example.com")
    office.click("Invite")
    expect team.holders(wedding) == ["Dayo"]
    expect office.is_visible("That address is Dayo's, who has already been invited.")
    wait(1m)
    expect since.outgoing_calls("MAIL").is_empty()
    anonymous().send(Server.reset.set_password(link, "a-password"))
    expect signed_in("Dayo").send(Server.account.me()).name == "Dayo"
  })
}

test "inviting someone again sends a new link, and keeps their name as it was first spelled" {
  play(() => {
    (caterer, first) = (signed_in("caterer"), checkpoint())
    caterer.send(Server.people.invite("Dayo Ola", "dayo@example.com", :server))
    old_link = mailed_code("Dayo", first)
    wait(15m)

    since = checkpoint()
    caterer.send(Server.people.invite(each("Dayo Ola", " dayo  OLA"), "Dayo@Example.com", :server))
    link = mailed_code("Dayo", since)
    expect link != old_link
    anonymous().send(Server.reset.set_password(link, "a-password"))
    expect signed_in("Dayo").send(Server.account.me()).name == "Dayo Ola"
  })
}
