import calls { Edit }
import test_tabs { css }
import server/scenarios { TestClient, move_clock }
import ./account { joined }
import ./main { play }
import ./parties { plan }
import ./people { account_of }
import ./team { pick, Team }
import ./places

with scenarios

test "nobody is booked for two parties at once, though one may follow another" {
  play(() => {
    team = Team(["Ada", "Bisi"])
    overnight = team.party(plan("All night", 6, from: 20, until: 8), ["Ada"])
    breakfast = team.party(plan("Breakfast", 7, from: 7), [])
    booking = Server.bookings.book(if each(true, false) { overnight } else { breakfast }, [
      team.id("Bisi"), team.id("Ada"),
    ])
    expect team.caterer.send(booking) fails e
      and e.message == "Ada already has a place at that time."
    expect team.holders(overnight) == ["Ada"] and team.holders(breakfast).is_empty()
    expect team.holders(team.party(plan("Brunch", 7, from: 8), ["Ada"])) == ["Ada"]
  })
}

test "someone who is named twice in one booking isn't given two places" {
  play(() => {
    expect Team(["Ada"]).party(plan("Wedding", 6), ["Ada", "Ada"]) fails e
      and e.message == "Ada already has a place at that time."
  })
}

test "a party can't be moved onto another of its servers', unless that's called off" {
  play(() => {
    team = Team(["Ada"])
    (wedding, naming) =
      (team.party(plan("Wedding", 6), ["Ada"]), team.party(plan("Naming", 7), ["Ada"]))
    moving = Server.parties.update(naming, Edit.of(plan("Naming", 7), plan("Naming", 6)))
    expect team.caterer.send(moving) fails e
      and e.message == "Ada has a place at another party at that time."
    team.call_off(wedding)
    _ = team.caterer.send(moving)
  })
}

test "only someone on the list is booked, and they stay on it until their places are given away" {
  play(() => {
    team = Team(["Ada", "Bisi"])
    wedding = team.party(plan("Wedding", 6), ["Ada"])
    newcomer = joined("Mallam").send(Server.account.me())
    expect team.caterer.send(Server.bookings.book(wedding, [newcomer.id])) fails e
      and e.message == "That person isn't on the list."

    ada = account_of(team.caterer, "Ada")
    leaving = if each(true, false) {
      Server.people.take_off(ada)
    } else {
      Server.people.admit(ada, :caterer)
    }

    expect team.caterer.send(leaving) fails e and e.message.starts_with("Ada is booked for a party")
    team.give_to(wedding, "Bisi")
    team.caterer.send(leaving)
  })
}

test "a caterer can't be booked, however they became one" {
  play(() => {
    team = Team(["Ada"])
    team.admit("Ada", role: :caterer)
    team.caterer.send(Server.people.invite("Bisi", "bisi@example.com", :server))
    team.caterer.send(Server.people.invite("Bisi", "bisi@example.com", :caterer))
    wedding = team.party(plan("Wedding", 6), [])
    for name in ["Caterer", "Ada", "Bisi"] {
      booking = Server.bookings.book(wedding, [account_of(team.caterer, name).value.id])
      expect team.caterer.send(booking) fails e and e.message == "That person isn't on the list."
    }
  })
}

test "a server can't book themselves, or give away or remove their own place" {
  play(() => {
    team = Team(["Ada", "Bisi"])
    wedding = team.party(plan("Wedding", 6), ["Ada"])
    (place, bisi, user) = (team.place(wedding), team.id("Bisi"), team.client(each("Ada", "Bisi")))
    for call in [
      Server.bookings.book(wedding, [bisi]),
      Server.bookings.give_to(place, bisi),
      Server.bookings.remove(place),
    ] {
      expect user.send(call) fails e and e.kind is :forbidden
    }
  })
}

test "the bookings are fixed once the party has begun" {
  play(() => {
    team = Team(["Ada", "Bisi"])
    wedding = team.party(plan("Wedding", 1), ["Ada"])
    move_clock(2h)
    (place, bisi) = (team.place(wedding), team.id("Bisi"))
    for call in [
      Server.bookings.book(wedding, [bisi]),
      Server.bookings.give_to(place, bisi),
      Server.bookings.remove(place),
    ] {
      expect team.caterer.send(call) fails e and e.message.starts_with("It's too late")
    }
  })
}

test "a server sees their own places, and who is free only for those" {
  play(() => {
    team = Team(["Ada", "Bisi", "Chidi"])
    _ = team.party(plan("Naming", 7), ["Ada"])
    (wedding, burial) =
      (team.party(plan("Wedding", 6), ["Ada"]), team.party(plan("Burial", 6), ["Bisi"]))
    ada = team.client("Ada")
    expect ada.send(Server.places.mine()).held.map(it => it.party.title) == ["Wedding", "Naming"]
    expect ada.send(Server.places.candidates(wedding)).map(it => it.person.name) == ["Chidi"]
    expect ada.send(Server.places.candidates(burial)) fails e and e.kind is :not_found
  })
}

// ## Through the page

test "the caterer books two servers, swaps one and removes the other" with test_tabs {
  play(() => {
    team = Team(["Bisi", "Ada", "Chidi"])
    office = team.caterer.open_tab("/parties/{team.party(plan("Wedding", 6), [])}")
    expect office.is_visible("Nobody is booked.")
    for name in ["Bisi", "Ada"] {
      office.type("Servers to book", name)
      office.click(css("[role=option]"))
    }

    office.click("Book")
    expect office.is_visible("2 places") and office.texts(css(".holder")) == ["Ada", "Bisi"]

    office.click("More for Ada")
    office.click("Give to someone else")
    expect office.texts(css("[role=option] .name")) == ["Chidi"]
    pick(office, "Chidi")
    office.click("Give the place")
    office.click("More for Bisi")
    office.click("Remove this place")
    office.click("Remove")
    expect office.is_visible("1 place") and office.texts(css(".holder")) == ["Chidi"]

    expect team.client("Ada").open_tab("/").is_visible("You aren't booked for any party just now.")
    chidi = team.client("Chidi").open_tab("/")
    expect chidi.texts(css(".ticket h3")) == ["Wedding"]
    expect chidi.texts(css(".facts li"))
      == ["Sat 6 Mar 2027, 12pm to 6pm", "The Haven, Ikeja", "₦15,000"]
  })
}

test "each dialog is drawn in the order that it's read, on a phone too" with test_tabs {
  set_time_limit(2m)
  play(() => {
    team = Team(["Ada", "Bisi"])
    wedding = team.party(plan("Wedding", 6), ["Ada"])
    dialogs: List<(TestClient, Text, List<Text>)> = [
      (copy team.caterer, "/parties/{wedding}", ["More for Ada", "Give to someone else"]),
      (copy team.caterer, "/people", ["Invite someone"]),
      (team.client("Ada"), "/", ["Send someone to Wedding"]),
    ]

    for (user, address, buttons) in dialogs {
      tab = user.open_tab(address)
      for button in buttons { tab.click(button) }
      if address != "/people" { pick(tab, "Bisi") }
      for width in [390, 1280] {
        tab.resize(width, 800)
        tops = tab.bounding_boxes(css("dialog form > *")).map(it => it.y)
        expect tops.size >= 3 and every i in 1..tops.size { tops[i - 1] < tops[i] }
      }
    }
  })
}
