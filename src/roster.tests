// How a full roster is drawn, which takes a real browser.
import test_tabs { css }
import server/scenarios { move_clock }
import ./bookings
import ./main { play }
import ./parties { plan }
import ./people
import ./team { Team }
import ./places
import ./wedding { until_noon }

with scenarios, test_tabs

test "on a phone, each of thirty places takes one short line, with its buttons in a column" {
  set_time_limit(2m)
  play(() => {
    team = Team(["Ada"])
    team.set_phone("Ada", "+234 803 111 2222")
    for i in 1..30 {
      team.caterer.send(Server.people.invite("Server {i}", "server{i}@example.com", :server))
    }

    wedding = team.party(plan("Wedding", 6), [])
    everyone = team.caterer.send(Server.places.candidates(wedding)).map(it => it.person.id)
    team.caterer.send(Server.bookings.book(wedding, everyone))
    move_clock(until_noon)
    tab = team.caterer.open_tab("/parties/{wedding}")
    tab.resize(390, 800)

    (rows, buttons) = (tab.bounding_boxes(css(".roster > li")), tab.bounding_boxes(css(".marks")))
    expect rows.size == 30 and rows.all(it => it.height < 70.0)
    expect buttons.size == 30 and buttons.all(it => it.x == buttons[0].x)
    expect not tab.bounding_box(css("a.phone")).overlaps(buttons[0])
    expect not tab.overflows_horizontally(css("main"))
    expect tab.count(css("main > header button:not(.ghost)")) == 1 and tab.is_visible("Call off")

    tab.click("Mark the rest as Came")
    tab.click("Mark as Came")
    expect tab.is_visible("You owe ₦450,000")
  })
}
