import test_tabs { BrowserTab, css }
import server/scenarios { TestClient, move_clock }
import ./account { signed_in }
import ./main { play }

with scenarios

// A scene starts at 10am in Lagos on Monday 1 March 2027, and `day` is a day of that month.
pub fn plan(title: Str, day: Int, from: Int = 12, until: Int = 18) -> Plan {
  Plan {
    title,
    venue: "The Haven, Ikeja",
    day: Date.of(2027, 3, day) else never,
    report_at: TimeOfDay.of(from, 0, 0) else never,
    close_at: TimeOfDay.of(until, 0, 0) else never,
    pay: 15_000,
    note: "",
  }
}

pub fn seen_party(caterer: TestClient, id: Str) -> Seen<PartyView> {
  Seen.of(caterer.send(Server.parties.get(id)).summary.party)
}

fn fill_in(tab: BrowserTab, day: Str, report_at: Str) {
  tab.type("Party", "Wedding")
  tab.type("Venue", "Eko Hotel")
  tab.type("Day", day)
  tab.type("Servers report at", report_at)
  tab.type("They close at", "02:00")
  tab.type("Pay for each server (₦)", "18000")
}

test "the caterer adds a party, edits it and calls it off" with test_tabs {
  play(() => {
    tab = signed_in("caterer").open_tab("/parties")
    expect tab.is_visible("There are no parties here yet.")
    tab.click("New party")
    fill_in(tab, "2027-03-06", "17:30")
    tab.click("Add the party")
    expect tab.texts(css(".facts li"))
      == ["Sat 6 Mar 2027, 5:30pm to 2am next day", "Eko Hotel", "₦18,000"]

    tab.click("Edit")
    tab.type("They close at", "23:00")
    tab.type("Dress and other notes", "All white")
    tab.click("Save")
    expect tab.texts(css(".facts li"))
      == ["Sat 6 Mar 2027, 5:30pm to 11pm", "Eko Hotel", "₦18,000", "All white"]

    tab.click("Call off")
    tab.click("Call it off")
    expect tab.is_visible("This party was called off.") and not tab.is_visible("Edit")
  })
}

test "a time that has passed in Lagos is refused, and so is a mistyped year" with test_tabs {
  play(() => {
    tab = signed_in("caterer").open_tab("/parties/new")
    fill_in(tab, "2027-03-01", "09:30")
    tab.click("Add the party")
    expect tab.is_visible("That day and time have already passed.")
    tab.type("Day", "9999-12-31")
    tab.click("Add the party")
    expect tab.is_visible("That's over two years away. Check the year.")
  })
}

test "a party may be from a moment to two years ahead, and may last a whole day" {
  all_day = plan("Wedding", 6, from: 12, until: 12)
  starts = time.parse("2027-03-06T11:00:00Z") else never
  planned = planned_party(all_day, starts - each(1ms, 24h * 731))
  expect (planned.starts, planned.ends) == (starts, starts + 24h)
  expect planned_party(all_day, starts - each(0ms, 24h * 731 + 1ms)) fails _
}

test "parties to come are listed soonest first, and the rest latest first" with test_tabs {
  play(() => {
    caterer = signed_in("caterer")
    for day in [13, 2, 6, 3] { _ = caterer.send(Server.parties.add(plan("Day {day}", day))) }
    caterer.send(
      Server.parties.call_off(seen_party(caterer, caterer.send(Server.parties.add(plan("Off", 7)))))
    )
    move_clock(72h)
    tab = caterer.open_tab("/parties")
    expect tab.texts(css(".row-link")) == ["Day 6", "Day 13"]
    tab.click("Past and called off")
    expect tab.texts(css(".row-link")) == ["Off", "Day 3", "Day 2"]
  })
}

test "a party can't be edited from a screen that's behind, or once it has begun" {
  play(() => {
    (caterer, first, second) = (signed_in("caterer"), plan("Wedding", 1), plan("Naming", 1))
    id = caterer.send(Server.parties.add(first))
    _ = caterer.send(Server.parties.update(id, Edit.of(first, second)))
    expect caterer.send(Server.parties.update(id, Edit.of(first, plan("Wedding", 6)))) fails e
      and e.code == "changed_elsewhere"
    move_clock(2h)
    expect caterer.send(Server.parties.update(id, Edit.of(second, plan("Naming", 6)))) fails e
      and e.message == "It's too late for that, since the party has begun."
  })
}

test "a party that has moved since it was shown isn't called off" {
  play(() => {
    caterer = signed_in("caterer")
    id = caterer.send(Server.parties.add(plan("Wedding", 6)))
    seen = seen_party(caterer, id)
    _ = caterer.send(Server.parties.update(id, Edit.of(plan("Wedding", 6), plan("Wedding", 7))))
    expect caterer.send(Server.parties.call_off(seen)) fails e and e.code == "changed_elsewhere"
  })
}
