// The day of a wedding on Saturday 6 March, 12pm to 6pm, for which Ada is booked.
import calls { CallError }
import test_tabs { css }
import server/scenarios { TestClient, checkpoint, kill, move_clock, start, wait }
import ./attendance { Turnout }
import ./main { play }
import ./news_mail { mail_to }
import ./parties { plan, seen_party }
import ./place { Mark }
import ./places
import ./records
import ./team { Team }
import ./wedding { until_noon, wedding_for, wedding_with_numbers }

with scenarios

// All is as it was but the revision, by which a tap from back then is refused.
fn is_as_before(place: PlaceView, before: PlaceView) -> Bool {
  place == PlaceView { ..before, revision: place.revision } and place.revision > before.revision
}

const no_turnout = Turnout { came: 0, missed: 0 }
const too_early = "You can mark who came once the party has begun."
const locked = "That mark can't be changed. Take back the step that made it."

// ## Came instead

test "a stand-in who came instead holds the place, and counts for whoever asked" with test_tabs {
  play(() => {
    (team, wedding) = wedding_for(["Ada"])
    team.agree(wedding, "Bisi")
    move_clock(until_noon - 1m)
    expect team.came_instead(wedding, of: "Ada") fails e and e.message == too_early
    expect team.call_in(wedding, "Dayo") fails e and e.message == too_early
    tab = team.caterer.open_tab("/parties/{wedding}")
    expect not tab.is_visible("Bisi came instead of Ada") and not tab.is_visible("Call someone in")

    wait(70s)
    since = checkpoint()
    tab.click("Bisi came instead of Ada")
    expect team.roster(wedding) == ["Bisi sent by Ada: Came"]
    expect tab.texts(css(".roster .badge")) == ["Came instead", "Came"]
      and tab.count(css(".marks")) == 0
    expect tab.is_visible("You owe ₦15,000")
    expect team.turnout("Bisi") == Turnout { came: 1, missed: 0 }
      and team.turnout("Ada") == no_turnout
    expect team.results("Ada") == [true]

    wait(10s)
    for (name, line) in [
      ("Ada", "The caterer recorded that Bisi came instead of you."),
      ("Bisi", "The caterer recorded that you came instead of Ada."),
    ] {
      expect team.news(name).last() == line and mail_to(name, since) == [line]
    }

    for mark in [some(Mark.no_show), none, some(Mark.came)] {
      expect team.mark(wedding, mark) fails e and e.message == locked
    }
  })
}

// Ada has passed the place to Chidi, and Bisi's yes to him has lapsed.
fn twice_passed() -> (Team, Text) {
  (team, wedding) = wedding_for(["Ada"])
  team.pass(wedding, "Chidi")
  team.agree(wedding, "Bisi")
  move_clock(until_noon)
  (team, wedding)
}

test "a mark has to be cleared first, and the result then leaves the earlier sponsor's record" {
  play(() => {
    (team, wedding) = twice_passed()
    team.mark(wedding, :no_show)
    expect team.results("Ada") == [false]
    expect team.came_instead(wedding, of: "Chidi") fails e
      and e.message == "Clear Chidi's mark first, by pressing it again."
    team.mark(wedding, none)
    team.came_instead(wedding, of: "Chidi")
    expect team.roster(wedding) == ["Bisi sent by Chidi: Came"]
    expect team.results("Chidi") == [true] and team.results("Ada") == []
  })
}

// Bisi's yes to Ada was taken away by a move, and Dayo never answered Efe. It's 12:30pm.
fn unanswered() -> (Team, Text) {
  (team, wedding) = wedding_for(["Ada"])
  team.agree(wedding, "Bisi")
  team.replan(wedding, plan("Wedding", 6, until: 19))
  team.book(wedding, ["Efe"])
  team.offer(wedding, "Dayo", of: "Efe")
  move_clock(until_noon + 30m)
  (team, wedding)
}

test "nobody comes instead on an offer that's unanswered, or whose yes a move took" with test_tabs {
  play(() => {
    (team, wedding) = unanswered()
    expect team.came_instead(wedding, of: "Ada") fails e
      and e.message == "Bisi hadn't accepted that place."
    expect team.came_instead(wedding, of: "Efe") fails e
      and e.message == "Dayo hadn't accepted that place."
    expect team.caterer.open_tab("/parties/{wedding}").count(css(".instead")) == 0
  })
}

test "a stand-in who came instead has to be free and on the list, even days later" {
  play(() => {
    (team, wedding) = wedding_for(["Ada"])
    team.agree(wedding, "Bisi")
    naming = team.party(plan("Naming", 6, from: 14, until: 20), ["Bisi"])
    move_clock(until_noon + 30m)
    expect team.came_instead(wedding, of: "Ada") fails e
      and e.message == "Bisi already has a place at that time."
    team.call_off(naming)

    move_clock(each(0h, 72h))
    team.take_off("Bisi")
    expect team.came_instead(wedding, of: "Ada") fails e
      and e.message == "That person isn't on the list."
    team.admit("Bisi")
    team.came_instead(wedding, of: "Ada")
    expect team.roster(wedding) == ["Bisi sent by Ada: Came"]
  })
}

// ## Calling someone in

test "a stand-in who is called in gets a new place, which is on nobody's record" {
  play(() => {
    (team, wedding) = unanswered()
    team.call_in(wedding, "Bisi")
    expect team.roster(wedding) == ["Ada: unmarked", "Bisi: Came", "Efe: unmarked"]
    expect team.servers.keys().all(name => team.results(name) == [])
  })
}

test "a stand-in isn't shown a lapsed offer while they have a place at that party" with test_tabs {
  play(() => {
    (team, wedding) = wedding_for(["Ada"])
    team.book(wedding, ["Efe"])
    team.agree(wedding, "Bisi")
    _ = team.party(plan("Dinner", 6, from: 18, until: 22), ["Bisi"])
    move_clock(until_noon + 30m)
    (bisi, stay_home) = (
      team.client("Bisi").open_tab("/"),
      "The handover wasn't finished in time, so you needn't come.",
    )
    expect bisi.is_visible(stay_home)

    team.call_in(wedding, "Bisi")
    wait(5s)
    expect bisi.texts(css(".ticket footer"))[0] == "The caterer has marked you: Came"
    expect bisi.texts(css(".ticket h3")) == ["Wedding", "Dinner"]
    expect bisi.count(css(".offered")) == 0 and not bisi.screen().contains("needn't come")
    expect team.caterer.open_tab("/parties/{wedding}")
      .is_visible("The handover to Bisi wasn't finished in time.")

    team.take_back(wedding, "Bisi")
    wait(5s)
    expect bisi.is_visible(stay_home)
  })
}

test "an offer back to a sponsor who has a place there is shown until it lapses" with test_tabs {
  play(() => {
    (team, wedding) = wedding_for(["Ada"])
    team.pass(wedding, "Bisi")
    team.offer(wedding, "Ada")
    team.book(wedding, ["Ada"])
    ada = team.client("Ada").open_tab("/")
    expect ada.is_visible("Bisi asks you to stand in.") and ada.count(css(".passed")) == 0

    move_clock(until_noon)
    ada.reload()
    expect ada.count(css(".offered")) == 0
    expect ada.texts(css(".passed strong")) == ["Bisi is responsible for this place."]
  })
}

// Efe came and Ada didn't. Chidi is at a naming from 5pm, and Dayo at a dinner from 6pm. It's 1pm.
fn one_short() -> (Team, Text) {
  (team, wedding) = wedding_for(["Ada"])
  team.book(wedding, ["Efe"])
  _ = team.party(plan("Naming", 6, from: 17, until: 21), ["Chidi"])
  _ = team.party(plan("Dinner", 6, from: 18, until: 22), ["Dayo"])
  move_clock(until_noon + 1h)
  team.mark(wedding, :no_show, of: "Ada")
  team.mark(wedding, :came, of: "Efe")
  (team, wedding)
}

test "the caterer calls in someone who is free, and a no-show stays one" with test_tabs {
  play(() => {
    (team, wedding) = one_short()
    for name in ["Chidi", "Ada"] {
      expect team.call_in(wedding, name) fails e
        and e.message == "{name} already has a place at that time."
    }

    (tab, since) = (team.caterer.open_tab("/parties/{wedding}"), checkpoint())
    tab.click("Call someone in")
    expect tab.texts(css(".call-in .name")) == ["Bisi", "Dayo"]
    tab.click("Add Dayo")
    expect team.roster(wedding) == ["Ada: No-show", "Dayo: Came", "Efe: Came"]
    expect tab.is_visible("3 places") and tab.is_visible("You owe ₦30,000")
    expect tab.texts(css(".roster .badge")) == ["Called in", "Came"]
      and not tab.is_visible("Dayo: No-show")
    expect team.turnout("Dayo") == Turnout { came: 1, missed: 0 }
    expect team.mark(wedding, each(some(Mark.no_show), none), of: "Dayo") fails e
      and e.message == locked
    expect team.party(plan("Tea", 6, from: 15, until: 16), ["Dayo"]) fails e
      and e.message == "Dayo already has a place at that time."

    tab.click("Ada: Came")
    expect tab.is_visible("You owe ₦45,000")
    wait(10s)
    expect team.news("Dayo").last() == "The caterer called you in."
    expect mail_to("Dayo", since).has("The caterer called you in.")
  })
}

test "the caterer sees the turnout and number of each who is free, and a server sees none"
    with test_tabs {
  play(() => {
    team = Team(["Ada", "Bisi", "Chidi", "Dayo", "Efe"])
    since = checkpoint()
    (wedding, lunch) = (wedding_with_numbers(team), team.party(plan("Lunch", 2), ["Dayo"]))
    chidi = team.client("Chidi")
    var sent = "{chidi.send(Server.places.mine())} {chidi.send(Server.places.candidates(wedding))}"
    move_clock(until_noon)
    team.mark(lunch, :came)

    tab = team.caterer.open_tab("/parties/{wedding}")
    tab.click("Call someone in")
    expect tab.texts(css(".call-in .name")) == ["Ada", "Bisi", "Dayo", "Efe"]
    expect tab.texts(css(".call-in .turnout"))
      == ["No parties yet", "No parties yet", "Came to 1 of 1", "No parties yet"]
    expect tab.texts(css(".call-in .phone"))
      == ["0803 111 2222", "0805 333 4444", "0807 555 6666", "No number"]
    expect tab.attribute("Call Dayo on 0807 555 6666", "href") == "tel:08075556666"

    expect chidi.send(Server.late_steps.reserves(wedding)) fails e and e.kind is :forbidden
    expect chidi.send(Server.parties.get(wedding)) fails e and e.kind is :forbidden
    wait(10s)
    sent.add("{chidi.send(Server.places.mine())} {chidi.send(Server.records.get(none))}")
    for mail in since.outgoing_calls("MAIL chidi@example.com") { sent.add(mail.body) }
    expect sent.contains("Bisi")
      and ["111 2222", "333 4444", "555 6666"].all(it => not sent.contains(it))
  })
}

// ## Taking back

test "taking back returns the place as it was, and all three are told of both steps"
    with test_tabs {
  play(() => {
    (team, wedding) = twice_passed()
    wait(10s)
    (before, since) = (team.place(wedding).value, checkpoint())
    tab = team.caterer.open_tab("/parties/{wedding}")
    tab.click("Bisi came instead of Chidi")
    tab.click("Take back Bisi's place")
    tab.click("Keep it")
    expect team.roster(wedding) == ["Bisi sent by Chidi: Came"]
    tab.click("Take back Bisi's place")
    expect tab.is_visible("The place returns to Chidi, unmarked.")
    tab.click("Take it back")
    expect team.roster(wedding) == ["Chidi sent by Ada: unmarked"]
      and is_as_before(team.place(wedding).value, before)
    expect team.servers.keys()
      .all(name => team.results(name) == [] and team.turnout(name) == no_turnout)
    expect tab.is_visible("Bisi came instead of Chidi") and tab.is_visible("You owe ₦0")

    wait(10s)
    news: List<(Text, List<Text>)> = [
      (
        "Ada",
        [
          "The place changed hands again, so it no longer counts for you as a sponsor.",
          "The caterer took back a change of hands, so the place counts for you as a sponsor again.",
        ],
      ),
      (
        "Bisi",
        [
          "The caterer recorded that you came instead of Chidi.",
          "The caterer took back that you came instead, so the place returned to Chidi.",
        ],
      ),
      (
        "Chidi",
        [
          "The caterer recorded that Bisi came instead of you.",
          "The caterer took back that Bisi came instead, so the place returned to you.",
        ],
      ),
    ]

    for (name, lines) in news {
      expect team.news(name).reversed()[..2].reversed() == lines and mail_to(name, since) == lines
    }

    expect team.news("Dayo").is_empty()
    tab.click("Chidi: No-show")
    expect team.servers.keys().map(name => team.results(name)) == [[false], [], [], [], []]
  })
}

test "taking back a call-in removes its place, even of someone who has left" with test_tabs {
  play(() => {
    (team, wedding) = one_short()
    team.call_in(wedding, "Dayo")
    team.mark(wedding, :came, of: "Ada")
    expect team.take_back(wedding, "Ada") fails e
      and e.message == "That place has no late step to take back."
    wait(10s)
    (tab, since) = (team.caterer.open_tab("/parties/{wedding}"), checkpoint())
    tab.click("Take back Dayo's place")
    tab.click("Take it back")
    expect tab.is_visible("2 places") and tab.is_visible("You owe ₦30,000")
    expect team.roster(wedding) == ["Ada: Came", "Efe: Came"] and team.turnout("Dayo") == no_turnout
    expect tab.texts(css(".news p")).filter(it => it.contains("Dayo")) == [
      "The caterer took back calling Dayo in, so that place is removed.",
      "The caterer called Dayo in.",
    ]
    wait(10s)
    expect mail_to("Dayo", since)
      == ["The caterer took back calling you in, so that place is removed."]

    team.call_in(wedding, "Bisi")
    team.take_off("Bisi")
    team.take_back(wedding, "Bisi")
    expect team.holders(wedding) == ["Ada", "Efe"]
  })
}

test "a place doesn't return to someone who is busy or off the list" {
  play(() => {
    (team, wedding) = wedding_for(["Ada"])
    team.agree(wedding, "Bisi")
    move_clock(until_noon + 30m)
    team.came_instead(wedding, of: "Ada")
    naming = team.party(plan("Naming", 6, from: 17, until: 21), ["Ada"])
    expect team.book(naming, ["Bisi"]) fails e
      and e.message == "Bisi already has a place at that time."
    expect team.take_back(wedding, "Bisi") fails e
      and e.message == "The place can't go back to Ada, who has another place at that time."

    team.remove(naming)
    team.take_off("Ada")
    expect team.take_back(wedding, "Bisi") fails e
      and e.message == "The place can't go back to Ada, who is off the list."

    team.admit("Ada")
    team.take_back(wedding, "Bisi")
    expect team.roster(wedding) == ["Ada: unmarked"]
  })
}

test "a late step stays as it is while the clock is set back before the party" {
  play(() => {
    (team, wedding) = twice_passed()
    team.came_instead(wedding, of: "Chidi")
    move_clock(0h - 1h)
    expect team.take_back(wedding, "Bisi") fails e and e.message == too_early
    expect team.mark(wedding, none) fails e and e.message == too_early
    expect team.give_to(wedding, "Dayo") fails e
      and e.message == "It's too late for that, since the party has begun."
    expect team.roster(wedding) == ["Bisi sent by Chidi: Came"]
  })
}

test "a place that was offered back to its sponsor returns with its note and that sponsor" {
  play(() => {
    (team, wedding) = wedding_for(["Ada"])
    team.pass(wedding, "Chidi")
    team.agree(wedding, "Ada", note: "I'm ill.")
    move_clock(until_noon)
    before = team.place(wedding).value
    for _ in 0..2 {
      team.came_instead(wedding, of: "Chidi")
      expect team.roster(wedding) == ["Ada sent by Chidi: Came"]
      kill()
      start([])
      team.take_back(wedding, "Ada")
      expect is_as_before(team.place(wedding).value, before)
    }
  })
}

// ## Who may, and when

fn expect_refusals(team: Team, user: TestClient, wedding: Str, is_right: fn(CallError) -> Bool) {
  seen = team.place(wedding)
  expect user.send(Server.late_steps.came_instead(seen)) fails e and is_right(e)
  expect user.send(Server.late_steps.call_in(wedding, team.id("Dayo"))) fails e and is_right(e)
  expect user.send(Server.late_steps.reserves(wedding)) fails e and is_right(e)
  expect user.send(Server.late_steps.take_back(seen)) fails e and is_right(e)
  expect user.send(Server.attendance.mark_rest(wedding, [seen.value.id])) fails e and is_right(e)
}

fn expect_closed_to_servers(team: Team, wedding: Str) {
  for name in ["Ada", "Bisi", "Dayo"] {
    expect_refusals(team, team.client(name), wedding, e => e.kind is :forbidden)
  }
}

test "a server can never do any of this, and nobody can at a party that's called off"
    with test_tabs {
  play(() => {
    (team, wedding) = wedding_for(["Ada"])
    team.agree(wedding, "Bisi")
    expect_closed_to_servers(team, wedding)
    move_clock(until_noon + 30m)
    expect_closed_to_servers(team, wedding)
    team.came_instead(wedding, of: "Ada")
    expect_closed_to_servers(team, wedding)

    calling_off = Server.parties.call_off(seen_party(team.caterer, wedding))
    expect team.caterer.send(calling_off) fails e
      and e.message.starts_with("Someone has been marked")
    team.take_back(wedding, "Bisi")
    team.caterer.send(calling_off)
    expect_refusals(
      team,
      team.caterer,
      wedding,
      e => e.message == "That party has been called off.",
    )
    expect_closed_to_servers(team, wedding)
    expect team.caterer.open_tab("/parties/{wedding}").count(css("main button")) == 0
  })
}
