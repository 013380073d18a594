// Calling off a wedding on Saturday 6 March, 12pm to 6pm, and putting it back on.
import test_tabs { css }
import server/scenarios { checkpoint, move_clock, wait }
import ./bookings
import ./desk
import ./main { play }
import ./parties { plan, seen_party }
import ./people { account_of, invited }
import ./team { Team }
import ./wedding { back_on, called_off, until_noon, wedding_for }

with scenarios

const is_off = "That party has been called off."
const too_late = "It can't be put back on, since its reporting time has passed."

test "a place that was passed on keeps its sponsor, who is told and still answers for it" {
  play(() => {
    (team, wedding) = wedding_for(["Ada", "Efe"])
    team.pass(wedding, "Chidi")
    team.call_off(wedding)
    expect team.told_by(() => team.put_back(wedding)) == [[back_on], [], [back_on], [], [back_on]]
    expect team.roster(wedding) == ["Chidi sent by Ada: unmarked", "Efe: unmarked"]
    expect team.servers.keys().all(name => team.results(name) == [])

    move_clock(until_noon)
    team.mark(wedding, :no_show, of: "Chidi")
    expect team.results("Ada") == [false]
  })
}

test "someone who holds, sponsors and is offered places there is told once" {
  play(() => {
    (team, wedding) = wedding_for(["Ada", "Efe"])
    team.pass(wedding, "Chidi")
    team.offer(wedding, "Ada")
    team.book(wedding, ["Ada"])
    team.call_off(wedding)
    expect team.told_by(() => team.put_back(wedding))[0] == [back_on]
  })
}

test "offers are open again with their notes, and an earlier yes no longer counts" with test_tabs {
  play(() => {
    (team, wedding) = wedding_for(["Ada", "Efe"])
    team.agree(wedding, "Bisi", note: "White shirt")
    team.offer(wedding, "Dayo", of: "Efe")
    team.call_off(wedding)
    needed = "The call-off ended the earlier yes, so a new yes is needed for"
    expect team.told_by(() => team.put_back(wedding)) == [
      [back_on, "{needed} Bisi to stand in for you."],
      [back_on, "{needed} you to stand in for Ada."],
      [],
      [back_on],
      [back_on],
    ]
    expect team.caterer.send(Server.desk.get()).requests.is_empty()
    expect team.approve(wedding) fails e and e.message == "Bisi hasn't accepted yet."
    expect team.client("Dayo").open_tab("/").is_visible("Efe asks you to stand in.")
    bisi = team.client("Bisi").open_tab("/")
    expect bisi.is_visible("Ada asks you to stand in.") and bisi.texts(css("q")) == ["White shirt"]

    if each(true, false) {
      bisi.click("Accept Wedding")
      team.approve(wedding)
      expect team.roster(wedding) == ["Bisi sent by Ada: unmarked", "Efe: unmarked"]
    } else {
      move_clock(until_noon)
      expect team.came_instead(wedding, of: "Ada") fails e
        and e.message == "Bisi hadn't accepted that place."
    }
  })
}

test "a holder has all of their other offers left after a party is put back ten times" {
  play(() => {
    (team, wedding) = wedding_for(["Ada", "Efe"])
    team.agree(wedding, "Bisi")
    for _ in 0..10 {
      team.call_off(wedding)
      team.put_back(wedding)
      _ = team.accept(wedding, "Bisi")
    }

    for _ in 0..9 {
      team.withdraw(wedding)
      team.offer(wedding, "Bisi")
    }
  })
}

// ## What can change while it's off

test "it stays off while a holder has another place at that time, which is left alone" {
  play(() => {
    (team, wedding) = wedding_for(["Ada", "Efe"])
    team.agree(wedding, "Bisi")
    team.call_off(wedding)
    naming = team.party(plan("Naming", 6, from: 17, until: 21), ["Efe", "Ada", "Dayo"])
    _ = team.party(plan("Breakfast", 6, from: 8, until: 12), ["Ada"])
    lunch = team.party(plan("Lunch", 6, from: 13, until: 15), ["Efe"])
    refusal = "It can't be put back on while a server there has another place at that time"
    expect team.put_back(wedding) fails e
      and e.message == "{refusal}: Ada (Naming), Efe (Lunch and Naming)."
    team.call_off(lunch)
    expect team.holders(naming) == ["Ada", "Dayo", "Efe"]
    expect team.history(wedding).last() == called_off

    team.remove(naming, of: "Ada")
    expect team.put_back(wedding) fails e and e.message == "{refusal}: Efe (Naming)."
    team.give_to(naming, "Bisi", of: "Efe")
    team.put_back(wedding)
    expect team.holders(wedding) == ["Ada", "Efe"] and team.holders(naming) == ["Bisi", "Dayo"]
    expect team.accept(wedding, "Bisi") fails e
      and e.message == "You already have a place at that time."
  })
}

test "a holder who is at another party by now is removed, and it goes back on" with test_tabs {
  play(() => {
    (team, wedding) = wedding_for(["Ada", "Efe"])
    team.call_off(wedding)
    breakfast = team.party(plan("Breakfast", 6, from: 8, until: 13), ["Ada"])
    move_clock(until_noon - 3h)
    earlier = team.caterer.send(Server.parties.get(breakfast))
    expect team.put_back(wedding) fails e and e.message.ends_with(": Ada (Breakfast).")
    expect team.replan(wedding, plan("Wedding", 7)) fails e and e.message == is_off
    for call in [
      Server.bookings.book(wedding, [team.id("Dayo")]),
      Server.bookings.give_to(team.place(wedding), team.id("Dayo")),
    ] {
      expect team.caterer.send(call) fails e and e.message == is_off
    }

    tab = team.caterer.open_tab("/parties/{wedding}")
    tab.click("More for Ada")
    expect tab.texts(css("[role=menuitem]")) == ["Remove this place"]
    tab.click("Remove this place")
    expect tab.is_visible("Remove Ada's place?")
    expect team.told_by(() => tab.click("Remove"))
      == [["The caterer no longer needs you."], [], [], [], []]
    tab.click("Put back on")
    expect team.told_by(() => tab.click("Put it back on")) == [[], [], [], [], [back_on]]
    expect team.holders(wedding) == ["Efe"]
    expect team.caterer.send(Server.parties.get(breakfast)) == earlier
  })
}

test "removing a place while it's off is told to its holder, its sponsor and its stand-in" {
  play(() => {
    (team, wedding) = wedding_for(["Ada", "Efe"])
    team.pass(wedding, "Chidi")
    team.agree(wedding, "Bisi")
    team.call_off(wedding)
    ended = "ended, since the caterer changed the booking."
    expect team.told_by(() => team.remove(wedding, of: "Chidi")) == [
      ["The caterer no longer needs Chidi."],
      ["The offer from Chidi to you {ended}"],
      ["The offer from you to Bisi {ended}", "The caterer no longer needs you."],
      [],
      [],
    ]
    expect team.told_by(() => team.put_back(wedding)) == [[], [], [], [], [back_on]]
  })
}

test "removing the place of someone who has left the list lets it go back on" {
  play(() => {
    (team, wedding) = wedding_for(["Ada", "Efe"])
    team.call_off(wedding)
    team.take_off("Efe")
    team.remove(wedding, of: "Efe")
    team.put_back(wedding)
    expect team.holders(wedding) == ["Ada"]
  })
}

test "a place is only removed from a called-off party until its reporting time" with test_tabs {
  play(() => {
    (team, wedding) = wedding_for(["Ada", "Efe"])
    team.call_off(wedding)
    move_clock(until_noon - 1m)
    tab = team.caterer.open_tab("/parties/{wedding}")
    expect tab.is_visible("More for Ada")
    removing = Server.bookings.remove(team.place(wedding))
    expect team.client("Ada").send(removing) fails e and e.kind == :forbidden
    wait(1m)
    expect team.caterer.send(removing) fails e
      and e.message == "It's too late for that, since the party's reporting time has passed."
    wait(10s)
    expect not tab.is_visible("More for Ada") and team.holders(wedding) == ["Ada", "Efe"]
  })
}

type Obstacle = booked | given_a_place | standing_in | called_in | taken_off | made_caterer

// The wedding is off. This ends at `then`, which is counted from the start of the scene.
fn obstruct(team: Team, name: Str, obstacle: Obstacle, then: Duration) {
  breakfast = team.party(plan("Breakfast", 6, from: 8, until: 13), ["Dayo"])
  match obstacle {
    :booked => team.book(breakfast, [name])
    :given_a_place => team.give_to(breakfast, name)
    :standing_in => team.pass(breakfast, name)
    :called_in => {}
    :taken_off => team.take_off(name)
    :made_caterer => team.admit(name, role: :caterer)
  }

  move_clock(then)
  if obstacle is :called_in { team.call_in(breakfast, name) }
}

test "whatever has become of one holder, the party can go back on for the others" {
  obstacle = Obstacle.all[each(0..Obstacle.all.size)]
  play(() => {
    (team, wedding) = wedding_for(["Ada", "Efe"])
    team.pass(wedding, "Chidi")
    team.agree(wedding, "Bisi")
    team.call_off(wedding)
    (name, other) = each(("Chidi", "Efe"), ("Efe", "Chidi"))
    obstruct(team, name, obstacle, then: until_noon - each(3h, 1m))
    expect team.put_back(wedding) fails e and e.message.contains(name)
    team.remove(wedding, of: name)
    team.put_back(wedding)
    expect team.holders(wedding) == [other] and team.news(other).has(back_on)
  })
}

test "a holder's yes to another party stands, but can't be approved once this one is back on" {
  play(() => {
    (team, wedding) = wedding_for(["Ada", "Efe"])
    team.call_off(wedding)
    naming = team.party(plan("Naming", 6), ["Dayo"])
    team.agree(naming, "Ada")
    var expected = team.caterer.send(Server.parties.get(naming))
    team.put_back(wedding)
    roster = team.caterer.send(Server.parties.get(naming))
    expect roster.news[0].text == "Ada is no longer free, so the place is still with Dayo."
    expected.news.insert(0, roster.news[0])
    expected.places[0].revision += 1
    if edit expected.places[0].offer is some(offer) { offer.is_blocked = true }
    expect roster == expected
    expect team.approve(naming) fails e and e.message == "Ada already has a place at that time."
  })
}

test "it stays off while a holder is off the list, or is a caterer" {
  play(() => {
    (team, wedding) = wedding_for(["Ada", "Efe"])
    team.call_off(wedding)
    efe = account_of(team.caterer, "Efe")
    team.caterer.send(each(Server.people.take_off(efe), Server.people.admit(efe, :caterer)))
    expect team.put_back(wedding) fails e
      and e.message == "It can't be put back on while a server there is off the list: Efe."
    team.admit("Efe")
    team.put_back(wedding)
    expect team.holders(wedding) == ["Ada", "Efe"]
  })
}

test "an offer to someone who has left the list ends, and a sponsor who has left stays one" {
  play(() => {
    (team, wedding) = wedding_for(["Ada", "Efe"])
    team.pass(wedding, "Chidi")
    if each(true, false) { team.agree(wedding, "Bisi") } else { team.offer(wedding, "Bisi") }
    team.call_off(wedding)
    for name in ["Ada", "Bisi"] { team.take_off(name) }

    team.put_back(wedding)
    expect team.roster(wedding) == ["Chidi sent by Ada: unmarked", "Efe: unmarked"]
    expect team.place(wedding).value.offer is none
    expect team.news("Chidi").reversed()[..3] == [
      "The offer ended because Bisi is no longer on the list, so the place stayed with you.",
      back_on,
      called_off,
    ]
  })
}

test "a party is only put back before its reporting time, by a caterer who has seen it as it is" {
  play(() => {
    (team, wedding) = wedding_for(["Ada", "Efe"])
    team.call_off(wedding)
    putting_back = Server.parties.put_back(seen_party(team.caterer, wedding))
    expect team.client("Ada").send(putting_back) fails e and e.kind == :forbidden

    team.put_back(wedding)
    team.replan(wedding, plan("Wedding", 6, until: 19))
    team.call_off(wedding)
    expect team.caterer.send(putting_back) fails e and e.code == "changed_elsewhere"
    move_clock(until_noon)
    expect team.put_back(wedding) fails e and e.message == too_late
  })
}

// ## The party's screen

const freed = "Everyone who is booked will be freed."

test "the caterer puts a party back on, and it's then like any other" with test_tabs {
  play(() => {
    (team, wedding) = wedding_for(["Ada", "Efe"])
    tab = team.caterer.open_tab("/parties/{wedding}")
    tabs = ["Ada", "Efe"].map(name => team.client(name).open_tab("/"))
    expect not tab.is_visible("Put back on")
    tab.click("Call off")
    expect tab.is_visible("{freed} The party can be put back on until reporting time.")
    tab.click("Call it off")
    booking = Server.bookings.book(wedding, [team.id("Dayo")])
    expect team.caterer.send(booking) fails e and e.message == "That party has been called off."
    expect team.replan(wedding, plan("Wedding", 7)) fails e
      and e.message == "That party has been called off."

    tab.click("Put back on")
    tab.click("Leave it off")
    expect tab.is_visible("This party was called off.")
    wait(5s)
    expect tabs.all(it => it.is_visible("Called off. Nobody needs to come."))

    tab.click("Put back on")
    expect team.told_by(() => tab.click("Put it back on")) == [[back_on], [], [], [], [back_on]]
    for own in tabs {
      expect own.texts(css(".ticket footer p")) == ["You're responsible for this place."]
      expect own.count(css(".called-off")) == 0
    }

    expect tab.texts(css(".news p"))[..2] == [back_on, called_off]
    expect tab.is_visible("Edit") and not tab.is_visible("Put back on")
    expect not tab.is_visible("This party was called off.")
    expect team.caterer.open_tab("/").texts(css(".upcoming strong")) == ["Wedding"]

    team.caterer.send(booking)
    move_clock(until_noon)
    tab.reload()
    tab.click("Mark the rest as Came")
    tab.click("Mark as Came")
    expect tab.is_visible("You owe ₦45,000")
  })
}

test "the button works until reporting time, and then leaves a screen that's open" with test_tabs {
  play(() => {
    (team, wedding) = wedding_for(["Ada", "Efe"])
    team.call_off(wedding)
    move_clock(until_noon - 1m)
    tab = team.caterer.open_tab("/parties/{wedding}")
    for button in ["Put back on", "Put it back on"] { tab.click(button) }
    expect team.history(wedding).last() == back_on

    for button in ["Call off", "Call it off"] { tab.click(button) }
    putting_back = Server.parties.put_back(seen_party(team.caterer, wedding))
    expect tab.is_visible("Put back on")
    wait(70s)
    expect not tab.is_visible("Put back on")
    expect team.caterer.send(putting_back) fails e and e.message == too_late
  })
}

test "calling off a party that has begun can't be undone, and the question says so" with test_tabs {
  play(() => {
    (team, wedding) = wedding_for(["Ada", "Efe"])
    move_clock(until_noon + 30m)
    tab = team.caterer.open_tab("/parties/{wedding}")
    tab.click("Call off")
    expect tab.is_visible("{freed} You can't undo this.")
    tab.click("Call it off")
    expect tab.is_visible("This party was called off.") and not tab.is_visible("Put back on")
    expect team.put_back(wedding) fails e and e.message == too_late
  })
}

test "a party that begins while she's told that it can be put back isn't called off"
    with test_tabs {
  play(() => {
    (team, wedding) = wedding_for(["Ada", "Efe"])
    move_clock(until_noon - 1m)
    tab = team.caterer.open_tab("/parties/{wedding}")
    tab.click("Call off")
    wait(70s)
    tab.click("Call it off")
    expect not team.history(wedding).has(called_off)
    tab.click("Call off")
    expect tab.is_visible("{freed} You can't undo this.")
  })
}

test "two caterers who both put it back leave one line, and it can be done again" with test_tabs {
  play(() => {
    ((team, wedding), (kemi, _)) = (wedding_for(["Ada", "Efe"]), invited("Kemi", :caterer))
    team.call_off(wedding)
    tabs = [team.caterer.open_tab("/parties/{wedding}"), kemi.open_tab("/parties/{wedding}")]
    for tab in tabs { tab.click("Put back on") }
    told = team.told_by(() => {
      for tab in tabs { tab.click("Put it back on") }
    })

    expect told[0] == [back_on] and team.history(wedding)[2..] == [called_off, back_on]
    expect tabs[0].screen().cut_text("[Sign out]").1 == tabs[1].screen().cut_text("[Sign out]").1

    for button in ["Call off", "Call it off", "Put back on", "Put it back on"] {
      tabs[0].click(button)
    }

    expect team.history(wedding)[2..] == [called_off, back_on, called_off, back_on]
  })
}

test "a called-off party's handover is on hold until reporting time" with test_tabs {
  play(() => {
    (team, wedding) = wedding_for(["Ada", "Efe"])
    team.agree(wedding, "Bisi")
    team.call_off(wedding)
    move_clock(until_noon - 1m)
    tab = team.caterer.open_tab("/parties/{wedding}")
    expect tab.is_visible("The handover to Bisi is on hold while the party is off.")
    wait(70s)
    expect tab.is_visible("The handover to Bisi wasn't finished in time.")
  })
}
