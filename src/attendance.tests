import calls { Edit }
import test_tabs { css }
import server/scenarios { move_clock, wait }
import ./main { play }
import ./parties { plan }
import ./people { invited }
import ./records
import ./team { Team }
import ./handovers
import ./bookings
import ./wedding { wedding_for }

with scenarios

test "nobody is marked before the party begins, or once it's called off" {
  play(() => {
    team = Team(["Ada"])
    wedding = team.party(plan("Wedding", 1), ["Ada"])
    expect team.mark(wedding, :came) fails e
      and e.message == "You can mark who came once the party has begun."
    move_clock(2h)
    team.call_off(wedding)
    expect team.mark(wedding, :no_show) fails e and e.message == "That party has been called off."
  })
}

test "only a caterer marks, and a party that's marked can't be called off" {
  play(() => {
    team = Team(["Ada"])
    wedding = team.party(plan("Wedding", 1), ["Ada"])
    move_clock(2h)
    unmarked = team.place(wedding)
    expect team.client("Ada").send(Server.attendance.set_mark(unmarked, :came)) fails e
      and e.kind is :forbidden
    team.mark(wedding, :no_show)
    expect team.caterer.send(Server.attendance.set_mark(unmarked, :came)) fails e
      and e.code == "changed_elsewhere"
    expect team.call_off(wedding) fails e and e.message.starts_with("Someone has been marked")
  })
}

test "the caterer marks who came, corrects a mark and clears another" with test_tabs {
  play(() => {
    team = Team(["Ada", "Bisi", "Chidi"])
    wedding = team.party(plan("Wedding", 1), ["Ada", "Bisi", "Chidi"])
    move_clock(119m)
    tab = team.caterer.open_tab("/parties/{wedding}")
    expect tab.count(css(".marks")) == 0

    // The buttons come by themselves when the party begins.
    wait(70s)
    for button in ["Ada: Came", "Bisi: Came", "Chidi: No-show"] { tab.click(button) }
    expect tab.texts(css(".tally .badge")) == ["2 came", "1 no-show"]
    expect not tab.is_visible("Call off")
    tab.click("Bisi: No-show")
    tab.click("Ada: Came")
    expect tab.attribute("Bisi: No-show", "aria-pressed") == "true"
    expect tab.texts(css(".tally .badge")) == ["1 to mark", "2 no-shows"]

    tab.visit("/parties?period=past")
    expect tab.texts(css(".tally .badge")) == ["1 to mark", "2 no-shows"]
  })
}

test "a no-show stays with its server and sponsor, even if the clock is set back" {
  play(() => {
    team = Team(["Ada", "Bisi", "Chidi"])
    wedding = team.party(plan("Wedding", 1), ["Ada"])
    team.pass(wedding, "Bisi")
    team.agree(wedding, "Chidi")
    move_clock(2h)
    team.mark(wedding, :no_show)

    move_clock(0h - 1h)
    (place, too_late) = (team.place(wedding), "It's too late for that, since the party has begun.")
    for call in [
      Server.handovers.approve(place),
      Server.bookings.give_to(place, team.id("Ada")),
      Server.bookings.remove(place),
    ] {
      expect team.caterer.send(call) fails e and e.message == too_late
    }

    moving = Server.parties.update(wedding, Edit.of(plan("Wedding", 1), plan("Wedding", 6)))
    expect team.caterer.send(moving) fails e and e.message == too_late
    expect team.accept(wedding, "Chidi") fails e and e.message == too_late
    expect team.place(wedding).value == place.value
  })
}

test "from reporting time, the party's screen shows what's owed and what isn't counted"
    with test_tabs {
  play(() => {
    team = Team(["Ada", "Bisi", "Chidi"])
    wedding = team.party(plan("Wedding", 1), ["Ada", "Bisi", "Chidi"])
    tab = team.caterer.open_tab("/parties/{wedding}")
    expect tab.count(css(".pay")) == 0

    move_clock(2h)
    tab.reload()
    expect tab.texts(css(".pay > *"))
      == ["You owe ₦0", "0 came, at ₦15,000 each.", "3 unmarked places aren't counted yet."]
    for button in ["Ada: Came", "Bisi: No-show"] { tab.click(button) }
    expect tab.texts(css(".pay > *"))
      == ["You owe ₦15,000", "1 came, at ₦15,000 each.", "1 unmarked place isn't counted yet."]
    tab.click("Chidi: Came")
    expect tab.texts(css(".pay > *")) == ["You owe ₦30,000", "2 came, at ₦15,000 each."]

    for button in ["Ada: Came", "Bisi: No-show", "Chidi: Came", "Call off", "Call it off"] {
      tab.click(button)
    }

    expect tab.is_visible("This party was called off.") and tab.count(css(".pay")) == 0
  })
}

// ## Marking the rest

// Ada has sent two stand-ins who came. At the wedding, Bisi's yes to her has lapsed, Chidi and Efe
// are unmarked, and Dayo is a no-show.
fn half_marked() -> (Team, Text) {
  (team, wedding) = wedding_for(["Ada"])
  _ = team.build_record("Ada", "Bisi", [:came, :came])
  team.book(wedding, ["Chidi", "Dayo", "Efe"])
  team.agree(wedding, "Bisi")

  // An offer that was never accepted is no reason to skip a place.
  team.offer(wedding, "Bisi", of: "Efe")
  move_clock(26h)
  team.mark(wedding, :no_show, of: "Dayo")
  (team, wedding)
}

fn is_trusted(team: Team, name: Str) -> Bool {
  team.client(name).send(Server.records.get(none)).standing.is_trusted
}

test "marking the rest asks first, and leaves her to say whether a stand-in came" with test_tabs {
  play(() => {
    (team, wedding) = half_marked()
    tab = team.caterer.open_tab("/parties/{wedding}")
    skipping = "Marking the rest skips 1 place whose accepted handover lapsed. Say which of the two came: Ada or Bisi."
    tab.click("Mark the rest as Came")
    expect tab.is_visible("Mark 2 places as Came?") and tab.has_text(css("dialog"), skipping)
    tab.click("Cancel")
    expect tab.is_visible("You owe ₦0")

    tab.click("Mark the rest as Came")
    tab.click("Mark as Came")
    expect team.roster(wedding) == ["Ada: unmarked", "Chidi: Came", "Dayo: No-show", "Efe: Came"]
    expect tab.texts(css(".news p"))[..3]
      == ["Efe came.", "Chidi came.", "The caterer marked Dayo as a no-show."]
    expect tab.is_visible("You owe ₦30,000")
      and tab.is_visible("1 unmarked place isn't counted yet.")
    expect tab.is_visible(skipping) and not tab.is_visible("Mark the rest as Came")

    tab.click("Bisi came instead of Ada")
    expect tab.is_visible("You owe ₦45,000") and is_trusted(team, "Ada")
    tab.click("Take back Bisi's place")
    tab.click("Take it back")
    expect tab.is_visible("You owe ₦30,000") and not is_trusted(team, "Ada")

    tab.click("Efe: No-show")
    expect team.roster(wedding) == ["Ada: unmarked", "Chidi: Came", "Dayo: No-show", "Efe: No-show"]
  })
}

test "what another caterer does while the question is open stays" with test_tabs {
  play(() => {
    (team, wedding) = half_marked()
    (kemi, _) = invited("Kemi", :caterer)
    tab = team.caterer.open_tab("/parties/{wedding}")
    tab.click("Mark the rest as Came")
    kemi.send(Server.attendance.set_mark(team.place(wedding, of: "Efe"), :no_show))
    kemi.send(Server.attendance.set_mark(team.place(wedding, of: "Dayo"), none))
    wait(each(0s, 10s))
    tab.click("Mark as Came")
    expect team.roster(wedding)
      == ["Ada: unmarked", "Chidi: Came", "Dayo: unmarked", "Efe: No-show"]
    expect tab.is_visible("Marked 1 place as Came. Marks made in the meantime were kept.")
  })
}

test "the server skips a lapsed yes and a repeat by itself, and refuses another party's place" {
  play(() => {
    (team, wedding) = half_marked()
    naming = team.party(plan("Naming", 7), ["Ada"])
    ids = ["Ada", "Chidi", "Chidi", "Dayo"].map(it => team.place(wedding, of: it).value.id)
    other = team.place(naming).value.id
    expect team.caterer.send(Server.attendance.mark_rest(wedding, ids + [other])) fails e
      and e.kind is :not_found
    expect team.caterer.send(Server.attendance.mark_rest(naming, [other])) fails e
      and e.message == "You can mark who came once the party has begun."
    expect team.caterer.send(Server.attendance.mark_rest(wedding, ids)) == 1
    expect team.roster(wedding)
      == ["Ada: unmarked", "Chidi: Came", "Dayo: No-show", "Efe: unmarked"]
  })
}
