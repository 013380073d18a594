// Handovers as servers see them, on their first screen.
import test_tabs { BrowserTab, css }
import server/scenarios { becomes_true, move_clock, wait }
import ./main { play }
import ./parties { plan }
import ./team { pick, Team }

with scenarios, test_tabs

fn comes_to_show(tab: BrowserTab, text: Str) -> Bool {
  becomes_true(15s, () => tab.is_visible(text))
}

test "both servers see who is responsible at each step of a handover" {
  play(() => {
    team = Team(["Ada", "Bisi"])
    wedding = team.party(plan("Wedding", 6), ["Ada"])
    (ada, bisi) = (team.client("Ada").open_tab("/"), team.client("Bisi").open_tab("/"))
    ada.click("Send someone to Wedding")
    expect ada.has_text(css("dialog"), "and the caterer approves")
      and ada.is_disabled("Offer my place")
    pick(ada, "Bisi")
    ada.type("A word for them and the caterer (optional)", "I have an exam.")
    ada.click("Offer my place")
    expect ada.is_visible("Offered to Bisi, who hasn't answered yet.")

    expect comes_to_show(bisi, "Ada asks you to stand in.") and bisi.is_visible("I have an exam.")
    bisi.click("Accept Wedding")
    expect bisi.is_visible("Ada is responsible until the caterer approves.")
    expect comes_to_show(ada, "Bisi has accepted, and it's waiting for approval.")
    expect ada.texts(css(".held h3")) == ["Wedding"] and bisi.count(css(".held h3")) == 0

    team.approve(wedding)
    expect comes_to_show(bisi, "You're responsible for this place.")
    expect comes_to_show(ada, "Bisi is responsible for this place.")
    expect ada.count(css(".held h3")) == 0 and bisi.count(css(".offered")) == 0
  })
}

test "a trusted server sees how often each candidate has come, and hands over directly" {
  play(() => {
    team = Team(["Ada", "Chidi", "Bisi"])
    _ = team.build_record("Ada", "Bisi", [:no_show, :came, :came, :came])
    _ = team.party(plan("Wedding", 6), ["Ada"])
    ada = team.client("Ada").open_tab("/")
    expect ada.texts(css(".ticket h3")) == ["Wedding"]
    ada.click("Send someone to Wedding")
    expect ada.texts(css("[role=option] small")) == ["Came to 3 of 4", "No parties yet"]
    expect ada.has_text(css("dialog"), "It stays your place until they accept.")
    pick(ada, "Bisi")
    ada.click("Offer my place")

    bisi = team.client("Bisi").open_tab("/")
    bisi.click("Accept Wedding")
    expect bisi.is_visible("The place is yours.") and bisi.texts(css(".held h3")) == ["Wedding"]
  })
}

test "an offer is declined, and another is withdrawn just before it's accepted" {
  play(() => {
    team = Team(["Ada", "Bisi", "Chidi"])
    wedding = team.party(plan("Wedding", 6), ["Ada"])
    team.offer(wedding, "Bisi")
    team.client("Bisi").open_tab("/").click("Decline Wedding")
    team.offer(wedding, "Chidi")

    (ada, chidi) = (team.client("Ada").open_tab("/"), team.client("Chidi").open_tab("/"))
    chidi.set_network(:late_request(3s))
    chidi.click("Accept Wedding")
    ada.click("Withdraw the offer for Wedding")
    expect comes_to_show(
      chidi,
      "That place isn't on offer to you. The offer may have been withdrawn.",
    )
    wait(10s)
    expect team.place(wedding).value.offer is none
  })
}

test "both are told when a handover has lapsed" {
  play(() => {
    team = Team(["Ada", "Bisi"])
    team.offer(team.party(plan("Wedding", 1), ["Ada"]), "Bisi")
    move_clock(2h)
    (ada, bisi) = (team.client("Ada").open_tab("/"), team.client("Bisi").open_tab("/"))
    expect ada.is_visible("The handover to Bisi wasn't finished in time.")
    expect bisi.is_visible("Ada is responsible for this place.")
    expect ada.count(css(".ticket button")) + bisi.count(css(".ticket button")) == 0
  })
}

test "a server is told when a party is called off" {
  play(() => {
    team = Team(["Ada"])
    wedding = team.party(plan("Wedding", 6), ["Ada"])
    team.call_off(wedding)
    expect team.client("Ada").open_tab("/").texts(css(".ticket footer"))
      == ["Called off. Nobody needs to come."]
  })
}

test "a sponsor isn't shown their stand-in's own offer, unless it's to them" {
  play(() => {
    team = Team(["Ada", "Bisi", "Chidi"])
    wedding = team.party(plan("Wedding", 6), ["Ada"])
    team.pass(wedding, "Bisi")
    next = each("Ada", "Chidi")
    team.offer(wedding, next)
    adas = team.client("Ada").send(Server.places.mine())
    expect (adas.offered.size, adas.passed_on.size) == if next == "Ada" { (1, 0) } else { (0, 1) }
    expect adas.passed_on.all(it => it.offer is none)
  })
}

test "during the party, the stand-in and their sponsor both see its date and the mark" {
  play(() => {
    team = Team(["Ada", "Bisi"])
    wedding = team.party(plan("Wedding", 1), ["Ada"])
    team.pass(wedding, "Bisi")
    move_clock(2h)
    team.mark(wedding, :no_show)
    (ada, bisi) = (team.client("Ada").open_tab("/"), team.client("Bisi").open_tab("/"))
    expect ada.texts(css(".date-tile > *")) == ["Mon", "1", "Mar"]
    expect ada.is_visible("On your record: No-show")
    expect bisi.is_visible("The caterer has marked you: No-show")
  })
}

test "someone who was only asked isn't sent the place's sponsor, or its mark" {
  play(() => {
    team = Team(["Ada", "Bisi", "Chidi"])
    wedding = team.party(plan("Wedding", 1), ["Ada"])
    team.pass(wedding, "Bisi")
    team.offer(wedding, "Chidi")
    chidi = team.client("Chidi").open_tab("/")
    chidi.click("Accept Wedding")
    expect chidi.is_visible("Bisi is responsible until the caterer approves.")

    move_clock(2h)
    team.mark(wedding, :no_show)
    [lapsed] = team.client("Chidi").send(Server.places.mine()).offered else never
    expect lapsed.sponsor is none and lapsed.mark is none
  })
}
