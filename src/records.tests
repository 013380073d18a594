import test_tabs { css }
import server/scenarios { move_clock }
import ./main { play }
import ./parties { plan }
import ./team { Team }

with scenarios

fn record_of(team: Team, name: Str) -> Record { team.client(name).send(Server.records.get(none)) }

test "a place that's passed on several times counts for only the last person who passed it" {
  play(() => {
    team = Team(["Ada", "Bisi", "Chidi"])
    wedding = team.party(plan("Wedding", 1), ["Ada"])
    team.pass(wedding, "Bisi")
    team.pass(wedding, "Chidi")

    // Chidi tries to pass it back, but that's never finished, so it's still his to turn up for.
    team.offer(wedding, "Ada")
    move_clock(2h)
    team.mark(wedding, :no_show)
    all = ["Ada", "Bisi", "Chidi"].map(name => record_of(team, name))
    expect all.map(it => it.sent.size) == [0, 1, 0]
    expect all.map(it => it.standing.last_three.size) == [0, 1, 0]
    expect all.map(it => it.turnout.missed) == [0, 0, 1]
  })
}

test "a sponsor answers for neither the caterer's own choice nor a party that's called off" {
  play(() => {
    team = Team(["Ada", "Bisi", "Chidi"])
    (wedding, naming) =
      (team.party(plan("Wedding", 1), ["Ada"]), team.party(plan("Naming", 2), ["Ada"]))
    for id in [copy wedding, copy naming] { team.pass(id, "Bisi") }
    team.give_to(wedding, "Chidi")
    team.call_off(naming)
    move_clock(2h)
    team.mark(wedding, :no_show)
    expect record_of(team, each("Ada", "Bisi")).sent.is_empty()
  })
}

test "an accepted stand-in counts for the holder if approved, and not if refused and rebooked" {
  play(() => {
    team = Team(["Ada", "Bisi"])
    wedding = team.party(plan("Wedding", 1), ["Ada"])
    team.agree(wedding, "Bisi")
    is_approved = each(true, false)
    if is_approved {
      team.approve(wedding)
    } else {
      team.refuse(wedding)
      team.give_to(wedding, "Bisi")
    }

    move_clock(2h)
    team.mark(wedding, :no_show)
    expect record_of(team, "Ada").standing.last_three.size == Int(is_approved)
  })
}

test "a server can't read another's record" {
  play(() => {
    team = Team(["Ada", "Bisi"])
    expect team.client("Bisi").send(Server.records.get(team.id("Ada"))) fails e
      and e.kind is :not_found
  })
}

test "a record shows the last three, and follows a corrected mark" with test_tabs {
  play(() => {
    team = Team(["Ada", "Bisi"])
    days = team.build_record("Ada", "Bisi", [:came, :no_show, :came, :came])
    team.pass(team.party(plan("Wedding", 6), ["Ada"]), "Bisi")
    ada = team.client("Ada").open_tab("/record")
    expect ada.attribute(css(".beads"), "aria-label") == "Last stand-ins: no-show, came, came"
    expect (ada.count(css(".bead.came")), ada.count(css(".bead.missed"))) == (2, 1)
    expect ada.is_visible("Handovers need approval")
    expect ada.is_visible("If the next stand-in comes, there'll be no need to ask.")
    expect ada.has_text(css(".sent hgroup"), "3 of 4 came.")
    expect ada.texts(css(".sent td"))[..3] == ["Bisi", "Wedding", "Sat 6 Mar 2027"]
    expect ada.texts(css(".sent .badge")) == [
      "Not marked yet", "Came", "Last three", "Came", "Last three", "No-show", "Last three", "Came",
    ]

    team.mark(days[1], :came)
    ada.visit("/")
    expect ada.is_visible("Trusted to hand over directly")

    bisi = team.client("Bisi").open_tab("/record")
    expect bisi.attribute(css(".beads"), "aria-label") == "No stand-ins yet"
    expect bisi.is_visible("Came to 4 of 4") and bisi.count(css(".own .badge")) == 5
  })
}

test "the caterer's list has each server's turnout and standing, and leads to their record"
    with test_tabs {
  play(() => {
    team = Team(["Ada", "Bisi"])
    _ = team.build_record("Ada", "Bisi", [:no_show, :came, :came, :came])
    office = team.caterer.open_tab("/people")
    expect office.is_visible("2 servers, and 1 trusted to hand over directly")
    expect office.texts(css(".turnout")) == ["No parties yet", "Came to 3 of 4"]
    expect office.texts(css(".right")) == ["Hands over directly", "Needs approval"]
    office.click(css(".row-link strong", text: "Ada"))
    expect office.has_text(css(".sent hgroup"), "3 of 4 came.")
  })
}

test "the beads and the words count only the stand-ins who came since the last no-show"
    with test_tabs {
  play(() => {
    team = Team(["Ada", "Bisi"])
    days = team.build_record("Ada", "Bisi", [:came, :no_show, :came])
    ada = team.client("Ada").open_tab("/")
    expect ada.is_visible("If the next two stand-ins come, there'll be no need to ask.")
    team.mark(days[2], none)
    ada.reload()
    expect ada.has_text(css(".standing"), "It takes three stand-ins in a row")
    expect (ada.count(css(".bead")), ada.count(css(".bead.came")), ada.count(css(".bead.missed")))
      == (3, 1, 1)
  })
}
