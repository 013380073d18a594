import test_tabs { css }
import server/scenarios { move_clock }
import ./account { joined }
import ./main { play }
import ./parties { plan }
import ./team { Team }

with scenarios, test_tabs

test "the desk lists just the accepted handovers that can still happen, soonest first" {
  play(() => {
    team = Team(["Ada", "Bisi"])
    _ = team.build_record("Ada", "Bisi", [:came, :no_show])
    for (title, day) in [("Naming", 7), ("Wedding", 6), ("Lunch", 5)] {
      id = team.party(plan(title, day), ["Ada"])
      team.agree(id, "Bisi")
    }

    team.offer(team.party(plan("Burial", 13), ["Ada"]), "Bisi")
    _ = joined("Mallam")
    move_clock(2h)
    tab = team.caterer.open_tab("/")
    expect tab.texts(css(".ticket h3")) == ["Wedding", "Naming"]
    expect tab.texts(css(".to-mark strong")) == ["Lunch"]
      and tab.texts(css(".to-mark .badge")) == ["1 to mark"]
    expect tab.texts(css(".upcoming strong")) == ["Wedding", "Naming", "Burial"]
    expect tab.has_text(css(".alert"), "Asking to join: Mallam.")
  })
}

test "the caterer sees both records, and approves from the desk" {
  play(() => {
    team = Team(["Ada", "Bisi"])
    _ = team.build_record("Ada", "Bisi", [:came, :no_show])
    wedding = team.party(plan("Wedding", 6), ["Ada"])
    team.agree(wedding, "Bisi")
    tab = team.caterer.open_tab("/")
    expect tab.texts(css(".handover strong")) == ["Ada", "Bisi"]
      and tab.is_visible("Came to 1 of 2")
    expect tab.attribute(css(".beads"), "aria-label") == "Last stand-ins: came, no-show"
    expect tab.is_visible("12pm · 1 place") and tab.is_visible("1 handover pending")
    tab.click("Approve Bisi for Ada")
    expect tab.is_visible("No handover is waiting for you.")
    tab.visit("/parties/{wedding}")
    expect tab.texts(css(".holder")) == ["Bisi"] and tab.is_visible("Sent by Ada")
  })
}

test "the caterer refuses an offer from the party's screen, before it's accepted" {
  play(() => {
    team = Team(["Ada", "Bisi"])
    wedding = team.party(plan("Wedding", 6), ["Ada"])
    team.offer(wedding, "Bisi")
    tab = team.caterer.open_tab("/parties/{wedding}")
    expect tab.is_visible("Offered to Bisi, who hasn't answered yet.")
      and not tab.is_visible("Approve Bisi for Ada")
    tab.click("Refuse Bisi for Ada")
    expect tab.texts(css(".holder")) == ["Ada"] and team.place(wedding).value.offer is none
  })
}
