// Bisi has accepted Ada's place at a wedding, and then gets another place at that time.
import test_tabs { css }
import server/scenarios { checkpoint, move_clock, wait }
import ./main { play }
import ./parties { Plan, plan }
import ./team { Team }
import ./wedding { until_noon, wedding_for }

with scenarios

const not_free = "Bisi is no longer free, so the place is still with you."
const no_requests = "No handover is waiting for you."

fn evening() -> Plan { plan("Naming", 6, from: 17, until: 21) }
fn morning() -> Plan { plan("Breakfast", 6, from: 8, until: 13) }

fn expect_ada_told(team: Team, wedding: Str, step: fn()) {
  told = team.told_by(step)
  expect told[0] == [not_free] and told[1..].all(lines => lines.all(it => not it.contains("free")))
  expect team.place(wedding, of: "Ada").value.offer?.is_accepted == true
}

test "the holder is told once, and every page says so until the clash ends" with test_tabs {
  play(() => {
    (team, wedding) = wedding_for(["Ada", "Efe"])
    team.agree(wedding, "Bisi")
    (naming, since) = (team.party(evening(), []), checkpoint())
    (ada, bisi) = (team.client("Ada").open_tab("/"), team.client("Bisi").open_tab("/"))
    expect team.told_by(() => team.book(naming, ["Bisi"]))
      == [[not_free], ["The caterer booked you."], [], [], []]
    expect since.outgoing_calls("MAIL ada@example.com").all(it => not it.body.contains("Naming"))
    expect not ada.screen().contains("Naming")

    (desk, roster) = (team.caterer.open_tab("/"), team.caterer.open_tab("/parties/{wedding}"))
    expect ada.has_text(css(".ticket"), "Bisi is no longer free")
    expect bisi.has_text(css(".offered .ticket"), "You're no longer free")
    expect desk.has_text(css(".ticket"), "Bisi is no longer free")
    expect roster.has_text(css(".roster"), "Bisi is no longer free")
    desk.click("Approve Bisi for Ada")
    expect desk.is_visible("Bisi already has a place at that time.")
    expect team.told_by(() => team.book(naming, ["Dayo"]))[0] == []

    team.remove(naming, of: "Bisi")
    wait(5s)
    expect ada.is_visible("Bisi has accepted, and it's waiting for approval.")
    team.approve(wedding)
    expect team.holders(wedding) == ["Bisi", "Efe"]
  })
}

test "the holder isn't told of a place that doesn't clash, or if there's no yes" {
  play(() => {
    ((team, wedding), is_accepted) = (wedding_for(["Ada", "Efe"]), each(true, false))
    if is_accepted { team.agree(wedding, "Bisi") } else { team.offer(wedding, "Bisi") }
    naming = team.party(plan("Naming", 6, from: if is_accepted { 18 } else { 17 }, until: 21), [])
    expect team.told_by(() => team.book(naming, ["Bisi"]))[0] == []
    if is_accepted { team.approve(wedding) }
  })
}

test "the holder is told again of a new clash, but not of a second at once, or after a lapse" {
  play(() => {
    (team, wedding) = wedding_for(["Ada", "Efe"])
    team.agree(wedding, "Bisi")
    (naming, breakfast) = (team.party(evening(), ["Bisi"]), team.party(morning(), []))
    expect team.told_by(() => team.book(breakfast, ["Bisi"]))[0] == []
    for id in [naming, breakfast] { team.call_off(id) }
    expect_ada_told(team, wedding, () => team.put_back(naming))

    team.call_off(naming)
    move_clock(until_noon)
    expect team.told_by(() => team.put_back(naming))[0] == []
  })
}

test "a move takes a blocked yes back, and a new one needs the clash to end" with test_tabs {
  play(() => {
    (team, wedding) = wedding_for(["Ada", "Efe"])
    team.agree(wedding, "Bisi")
    _ = team.party(evening(), ["Bisi"])
    team.replan(wedding, plan("Wedding", 6, until: 19))
    expect team.client("Ada").open_tab("/").is_visible("Offered to Bisi, who hasn't answered yet.")
    expect team.caterer.open_tab("/").is_visible(no_requests)
    expect team.accept(wedding, "Bisi") fails e
      and e.message == "You already have a place at that time."

    team.replan(wedding, plan("Wedding", 6, until: 17))
    expect team.accept(wedding, "Bisi") == :awaiting_approval
    team.approve(wedding)
    expect team.roster(wedding) == ["Bisi sent by Ada: unmarked", "Efe: unmarked"]
    expect team.news("Ada").count(it => it == not_free) == 1
  })
}

test "any of the three can end a blocked handover, and the holder can then ask someone else"
    with test_tabs {
  play(() => {
    (team, wedding) = wedding_for(["Ada", "Efe"])
    team.agree(wedding, "Bisi")
    naming = team.party(evening(), ["Bisi"])
    (user, button) = each(
      (team.client("Bisi"), "Back out of Wedding"),
      (team.client("Ada"), "Withdraw the offer for Wedding"),
      (copy team.caterer, "Refuse Bisi for Ada"),
    )
    user.open_tab("/").click(button)
    expect team.place(wedding).value.offer is none
    expect team.holders(wedding) == ["Ada", "Efe"] and team.holders(naming) == ["Bisi"]
    expect team.caterer.open_tab("/").is_visible(no_requests)

    team.pass(wedding, "Chidi")
    expect team.roster(wedding) == ["Chidi sent by Ada: unmarked", "Efe: unmarked"]
  })
}

test "one booking that blocks two handovers is told once to each holder" {
  play(() => {
    (team, wedding) = wedding_for(["Ada", "Efe"])
    team.agree(wedding, "Bisi")
    team.agree(wedding, "Dayo", of: "Efe")
    (naming, booked) = (team.party(evening(), []), "The caterer booked you.")
    expect team.told_by(() => team.book(naming, ["Bisi", "Dayo"]))
      == [[not_free], [booked], [], [booked], [not_free.replace("Bisi", "Dayo")]]
  })
}

type Way = same_party | given | moved | put_back | called_in | came_instead | taken_back

test "the holder is told whichever step gives their stand-in the other place" {
  way = Way.all[each(0..Way.all.size)]
  play(() => {
    (team, wedding) = wedding_for(["Ada", "Efe"])
    other = match way {
      :same_party => copy wedding
      :given => team.party(evening(), ["Dayo"])
      :moved => team.party(plan("Naming", 7), ["Bisi"])
      :put_back => team.party(evening(), ["Bisi"])
      :called_in | :came_instead => team.party(morning(), ["Dayo"])
      :taken_back => team.party(morning(), ["Bisi"])
    }

    if way is :put_back { team.call_off(other) }
    if way is :came_instead { team.agree(other, "Bisi") }
    if way is :taken_back { team.agree(other, "Dayo") }

    move_clock(until_noon - 3h)
    if way is :taken_back { team.came_instead(other, of: "Bisi") }
    team.agree(wedding, "Bisi")
    expect_ada_told(team, wedding, () => match way {
      :same_party => team.book(other, ["Bisi"])
      :given => team.give_to(other, "Bisi")
      :moved => team.replan(other, evening())
      :put_back => team.put_back(other)
      :called_in => team.call_in(other, "Bisi")
      :came_instead => team.came_instead(other, of: "Dayo")
      :taken_back => team.take_back(other, "Dayo")
    })
  })
}

test "a stand-in who is booked just after accepting doesn't read that it's waiting" with test_tabs {
  play(() => {
    (team, wedding) = wedding_for(["Ada", "Efe"])
    team.offer(wedding, "Bisi")
    bisi = team.client("Bisi").open_tab("/")
    bisi.click("Accept Wedding")
    team.book(wedding, ["Bisi"])
    wait(2s)
    expect bisi.screen().contains("no longer free") and not bisi.screen().contains("waiting")
  })
}
