import calls { Edit }
import test_tabs { css }
import server/scenarios { move_clock }
import ./main { play }
import ./parties { plan }
import ./team { Team }

with scenarios, test_tabs

fn news_for(team: Team, name: Str) -> List<Text> {
  team.client(name).open_tab("/").texts(css(".news p")).reversed()
}

test "the caterer reads a party's whole history, and each server their own part of it" {
  play(() => {
    team = Team(["Ada", "Bisi", "Chidi"])
    wedding = team.party(plan("Wedding", 1), ["Ada"])
    team.pass(wedding, "Bisi")
    team.pass(wedding, "Chidi")
    move_clock(2h)
    team.mark(wedding, :no_show)
    expect news_for(team, "Ada") == [
      "The caterer booked you.",
      "You asked Bisi to stand in.",
      "Bisi agreed to stand in for you, if the caterer approves.",
      "The caterer approved, and Bisi took over from you.",
      "The place changed hands again, so it no longer counts for you as a sponsor.",
    ]
    expect news_for(team, "Bisi").last() == "The caterer marked Chidi as a no-show."
    expect news_for(team, "Chidi").first() == "Bisi asked you to stand in."
    expect team.caterer.open_tab("/parties/{wedding}").count(css(".news p")) == 9
  })
}

test "a server is told why an offer or a place has gone" {
  play(() => {
    team = Team(["Ada", "Bisi"])
    wedding = team.party(plan("Wedding", 6), ["Ada"])
    team.offer(wedding, "Bisi")
    team.withdraw(wedding)
    team.offer(wedding, "Bisi")
    team.decline(wedding, "Bisi")
    team.offer(wedding, "Bisi")
    team.refuse(wedding)
    team.give_to(wedding, "Bisi")
    team.offer(wedding, "Ada")
    team.remove(wedding)
    expect news_for(team, "Bisi").filter(it => not it.contains("asked")) == [
      "Ada withdrew the offer to you.",
      "You declined, so the place stayed with Ada.",
      "The caterer refused the handover to you, so the place stayed with Ada.",
      "The caterer moved the place from Ada to you.",
      "The offer from you to Ada ended, since the caterer changed the booking.",
      "The caterer no longer needs you.",
    ]
  })
}

const moved_a_day =
  "The caterer moved the party from Sat 6 Mar 2027, 12pm to 6pm, to Sun 7 Mar 2027, 12pm to 6pm."

test "those with a place or an offer hear once that a party has changed or is called off" {
  play(() => {
    team = Team(["Ada", "Bisi", "Chidi"])
    (first, renamed, moved) = (plan("Wedding", 6), plan("Feast", 6), plan("Feast", 7))
    wedding = team.party(first, ["Ada"])
    team.offer(wedding, "Bisi")
    for change in [Edit.of(first, first), Edit.of(first, renamed), Edit.of(renamed, moved)] {
      _ = team.caterer.send(Server.parties.update(wedding, change))
    }

    team.call_off(wedding)
    (name, earlier_lines) = each(("Ada", 2), ("Bisi", 1))
    expect news_for(team, name)[earlier_lines..] == [
      "The caterer changed the party's details.",
      moved_a_day,
      "The caterer called the party off.",
    ]
    expect news_for(team, "Chidi").is_empty()
  })
}

test "a stand-in who has taken over hears that the party has changed" {
  play(() => {
    team = Team(["Ada", "Bisi"])
    wedding = team.party(plan("Wedding", 6), ["Ada"])
    team.pass(wedding, "Bisi")
    team.replan(wedding, plan("Wedding", 7))
    expect news_for(team, "Bisi").last() == moved_a_day
  })
}

test "a server sees their last 20 lines, and the caterer all of a party's" {
  play(() => {
    team = Team(["Ada", "Bisi"])
    wedding = team.party(plan("Wedding", 6), ["Ada"])
    for _ in 0..10 {
      team.offer(wedding, "Bisi")
      team.decline(wedding, "Bisi")
    }

    lines = news_for(team, "Ada")
    expect lines.size == 20 and not lines.has("The caterer booked you.")
    expect team.history(wedding).size == 21
  })
}
