// What moving a party does to its handovers, and who hears of it.
import calls { Edit }
import tasks
import test_tabs { css }
import server/scenarios { checkpoint, move_clock, set_peer, wait }
import ./desk
import ./handovers
import ./main { play }
import ./news_mail { mail_to }
import ./parties { Plan, plan }
import ./places
import ./team { Team }
import ./timing { race }

with scenarios

// The parties that have a handover on the caterer's desk.
fn requests(team: Team) -> List<Text> {
  team.caterer.send(Server.desk.get()).requests.map(it => it.place.party.title)
}

test "a move asks the stand-in again, even if it's undone, and another edit doesn't"
    with test_tabs {
  play(() => {
    team = Team(["Ada", "Bisi", "Chidi"])
    wedding = team.party(plan("Wedding", 6), ["Ada"])
    team.agree(wedding, "Bisi", note: "I'm away.")
    grander = Plan { ..plan("Wedding", 6), venue: "Eko Hotel", pay: 20_000 }
    team.replan(wedding, grander)
    expect requests(team) == ["Wedding"]

    wait(10s)
    since = checkpoint()
    team.replan(wedding, Plan { ..grander, day: plan("Wedding", 13).day })
    expect requests(team).is_empty()
    expect team.approve(wedding) fails e and e.message == "Bisi hasn't accepted yet."
    expect team.holders(wedding) == ["Ada"]

    wait(10s)
    to_ada = "The party moved, so a new yes is needed for Bisi to stand in for you."
    to_bisi = "The party moved, so a new yes is needed for you to stand in for Ada."
    expect team.news("Ada").last() == to_ada and mail_to("Ada", since).has(to_ada)
    expect team.news("Bisi").last() == to_bisi and mail_to("Bisi", since).has(to_bisi)
    bisi = team.client("Bisi").open_tab("/")
    expect bisi.is_visible("Ada asks you to stand in.") and bisi.texts(css("q")) == ["I'm away."]

    team.replan(wedding, grander)
    expect team.approve(wedding) fails e and e.message == "Bisi hasn't accepted yet."
    expect team.news("Bisi").count(it => it == to_bisi) == 1

    bisi.reload()
    bisi.click("Accept Wedding")
    team.approve(wedding)
    expect team.holders(wedding) == ["Bisi"] and team.place(wedding).value.sponsor?.name == "Ada"
  })
}

test "new hours are a move too, and asking again isn't one of the ten offers" {
  play(() => {
    team = Team(["Ada", "Bisi", "Chidi"])
    wedding = team.party(plan("Wedding", 6), ["Ada"])
    for _ in 0..9 {
      team.offer(wedding, "Bisi")
      team.withdraw(wedding)
    }

    team.agree(wedding, "Bisi")
    team.replan(wedding, each(plan("Wedding", 6, until: 20), plan("Wedding", 6, from: 11)))
    expect team.approve(wedding) fails e and e.message == "Bisi hasn't accepted yet."
    _ = team.accept(wedding, "Bisi")
    team.approve(wedding)
    expect team.holders(wedding) == ["Bisi"]
  })
}

test "a holder has all of their other offers left after ten moves" {
  play(() => {
    team = Team(["Ada", "Bisi"])
    wedding = team.party(plan("Wedding", 6), ["Ada"])
    team.agree(wedding, "Bisi")
    for day in 7..17 {
      team.replan(wedding, plan("Wedding", day))
      _ = team.accept(wedding, "Bisi")
    }

    for _ in 0..9 {
      team.withdraw(wedding)
      team.offer(wedding, "Bisi")
    }
  })
}

test "a move leaves a yes at another party alone, and the new yes can't clash with that" {
  play(() => {
    team = Team(["Ada", "Bisi", "Chidi"])
    wedding = team.party(plan("Wedding", 6), ["Ada"])
    team.agree(wedding, "Bisi")
    naming = team.party(plan("Naming", 7), ["Chidi"])
    team.agree(naming, "Bisi")
    team.replan(wedding, plan("Wedding", 7))
    expect requests(team) == ["Naming"]
    expect team.accept(wedding, "Bisi") fails e
      and e.message == "You've already accepted another place at that time."
    team.decline(naming, "Bisi")
    expect team.accept(wedding, "Bisi") == :awaiting_approval and requests(team) == ["Wedding"]
  })
}

test "the sponsor's record is looked at when the new yes is given" {
  play(() => {
    team = Team(["Ada", "Bisi", "Chidi"])
    third = team.build_record("Ada", "Chidi", [:came, :came, :came])[2]
    team.mark(third, none)
    wedding = team.party(plan("Wedding", 6), ["Ada"])
    team.agree(wedding, "Bisi")
    team.mark(third, :came)
    team.replan(wedding, plan("Wedding", 13))
    expect team.holders(wedding) == ["Ada"]
    expect team.accept(wedding, "Bisi") == :handed_over
    expect team.holders(wedding) == ["Bisi"] and team.place(wedding).value.sponsor?.name == "Ada"
  })
}

test "a move races an acceptance, and leaves no yes whichever comes first" {
  play(() => {
    team = Team(["Ada", "Bisi"])
    wedding = team.party(plan("Wedding", 6), ["Ada"])
    team.offer(wedding, "Bisi")
    moving = Server.parties.update(wedding, Edit.of(plan("Wedding", 6), plan("Wedding", 13)))
    won = race([
      team.client("Bisi").new_call(Server.handovers.accept(team.place(wedding))),
      team.caterer.new_call(moving),
    ])
    expect won[1] and team.place(wedding).value.offer?.is_accepted == false
  })
}

// ## Who hears of it

const to_the_13th =
  "The caterer moved the party from Sat 6 Mar 2027, 12pm to 6pm, to Sat 13 Mar 2027, 2pm to 8pm."

test "the holder and their sponsor hear of a move, and that sponsor still answers for them" {
  play(() => {
    team = Team(["Ada", "Bisi", "Chidi"])
    wedding = team.party(plan("Wedding", 6), ["Ada"])
    team.pass(wedding, "Bisi")
    team.pass(wedding, "Chidi")
    wait(10s)
    (since, earlier) = (checkpoint(), Map.of(team.servers.keys(), it => (it, team.news(it).size)))
    team.replan(wedding, plan("Wedding", 13, from: 14, until: 20))
    wait(10s)
    for name, count in earlier {
      expected: List<Text> = if name == "Ada" { [] } else { [to_the_13th] }
      expect team.news(name)[count..] == expected and mail_to(name, since) == expected
    }

    team.replan(wedding, plan("Wedding", 20, from: 14, until: 20))
    expect team.news("Bisi").reversed()[..2] == [
      "The caterer moved the party from Sat 13 Mar 2027, 2pm to 8pm, to Sat 20 Mar 2027, 2pm to 8pm.",
      to_the_13th,
    ]

    move_clock(24h * 20)
    team.mark(wedding, :no_show)
    records = team.servers.keys().map(it => team.client(it).send(Server.places.mine()).standing)
    expect records.map(it => it.last_three) == [[], [false], []]
  })
}

test "someone who holds, sponsors and is offered places at a party hears of its move once" {
  play(() => {
    team = Team(["Ada", "Bisi", "Chidi"])
    wedding = team.party(plan("Wedding", 6), ["Ada"])
    team.pass(wedding, "Chidi")
    team.book(wedding, ["Bisi"])
    team.offer(wedding, "Ada")
    team.book(wedding, ["Ada"])
    wait(10s)
    since = checkpoint()
    team.replan(wedding, plan("Wedding", 13, from: 14, until: 20))
    wait(10s)
    expect team.news("Ada").count(it => it == to_the_13th) == 1
    expect mail_to("Ada", since) == [to_the_13th]
  })
}

test "a move's mail that's held up past the next move still gives its own two times" {
  play(() => {
    team = Team(["Ada", "Bisi"])
    wedding = team.party(plan("Wedding", 6), ["Ada"])
    team.pass(wedding, "Bisi")
    wait(10s)
    set_peer("smtp", :down)
    team.replan(wedding, plan("Wedding", 13, from: 14, until: 20))
    team.replan(wedding, plan("Wedding", 20))
    wait(10s)
    since = checkpoint()
    set_peer("smtp", :ok)
    wait(20m)
    expect mail_to("Ada", since).size == 2 and mail_to("Ada", since).has(to_the_13th)
  })
}

test "a move's line says if other details changed too, and a sponsor hears of no other edit"
    with test_tabs {
  play(() => {
    team = Team(["Ada", "Bisi"])
    wedding = team.party(plan("Wedding", 6), ["Ada"])
    team.pass(wedding, "Bisi")
    earlier = team.news("Ada")
    team.replan(wedding, Plan { ..plan("Wedding", 6), venue: "Eko Hotel" })
    expect team.news("Bisi").last() == "The caterer changed the party's details."
    expect team.news("Ada") == earlier

    team.replan(wedding, plan("Wedding", 13, from: 14, until: 20))
    for tab in [team.client("Ada").open_tab("/"), team.caterer.open_tab("/parties/{wedding}")] {
      expect tab.texts(css(".news p"))[0] == "{to_the_13th} Other details changed too."
    }
  })
}
