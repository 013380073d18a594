import calls { Edit, Seen }
import server/scenarios { anonymous, checkpoint, move_clock, wait }
import ./account { joined }
import ./people { account_of }
import ./main { play }
import ./news_mail { mail_to }
import ./parties { plan }
import ./team { Team }
import ./places
import ./wedding { wedding_for }

with scenarios

test "the holder stays responsible until the stand-in has accepted and the caterer has approved" {
  play(() => {
    team = Team(["Ada", "Bisi"])
    wedding = team.party(plan("Wedding", 6), ["Ada"])
    team.offer(wedding, "Bisi")
    expect team.approve(wedding) fails e and e.message == "Bisi hasn't accepted yet."
    expect team.accept(wedding, "Bisi") == :awaiting_approval
    expect team.holders(wedding) == ["Ada"]
    team.approve(wedding)
    expect team.holders(wedding) == ["Bisi"] and team.place(wedding).value.sponsor?.name == "Ada"
  })
}

test "three stand-ins who came earn the right to hand over directly, and one no-show loses it" {
  play(() => {
    team = Team(["Ada", "Bisi"])
    _ = team.build_record("Ada", "Bisi", [:no_show, :came, :came, :came])
    (wedding, naming) =
      (team.party(plan("Wedding", 6), ["Ada"]), team.party(plan("Naming", 13), ["Ada"]))
    team.offer(wedding, "Bisi")
    expect team.holders(wedding) == ["Ada"]
    expect team.accept(wedding, "Bisi") == :handed_over and team.holders(wedding) == ["Bisi"]

    // Ada is still trusted when she makes this offer, but no longer when it's accepted.
    team.offer(naming, "Bisi")
    move_clock(48h)
    team.mark(wedding, :no_show)
    expect team.accept(naming, "Bisi") == :awaiting_approval
  })
}

test "a stand-in who isn't marked doesn't count, and a waiting handover goes on waiting" {
  play(() => {
    team = Team(["Ada", "Bisi"])
    earlier = team.build_record("Ada", "Bisi", [:came, :came, :came])
    team.mark(earlier[2], none)
    wedding = team.party(plan("Wedding", 6), ["Ada"])
    team.offer(wedding, "Bisi")
    expect team.accept(wedding, "Bisi") == :awaiting_approval
    team.mark(earlier[2], :came)
    expect team.accept(wedding, "Bisi") == :awaiting_approval and team.holders(wedding) == ["Ada"]
  })
}

test "trust doesn't travel with a place, or come from turning up yourself" {
  play(() => {
    team = Team(["Ada", "Bisi", "Chidi"])
    _ = team.build_record("Ada", "Bisi", [:came, :came, :came])
    wedding = team.party(plan("Wedding", 6), ["Ada"])
    team.pass(wedding, "Bisi")
    team.offer(wedding, "Chidi")
    expect team.accept(wedding, "Chidi") == :awaiting_approval
  })
}

// ## What's refused

test "any of the three can end a pending handover, and the place stays with its holder" {
  play(() => {
    team = Team(["Ada", "Bisi"])
    wedding = team.party(plan("Wedding", 6), ["Ada"])
    for who in ["holder", "stand-in", "caterer"] {
      team.agree(wedding, "Bisi")
      seen = team.place(wedding)
      match who {
        "holder" => team.client("Ada").send(Server.handovers.withdraw(seen))
        "stand-in" => team.client("Bisi").send(Server.handovers.decline(seen))
        else => team.caterer.send(Server.handovers.refuse(seen))
      }

      expect team.caterer.send(Server.handovers.approve(seen)) fails e
        and e.code == "changed_elsewhere"
      expect team.accept(wedding, "Bisi") fails e
        and e.message.starts_with("That place isn't on offer to you.")
      expect team.holders(wedding) == ["Ada"] and team.place(wedding).value.sponsor is none
    }
  })
}

test "a stand-in who has accepted can't be given the place behind their sponsor's back" {
  play(() => {
    team = Team(["Ada", "Bisi"])
    wedding = team.party(plan("Wedding", 1), ["Ada"])
    team.agree(wedding, "Bisi")
    expect team.give_to(wedding, "Bisi") fails e
      and e.message == "Bisi has agreed to stand in for Ada. Approve that, or refuse it first."

    team.approve(wedding)
    move_clock(2h)
    team.mark(wedding, :no_show)
    expect team.client("Ada").send(Server.places.mine()).standing.last_three == [false]
  })
}

test "a place is offered to one other person at a time, who is on the list and free" {
  play(() => {
    team = Team(["Ada", "Bisi", "Chidi", "Dayo"])
    wedding = team.party(plan("Wedding", 6), ["Ada", "Bisi"])
    expect team.offer(wedding, "Ada") fails e and e.message == "You can't stand in for yourself."
    expect team.offer(wedding, "Bisi") fails e
      and e.message == "Bisi already has a place at that time."
    for id in [joined("Mallam").send(Server.account.me()).id, "nobody"] {
      expect team.client("Ada").send(Server.handovers.offer(team.place(wedding), id, "")) fails e
        and e.message == "That person isn't on the list."
    }

    team.offer(wedding, "Chidi")
    expect team.offer(wedding, "Dayo") fails e and e.message.starts_with("You've already offered")
  })
}

test "nobody is asked over ten times by one server for one party, which stops no other offer" {
  play(() => {
    team = Team(["Ada", "Bisi", "Chidi", "Dayo"])
    wedding = team.party(plan("Wedding", 6), ["Ada"])
    for name in ["Bisi", "Chidi", "Dayo"] {
      for _ in 0..10 {
        team.offer(wedding, name)
        team.withdraw(wedding)
      }

      expect team.offer(wedding, name) fails e
        and e.message == "You've asked {name} 10 times for this party. Ask someone else."
    }

    team.pass(team.party(plan("Naming", 7), ["Ada"]), "Bisi")
    team.give_to(wedding, "Chidi")
    team.pass(wedding, "Bisi")
  })
}

test "nobody can take a step that's someone else's, even with a forged view of the place" {
  play(() => {
    team = Team(["Ada", "Bisi", "Chidi"])
    wedding = team.party(plan("Wedding", 6), ["Ada"])
    team.offer(wedding, "Bisi")
    seen = team.place(wedding)
    for name in ["Ada", "Bisi", "Chidi"] {
      user = team.client(name)
      expect user.send(Server.handovers.approve(seen)) fails e and e.kind is :forbidden
      expect user.send(Server.handovers.refuse(seen)) fails e and e.kind is :forbidden
      if name != "Ada" {
        expect user.send(Server.handovers.withdraw(seen)) fails e and e.kind is :not_found
      }

      if name != "Bisi" {
        expect user.send(Server.handovers.accept(seen)) fails e and e.kind is :not_found
        expect user.send(Server.handovers.decline(seen)) fails e and e.kind is :not_found
      }
    }

    var forged = copy seen.value
    forged.holder.id = team.id("Chidi")
    expect team.client("Chidi")
        .send(Server.handovers.offer(Seen.of(forged), team.id("Bisi"), "")) fails e
      and e.kind is :not_found
    expect anonymous().send(Server.handovers.accept(seen)) fails e and e.kind is :signed_out
  })
}

test "a stand-in's guess at what they aren't sent doesn't change the answer to their yes" {
  play(() => {
    (team, wedding) = wedding_for(["Ada"])
    team.pass(wedding, "Chidi", note: "Back gate")
    team.offer(wedding, "Bisi")
    bisi = team.client("Bisi")
    [sent] = bisi.send(Server.places.mine()).offered else never

    // No place has a mark before its party, so this refusal gives nothing away.
    expect bisi.send(Server.handovers.accept(Seen.of(PlaceView { ..sent, mark: :came }))) fails e
      and e.code == "changed_elsewhere"

    guess = each(
      team.place(wedding).value,
      PlaceView { ..sent, sponsor: sent.holder },
      PlaceView { ..sent, sponsors_note: "Side gate" },
      PlaceView { ..sent, revision: 99 },
    )
    expect bisi.send(Server.handovers.accept(Seen.of(guess))) == :awaiting_approval
  })
}

test "an offer can't be accepted unread after the party has moved" {
  play(() => {
    team = Team(["Ada", "Bisi"])
    wedding = team.party(plan("Wedding", 6), ["Ada"])
    team.offer(wedding, "Bisi")
    seen = team.place(wedding)
    team.replan(wedding, plan("Wedding", 7))
    expect team.client("Bisi").send(Server.handovers.accept(seen)) fails e
      and e.code == "changed_elsewhere"
  })
}

test "a pending handover lapses when the party begins or is called off" {
  play(() => {
    team = Team(["Ada", "Bisi", "Chidi"])
    wedding = team.party(plan("Wedding", 1), ["Ada"])
    team.agree(wedding, "Bisi")
    reason = each("the party has begun.", "has been called off.")
    if reason.contains("begun") { move_clock(2h) } else { team.call_off(wedding) }

    expect team.accept(wedding, "Bisi") fails e and e.message.ends_with(reason)
    expect team.approve(wedding) fails e and e.message.ends_with(reason)
    expect team.holders(wedding) == ["Ada"]

    // Bisi's yes has lapsed too, so she's free for another party that afternoon.
    team.pass(team.party(plan("Naming", 1, from: 14), ["Chidi"]), "Bisi")
  })
}

test "a stand-in can't promise two places at once, or be approved once they're booked elsewhere" {
  play(() => {
    team = Team(["Ada", "Bisi", "Chidi"])
    (wedding, naming) =
      (team.party(plan("Wedding", 6), ["Ada"]), team.party(plan("Naming", 6), ["Bisi"]))
    team.offer(wedding, "Chidi")
    team.offer(naming, "Chidi")
    _ = team.accept(wedding, "Chidi")
    expect team.accept(naming, "Chidi") fails e
      and e.message == "You've already accepted another place at that time."

    _ = team.party(plan("Burial", 6), ["Chidi"])
    expect team.approve(wedding) fails e and e.message == "Chidi already has a place at that time."
    expect team.accept(naming, "Chidi") fails e
      and e.message == "You already have a place at that time."
  })
}

test "taking someone off the list ends the offers made to them" {
  play(() => {
    team = Team(["Ada", "Bisi"])
    wedding = team.party(plan("Wedding", 6), ["Ada"])
    team.offer(wedding, "Bisi")
    team.take_off("Bisi")
    expect team.place(wedding).value.offer is none
  })
}

test "a holder is told that an offer ended because its stand-in left, and not that it was refused" {
  play(() => {
    team = Team(["Ada", "Bisi"])
    (wedding, is_off) = (team.party(plan("Wedding", 6), ["Ada"]), each(false, true))
    team.offer(wedding, "Bisi")
    if is_off { team.call_off(wedding) }
    (since, bisi) = (checkpoint(), account_of(team.caterer, "Bisi"))
    team.caterer.send(each(Server.people.take_off(bisi), Server.people.admit(bisi, :caterer)))
    if is_off { team.put_back(wedding) }
    wait(10s)

    ended = "The offer ended because Bisi is no longer on the list, so the place stayed with you."
    expect team.news("Ada").last() == ended and mail_to("Ada", since).count(it => it == ended) == 1
    lines = team.history(wedding)
    expect (lines + mail_to("Ada", since)).all(it => not it.contains("refused"))
  })
}
