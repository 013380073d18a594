// What happens between people: two acting at once, a bad network, and a server that crashes.
import tasks
import test_tabs { css }
import server/scenarios { kill, move_clock, start, wait }
import ./attendance
import ./bookings
import ./handovers
import ./late_steps
import ./main { play }
import ./parties { plan, seen_party }
import ./people { account_of, invited }
import ./team { Team }
import ./timing { race, race_statuses }
import ./wedding { until_noon, wedding_for }

with scenarios

test "a withdrawal races a direct acceptance, and just one of them happens" {
  play(() => {
    team = Team(["Ada", "Bisi"])
    _ = team.build_record("Ada", "Bisi", [:came, :came, :came])
    wedding = team.party(plan("Wedding", 6), ["Ada"])
    team.offer(wedding, "Bisi")
    seen = team.place(wedding)
    won = race([
      team.client("Ada").new_call(Server.handovers.withdraw(seen)),
      team.client("Bisi").new_call(Server.handovers.accept(seen)),
    ])
    expect won[0] != won[1]
    expect team.holders(wedding) == [if won[0] { "Ada" } else { "Bisi" }]
  })
}

test "an approval races a withdrawal and a change of mind, and just one of them happens" {
  play(() => {
    team = Team(["Ada", "Bisi"])
    wedding = team.party(plan("Wedding", 6), ["Ada"])
    team.agree(wedding, "Bisi")
    seen = team.place(wedding)
    won = race([
      team.caterer.new_call(Server.handovers.approve(seen)),
      team.client("Ada").new_call(Server.handovers.withdraw(seen)),
      team.client("Bisi").new_call(Server.handovers.decline(seen)),
    ])
    expect won.count(it => it) == 1
    expect team.holders(wedding) == [if won[0] { "Bisi" } else { "Ada" }]
  })
}

test "an approval, a booking for the same time and leaving the list race, and just one happens" {
  set_time_limit(5m)
  play(() => {
    team = Team(["Ada", "Bisi"])
    (wedding, naming) = (team.party(plan("Wedding", 6), ["Ada"]), team.party(plan("Naming", 6), []))
    team.agree(wedding, "Bisi")
    won = race([
      team.caterer.new_call(Server.handovers.approve(team.place(wedding))),
      team.caterer.new_call(Server.bookings.book(naming, [team.id("Bisi")])),
      team.caterer.new_call(Server.people.take_off(account_of(team.caterer, "Bisi"))),
    ])
    expect won.count(it => it) == 1
    expect team.holders(wedding).has("Bisi") == won[0]
      and team.holders(naming).has("Bisi") == won[1]
    expect (account_of(team.caterer, "Bisi").value.status == :left) == won[2]
  })
}

test "a place changes hands once, whatever the network does" with test_tabs {
  play(() => {
    team = Team(["Ada", "Bisi"])
    _ = team.build_record("Ada", "Bisi", [:came, :came, :came])
    wedding = team.party(plan("Wedding", 6), ["Ada"])
    team.offer(wedding, "Bisi")
    tab = team.client("Bisi").open_tab("/")
    tab.set_network(each(:lost_request(1), :lost_reply(1), :repeat(5s)))
    tab.click("Accept Wedding")
    wait(45s)
    expect tab.texts(css(".held h3")) == ["Wedding"] and not tab.screen().contains("isn't on offer")
    expect team.history(wedding).size == 3
  })
}

test "a record and a pending offer both last through a restart" {
  play(() => {
    team = Team(["Ada", "Bisi"])
    _ = team.build_record("Ada", "Bisi", [:came, :came, :came])
    wedding = team.party(plan("Wedding", 6), ["Ada"])
    team.offer(wedding, "Bisi")
    kill()
    start([])
    expect team.accept(wedding, "Bisi") == :handed_over
  })
}

test "an approval is saved once, even if the server crashes or its disk fails" {
  set_time_limit(5m)
  play(() => {
    team = Team(["Ada", "Bisi"])
    wedding = team.party(plan("Wedding", 6), ["Ada"])
    team.agree(wedding, "Bisi")
    approving = Server.handovers.approve(team.place(wedding))
    same_call = team.caterer.with_header("idempotency-key", "approval")
    _ = simulate(() => same_call.post_call(approving))
    same_call.send(approving)
    expect team.holders(wedding) == ["Bisi"]
    expect team.history(wedding).size == 4
  })
}

// ## On the day

test "coming instead races a no-show and a call-in, and nobody is blamed or paid wrongly" {
  set_time_limit(5m)
  play(() => {
    ((team, wedding), (kemi, _)) = (wedding_for(["Ada"]), invited("Kemi", :caterer))
    team.agree(wedding, "Bisi")
    move_clock(until_noon)
    seen = team.place(wedding)
    won = race([
      team.caterer.new_call(Server.late_steps.came_instead(seen)),
      kemi.new_call(Server.attendance.set_mark(seen, :no_show)),
      kemi.new_call(Server.late_steps.call_in(wedding, team.id("Bisi"))),
    ])
    expect won[1] != won[0] and won[2] != won[0]
    expect team.roster(wedding)
      == if won[0] { ["Bisi sent by Ada: Came"] } else { ["Ada: No-show", "Bisi: Came"] }
  })
}

test "taking a step back races a call-in of the earlier holder, and just one happens" {
  play(() => {
    ((team, wedding), (kemi, _)) = (wedding_for(["Ada"]), invited("Kemi", :caterer))
    team.agree(wedding, "Bisi")
    move_clock(until_noon)
    team.came_instead(wedding, of: "Ada")
    won = race([
      team.caterer.new_call(Server.late_steps.take_back(team.place(wedding))),
      kemi.new_call(Server.late_steps.call_in(wedding, team.id("Ada"))),
    ])
    expect won[0] != won[1]
    expect team.roster(wedding)
      == if won[0] { ["Ada: unmarked"] } else { ["Ada: Came", "Bisi sent by Ada: Came"] }
  })
}

test "marking the rest races a no-show, and never replaces one that was saved" {
  play(() => {
    (team, (kemi, _)) = (Team(["Ada", "Bisi"]), invited("Kemi", :caterer))
    wedding = team.party(plan("Wedding", 6), ["Ada", "Bisi"])
    move_clock(until_noon)
    ids = ["Ada", "Bisi"].map(name => team.place(wedding, of: name).value.id)
    won = race([
      team.caterer.new_call(Server.attendance.mark_rest(wedding, ids)),
      kemi.new_call(Server.attendance.set_mark(team.place(wedding), :no_show)),
    ])
    expect won[0]
    expect team.roster(wedding) == [if won[1] { "Ada: No-show" } else { "Ada: Came" }, "Bisi: Came"]
  })
}

test "someone is called in once, whatever the network does" with test_tabs {
  play(() => {
    (team, wedding) = wedding_for(["Ada"])
    move_clock(until_noon)
    tab = team.caterer.open_tab("/parties/{wedding}")
    tab.click("Call someone in")
    tab.set_network(each(:lost_request(1), :lost_reply(1), :repeat(5s)))
    tab.click("Add Dayo")
    wait(45s)
    expect tab.texts(css(".holder")) == ["Ada", "Dayo"] and tab.count(css(".call-in")) == 0
    expect team.news("Dayo") == ["The caterer called you in."]
  })
}

// ## Putting a party back on

test "two caterers race to put a party back on, and there's one line for it" {
  play(() => {
    ((team, wedding), (kemi, _)) = (wedding_for(["Ada"]), invited("Kemi", :caterer))
    team.call_off(wedding)
    putting_back = Server.parties.put_back(seen_party(kemi, wedding))
    won = race([team.caterer.new_call(putting_back), kemi.new_call(putting_back)])
    expect won == [true, true] and team.news("Ada")[2..] == ["The party is back on."]
  })
}

test "putting a party back races booking its holder elsewhere or taking them off, and one happens" {
  set_time_limit(5m)
  play(() => {
    (team, wedding) = wedding_for(["Ada"])
    team.call_off(wedding)
    naming = team.party(plan("Naming", 6), [])
    statuses = race_statuses([
      team.caterer.new_call(Server.parties.put_back(seen_party(team.caterer, wedding))),
      team.caterer.new_call(Server.bookings.book(naming, [team.id("Ada")])),
      team.caterer.new_call(Server.people.take_off(account_of(team.caterer, "Ada"))),
    ])
    expect statuses.sorted() == [200, 400, 400]
    expect (seen_party(team.caterer, wedding).value.stage == :upcoming) == (statuses[0] == 200)
  })
}

test "putting a party back races an approval of an earlier yes, which never goes through" {
  play(() => {
    (team, wedding) = wedding_for(["Ada"])
    team.agree(wedding, "Bisi")
    approving = Server.handovers.approve(team.place(wedding))
    team.call_off(wedding)
    won = race([
      team.caterer.new_call(Server.parties.put_back(seen_party(team.caterer, wedding))),
      team.caterer.new_call(approving),
    ])
    expect won == [true, false] and team.holders(wedding) == ["Ada"]
  })
}
