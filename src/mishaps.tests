// What happens between people: two acting at once, a bad network, and a server that crashes.
import tasks
import test_tabs { css }
import server/scenarios { kill, start, wait }
import ./bookings
import ./handovers
import ./main { play }
import ./parties { plan }
import ./people { account_of }
import ./team { Team }

with scenarios

test "a withdrawal races a direct acceptance, and just one of them happens" {
  play(() => {
    team = Team(["Ada", "Bisi"])
    _ = team.build_record("Ada", "Bisi", [:came, :came, :came])
    wedding = team.party(plan("Wedding", 6), ["Ada"])
    team.offer(wedding, "Bisi")
    seen = team.place(wedding)
    racing = [
      team.client("Ada").new_call(Server.handovers.withdraw(seen)),
      team.client("Bisi").new_call(Server.handovers.accept(seen)),
    ]
    won = simulate(only: [], () => tasks.map_index(2, i => racing[i].send().status() == 200))
    expect won[0] != won[1]
    expect team.holders(wedding) == [if won[0] { "Ada" } else { "Bisi" }]
  })
}

test "an approval races a withdrawal and a change of mind, and just one of them happens" {
  play(() => {
    team = Team(["Ada", "Bisi"])
    wedding = team.party(plan("Wedding", 6), ["Ada"])
    team.offer(wedding, "Bisi")
    _ = team.accept(wedding, "Bisi")
    seen = team.place(wedding)
    racing = [
      team.caterer.new_call(Server.handovers.approve(seen)),
      team.client("Ada").new_call(Server.handovers.withdraw(seen)),
      team.client("Bisi").new_call(Server.handovers.decline(seen)),
    ]
    won = simulate(only: [], () => tasks.map_index(3, i => racing[i].send().status() == 200))
    expect won.count(it => it) == 1
    expect team.holders(wedding) == [if won[0] { "Bisi" } else { "Ada" }]
  })
}

test "an approval, a booking for the same time and leaving the list race, and just one happens" {
  set_time_limit(5m)
  play(() => {
    team = Team(["Ada", "Bisi"])
    (wedding, naming) = (team.party(plan("Wedding", 6), ["Ada"]), team.party(plan("Naming", 6), []))
    team.offer(wedding, "Bisi")
    _ = team.accept(wedding, "Bisi")
    racing = [
      team.caterer.new_call(Server.handovers.approve(team.place(wedding))),
      team.caterer.new_call(Server.bookings.book(naming, [team.id("Bisi")])),
      team.caterer.new_call(Server.people.take_off(account_of(team.caterer, "Bisi"))),
    ]
    won = simulate(only: [], () => tasks.map_index(3, i => racing[i].send().status() == 200))
    expect won.count(it => it) == 1
    expect team.holders(wedding).has("Bisi") == won[0]
      and team.holders(naming).has("Bisi") == won[1]
    expect (account_of(team.caterer, "Bisi").value.status == :left) == won[2]
  })
}

test "a place changes hands once, whatever the network does" with test_tabs {
  play(() => {
    team = Team(["Ada", "Bisi"])
    _ = team.build_record("Ada", "Bisi", [:came, :came, :came])
    wedding = team.party(plan("Wedding", 6), ["Ada"])
    team.offer(wedding, "Bisi")
    tab = team.client("Bisi").open_tab("/")
    tab.set_network(each(:lost_request(1), :lost_reply(1), :repeat(5s)))
    tab.click("Accept Wedding")
    wait(45s)
    expect tab.texts(css(".held h3")) == ["Wedding"] and not tab.screen().contains("isn't on offer")
    expect team.caterer.send(Server.parties.get(wedding)).news.size == 3
  })
}

test "a record and a pending offer both last through a restart" {
  play(() => {
    team = Team(["Ada", "Bisi"])
    _ = team.build_record("Ada", "Bisi", [:came, :came, :came])
    wedding = team.party(plan("Wedding", 6), ["Ada"])
    team.offer(wedding, "Bisi")
    kill()
    start([])
    expect team.accept(wedding, "Bisi") == :handed_over
  })
}

test "an approval is saved once, even if the server crashes or its disk fails" {
  set_time_limit(5m)
  play(() => {
    team = Team(["Ada", "Bisi"])
    wedding = team.party(plan("Wedding", 6), ["Ada"])
    team.offer(wedding, "Bisi")
    _ = team.accept(wedding, "Bisi")
    approving = Server.handovers.approve(team.place(wedding))
    same_call = team.caterer.with_header("idempotency-key", "approval")
    _ = simulate(() => same_call.post_call(approving))
    same_call.send(approving)
    expect team.holders(wedding) == ["Bisi"]
    expect team.caterer.send(Server.parties.get(wedding)).news.size == 4
  })
}
