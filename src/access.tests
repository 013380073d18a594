import calls { Edit }
import server/access_test { Customer }
import server/request_search
import server/scenarios { anonymous, move_clock }
import server/two_worlds
import ./account { joined, signed_in }
import ./contacts { Contact }
import ./main { play }
import ./parties { plan }
import ./people { account_of, invited }
import ./handovers
import ./team { Team }

with scenarios

// This fails if a user can see or change what's another's, or use what's only for a caterer. It
// finds each export by itself.
test "each route keeps users apart" {
  set_time_limit(5m)
  access_test.run(play, set_up_users, [
    :shared("/_calls/account/join"),
    :shared("/_calls/reset/*"),
    :shared_reply("/_calls/places/candidates"),
  ])
}

// A 500 here would mean that a mutation relies on a rule to stop it, and gives no reason of its
// own.
test "no request breaks a rule" (seed: request_search.Seed) {
  set_time_limit(5m)
  request_search.run(play, seed, set_up_users)
}

// This plays a scene twice, changing only a secret, and fails if any route then sends an outsider
// something different.
test "only a caterer can tell what a server's email address is" {
  set_time_limit(5m)
  two_worlds.run(play, worlds => {
    (caterer, (bisi, _)) = (signed_in("caterer"), invited("Bisi"))
    _ = worlds.secretly_either(
      owner: caterer,
      outsiders: [bisi, anonymous()],
      () => caterer.post_call(Server.people.invite("Ada", "ada@example.com", :server)),
      () => caterer.post_call(Server.people.invite("Ada", "obi@example.com", :server)),
    )
  })
}

test "another server can't tell what someone's phone number is" {
  set_time_limit(5m)
  two_worlds.run(play, worlds => {
    team = Team(["Ada", "Bisi"])
    team.pass(team.party(plan("Wedding", 6), ["Ada"]), "Bisi")
    (ada, blank) = (team.client("Ada"), Contact { name: "Ada", phone: "" })
    _ = worlds.secretly(
      owner: ada,
      outsiders: [team.client("Bisi"), joined("Mallam"), anonymous()],
      () => ada.post_call(Server.contacts.update(none, Edit.of(blank, Contact {
        ..blank,
        phone: "0803 555 0100",
      }))),
    )
  })
}

// This is called twice on one server. Each "customer" is a pair of servers, who make every call
// between them so that the test has one to copy.
fn set_up_users(name: Str) -> Customer {
  // A caterer is rightly mailed about both pairs, so her address mustn't look like one pair's data.
  (friend, partner) = ("friend-{name}", "partner-{name.first_bytes(1)}")
  (team, signed_out) = (Team([name, friend]), joined("old-{name}"))
  (caterer, (leaver, _)) = (copy team.caterer, invited(partner, :caterer))
  expect signed_out.post("/_calls/sign_out", "").status() == 204

  blank = team.client(name).send(Server.contacts.get(none))
  _ = team.client(name).send(Server.contacts.update(team.id(name), Edit.of(blank, blank)))

  wedding = plan("{name}'s wedding", 6)
  party_id = team.party(wedding, [name])
  _ = caterer.send(Server.parties.update(party_id, Edit.of(wedding, wedding)))
  team.offer(party_id, friend)
  team.client(name).send(Server.handovers.withdraw(team.place(party_id)))
  team.offer(party_id, friend)
  team.client(friend).send(Server.handovers.decline(team.place(party_id)))
  team.offer(party_id, friend)
  caterer.send(Server.handovers.refuse(team.place(party_id)))
  team.pass(party_id, friend)
  _ = team.party(plan("{name}'s naming", 7), [name, friend])
  _ = joined("new-{name}")
  caterer.send(Server.people.admit(account_of(caterer, "new-{name}"), :server))
  caterer.send(Server.people.take_off(account_of(caterer, "new-{name}")))

  lunch =
    team.party(plan("{name}'s lunch", if name == access_test.names[0] { 2 } else { 4 }), [name])
  move_clock(48h)
  team.mark(lunch, :came)

  changing = Server.account.change_password("a-password", "a-password")
  renewed = team.client(name).with_login(team.client(name).post_call(changing))
  Customer {
    people: [renewed, team.client(friend)],
    staff: [copy caterer],
    staff_only: [
      "/_calls/people/* /_calls/parties/* /_calls/bookings/* /_calls/attendance/*",
      "/_calls/desk/* /_calls/handovers/approve /_calls/handovers/refuse",
    ],
    refused: [(signed_out, "/_calls/account/me")],
    leavers: [(leaver, caterer.new_call(Server.people.take_off(account_of(caterer, partner))))],
  }
}
