import calls { Edit, Seen }
import server/access_test { Customer }
import server/request_search
import server/scenarios { anonymous, move_clock }
import server/two_worlds
import ./account { address_of, joined, signed_in }
import ./attendance
import ./contacts { Contact }
import ./main { play }
import ./parties { plan }
import ./people { account_of, invited }
import ./team { Team }

with scenarios

// This fails if a user can see or change what's another's, or use what's only for a caterer. It
// finds each export by itself.
test "each route keeps users apart" {
  set_time_limit(5m)
  access_test.run(play, set_up_users, [
    :shared("/_calls/account/join"),
    :shared("/_calls/reset/*"),
    :shared_reply("/_calls/places/candidates"),
    :shared_input("/_calls/handovers/offer", "stand_in_id"),  // Anyone on the list can be asked.
  ])
}

// A 500 here would mean that a mutation relies on a rule to stop it, and gives no reason of its
// own. The search notes four steps that it can't save, and drawn_requests.tests has those.
test "no request breaks a rule" (seed: request_search.Seed) {
  set_time_limit(20m)

  // Setting a password takes a mailed code, which the search would spend a long time guessing at.
  request_search.run(play, seed, set_up_search, except: ["POST /_calls/reset/set_password"])
}

// This plays a scene twice, changing only a secret, and fails if any route then sends an outsider
// something different.
test "only a caterer can tell what a server's email address is" {
  set_time_limit(5m)
  two_worlds.run(play, worlds => {
    (caterer, (bisi, _)) = (signed_in("caterer"), invited("Bisi"))
    _ = worlds.secretly_either(
      owner: caterer,
      outsiders: [bisi, anonymous()],
      () => caterer.post_call(Server.people.invite("Ada", "ada@example.com", :server)),
      () => caterer.post_call(Server.people.invite("Ada", "obi@example.com", :server)),
    )

    // The test can't make up these calls by itself.
    wedding = plan("Wedding", 6)
    _ = bisi.post_call(Server.parties.add(wedding))
    _ = bisi.post_call(Server.parties.update("wedding", Edit.of(wedding, wedding)))
  })
}

test "another server can't tell what someone's phone number is" {
  set_time_limit(5m)
  two_worlds.run(play, worlds => {
    team = Team(["Ada", "Bisi"])
    wedding = team.party(plan("Wedding", 6), ["Ada"])
    team.pass(wedding, "Bisi")
    team.offer(wedding, "Ada")
    team.withdraw(wedding)
    (ada, blank) = (team.client("Ada"), Contact { name: "Ada", phone: "" })
    _ = worlds.secretly(
      owner: ada,
      outsiders: [team.client("Bisi"), joined("Mallam"), anonymous()],
      () => ada.post_call(Server.contacts.update(none, Edit.of(blank, Contact {
        ..blank,
        phone: "0803 555 0100",
      }))),
    )
  })
}

// This is called twice on one server. Each "customer" is a pair of servers. It leaves a row for
// each of the caterer's calls to work on, and sends as few of those as it can, since one that has
// been sent can't be tried again.
fn set_up_users(name: Str) -> Customer {
  // The test copies the first invitation and the first booking, and these work any number of times.
  // The invitation is a caterer's, since the test would book a server or call them in.
  office = signed_in("caterer")
  office.send(Server.people.invite("new-{name}", address_of("new-{name}"), :caterer))
  _ = Team([]).party(plan("{name}'s feast", 9), [])

  // Without these, it runs out of servers to give a place to, or to take off the list.
  for spare in ["a-{name}", "b-{name}", "c-{name}"] {
    office.send(Server.people.invite(spare, address_of(spare), :server))
  }

  // A caterer is rightly mailed about both pairs, so her address mustn't look like one pair's data.
  (friend, partner) = ("friend-{name}", "partner-{name.first_bytes(1)}")
  (team, signed_out) = (Team([name, friend]), joined("old-{name}"))
  (caterer, (leaver, _)) = (copy team.caterer, invited(partner, :caterer))
  expect signed_out.post("/_calls/sign_out", "").status() == 204

  wedding = edited_party(team, name)
  team.offer(wedding, friend)
  team.withdraw(wedding)
  team.offer(wedding, friend)
  team.decline(wedding, friend)
  _ = offered_party(team, name, day: 7)
  _ = team.accept(offered_party(team, name, day: 8), friend)

  _ = lapsing_party(team, name, from: 18)
  dinner = lapsing_party(team, name, from: 19)
  _ = begun_party(team, name)
  customer = as_customer(team, name)
  leaving = caterer.new_call(Server.people.take_off(account_of(caterer, partner)))

  // This leaves a step to take back. It only works once, and the test only has this pair try it
  // first if nothing is sent after it, not even a read.
  team.came_instead(dinner, of: name)

  Customer {
    ..customer,
    refused: [(signed_out, "/_calls/account/me")],
    leavers: [(leaver, leaving)],
  }
}

// The search sends these calls again, singly or in order, on the server that they've set up. Each
// has to match the row as its sender saw it.
fn set_up_search(name: Str) -> Customer {
  (friend, spare) = ("friend-{name}", "spare-{name}")
  team = Team([name, friend])
  caterer = team.caterer

  // This comes before the clock moves. A replay doesn't move it, and once it has seen a party that
  // was upcoming come back as begun, it sends every party as begun.
  pass_around(team, name)

  caterer.send(Server.people.invite(spare, address_of(spare), :server))
  team.take_off(spare)
  team.admit(spare)

  // Each step of the day is undone, though only those that take no view can be sent again.
  tea = lapsing_party(team, name, from: 18)
  lunch = begun_party(team, name)
  team.mark(lunch, :came)
  team.mark(lunch, none)
  _ = caterer.send(Server.attendance.mark_rest(lunch, [team.place(lunch).value.id]))
  team.mark(lunch, none)
  team.call_in(lunch, friend)
  team.take_back(lunch, friend)
  team.came_instead(tea, of: name)
  team.take_back(tea, friend)

  // This leaves a yes that's waiting, for other requests to disturb.
  _ = team.accept(offered_party(team, name, day: 7), friend)
  as_customer(team, name)
}

// Takes every step that comes before a party. It ends called off, so that a replay can book the
// same server for a new party at that time, and take them all again.
fn pass_around(team: Team, name: Str) {
  (caterer, friend, wedding) = (team.caterer, "friend-{name}", edited_party(team, name))
  team.remove(wedding)
  team.book(wedding, [name])
  team.agree(wedding, friend)
  team.refuse(wedding)
  team.agree(wedding, friend)
  team.withdraw(wedding)
  team.agree(wedding, friend)
  team.decline(wedding, friend)
  team.agree(wedding, friend)
  team.approve(wedding)
  team.give_to(wedding, name)
  team.agree(wedding, friend)
  team.call_off(wedding)
  team.put_back(wedding)
  team.call_off(wedding)
}

fn early_day(name: Str) -> Int {
  if name == access_test.names[0] { 2 } else { 4 }
}

fn begun_party(team: Team, name: Str) -> Text {
  id = team.party(plan("{name}'s lunch", early_day(name)), [name])
  move_clock(48h)
  id
}

// The friend's yes here lapses when `begun_party` moves the clock.
fn lapsing_party(team: Team, name: Str, from: Int) -> Text {
  id = team.party(plan("{name}'s tea", early_day(name), from: from, until: from + 1), [name])
  team.agree(id, "friend-{name}")
  id
}

fn edited_party(team: Team, name: Str) -> Text {
  wedding = plan("{name}'s wedding", 6)
  id = team.party(wedding, [name])
  _ = team.caterer.send(Server.parties.update(id, Edit.of(wedding, wedding)))
  id
}

fn offered_party(team: Team, name: Str, day: Int) -> Text {
  id = team.party(plan("{name}'s naming", day), [name])
  team.offer(id, "friend-{name}")
  id
}

// This ends a set-up, since changing a password signs the team's client out.
fn as_customer(team: Team, name: Str) -> Customer {
  blank = team.client(name).send(Server.contacts.get(none))
  _ = team.client(name).send(Server.contacts.update(team.id(name), Edit.of(blank, blank)))
  changing = Server.account.change_password("a-password", "a-password")
  renewed = team.client(name).with_login(team.client(name).post_call(changing))
  Customer {
    people: [renewed, team.client("friend-{name}")],
    staff: [copy team.caterer],
    staff_only: [
      "/_calls/people/* /_calls/parties/* /_calls/bookings/* /_calls/attendance/*",
      "/_calls/desk/* /_calls/handovers/approve /_calls/handovers/refuse /_calls/late_steps/*",
    ],
  }
}
