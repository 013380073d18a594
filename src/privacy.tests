// What's private but isn't proved so. Each scene is played twice, changing only its secret, and
// fails if any route then sends an outsider something different. access.tests has two more.
import calls { Seen }
import server/scenarios { anonymous, move_clock }
import server/two_worlds
import ./account { joined }
import ./bookings
import ./handovers
import ./main { play }
import ./parties { plan }
import ./team { Team }

with scenarios

test "nobody else can tell that a place has been offered, not even its sponsor" {
  set_time_limit(5m)
  two_worlds.run(play, worlds => {
    team = Team(["Ada", "Bisi", "Chidi", "Dayo"])
    wedding = team.party(plan("Wedding", 6), ["Ada", "Dayo"])
    team.pass(wedding, "Bisi")
    seen = team.place(wedding)
    _ = worlds.secretly(
      owner: team.client("Chidi"),
      outsiders: [team.client("Ada"), team.client("Dayo")],
      () => team.client("Bisi")
        .post_call(Server.handovers.offer(seen, team.id("Chidi"), "I'm ill.")),
    )

    // These would tell if they compared the place before asking whose it is.
    for name in ["Ada", "Dayo"] {
      _ = team.client(name).post_call(Server.handovers.withdraw(seen))
      _ = team.client(name).post_call(Server.handovers.decline(seen))
    }
  })
}

test "a note is hidden from the sponsor before its writer, and the stand-in after its reader" {
  set_time_limit(5m)
  two_worlds.run(play, worlds => {
    team = Team(["Ada", "Bisi", "Chidi", "Dayo"])
    wedding = team.party(plan("Wedding", 6), ["Ada"])
    team.pass(wedding, "Bisi")
    (seen, bisi, chidi) = (team.place(wedding), team.client("Bisi"), team.id("Chidi"))
    _ = worlds.secretly_either(
      owner: team.client("Chidi"),
      outsiders: [team.client("Ada"), team.client("Dayo")],
      () => bisi.post_call(Server.handovers.offer(seen, chidi, "Back gate")),
      () => bisi.post_call(Server.handovers.offer(seen, chidi, "Side gate")),
    )
    _ = team.accept(wedding, "Chidi")
    team.approve(wedding)
    team.offer(wedding, "Dayo")

    // This would tell if it compared Dayo's guess with the note.
    var guess = copy team.place(wedding).value
    guess.sponsors_note = "Back gate"
    _ = team.client("Dayo").post_call(Server.handovers.accept(Seen.of(guess)))
  })
}

test "another server can't tell whether a no-show is on someone's record as a sponsor" {
  set_time_limit(5m)
  two_worlds.run(play, worlds => {
    team = Team(["Ada", "Bisi", "Chidi"])
    lunch = team.party(plan("Lunch", 1), ["Ada", "Chidi"])
    team.agree(lunch, "Bisi")
    seen = team.place(lunch)
    _ = worlds.secretly_either(
      owner: team.client("Ada"),
      outsiders: [team.client("Chidi")],
      () => team.caterer.post_call(Server.handovers.approve(seen)),
      () => {
        team.caterer.send(Server.handovers.refuse(seen))
        team.caterer.post_call(Server.bookings.give_to(team.place(lunch), team.id("Bisi")))
      },
    )
    move_clock(2h)
    team.mark(lunch, :no_show)

    // Chidi comes across Ada both as a candidate and as someone who asks him to stand in.
    _ = team.party(plan("Wedding", 6), ["Chidi"])
    team.offer(team.party(plan("Naming", 7), ["Ada"]), "Chidi")
  })
}

test "someone who is waiting to join can't tell who is booked" {
  set_time_limit(5m)
  two_worlds.run(play, worlds => {
    team = Team(["Ada"])
    wedding = team.party(plan("Wedding", 6), [])
    _ = worlds.secretly(
      owner: team.client("Ada"),
      outsiders: [joined("Mallam"), anonymous()],
      () => team.caterer.post_call(Server.bookings.book(wedding, [team.id("Ada")])),
    )
  })
}
