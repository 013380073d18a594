import random
import server/scenarios { Checkpoint, checkpoint, kill, last_as_reply, set_peer, start, wait }
import ./account { address_of }
import ./bookings
import ./main { play }
import ./parties { plan }
import ./people { account_of, invited }
import ./team { Team }
import ./place

with scenarios

// The first line of each mail.
pub fn mail_to(name: Str, since: Checkpoint) -> List<Text> {
  since.outgoing_calls("MAIL {address_of(name)}").map(it => Text(it.body.lines()[0]))
}

test "each step of a handover is mailed to those who didn't take it" {
  play(() => {
    team = Team(["Ada", "Bisi", "Chidi"])
    since = checkpoint()
    team.pass(team.party(plan("Wedding", 6), ["Ada"]), "Bisi")
    wait(10s)
    expect mail_to("Bisi", since).sorted()
      == ["Ada asked you to stand in.", "The caterer approved, and you took over from Ada."]
    expect mail_to("caterer", since)
      == ["Bisi agreed to stand in for Ada, if the caterer approves."]
    expect mail_to("Ada", since).size == 3 and mail_to("Chidi", since).is_empty()
    expect since.outgoing_calls("MAIL ada@example.com")[0].body
      .contains("Sat 6 Mar 2027, 12pm to 6pm")
  })
}

test "a no-show is mailed to them and their sponsor, but a mark of Came or a cleared one isn't" {
  play(() => {
    team = Team(["Ada", "Bisi"])
    lunch = team.build_record("Ada", "Bisi", [:came])[0]
    wait(10s)
    since = checkpoint()
    for mark in [some(place.Mark.no_show), none, some(place.Mark.came)] { team.mark(lunch, mark) }
    wait(10s)
    expect mail_to("Ada", since) == ["The caterer marked Bisi as a no-show."]
    expect mail_to("Bisi", since) == ["The caterer marked you as a no-show."]
  })
}

test "mail waits out a relay that's down, and a restart" {
  play(() => {
    team = Team(["Ada"])
    set_peer("smtp", :down)
    _ = team.party(plan("Wedding", 6), ["Ada"])
    wait(5s)
    kill()
    set_peer("smtp", :ok)
    since = checkpoint()
    start([])
    wait(2m)
    expect mail_to("Ada", since) == ["The caterer booked you."]
  })
}

test "no news goes to an address whose invitation hasn't been accepted" {
  play(() => {
    team = Team([])
    team.caterer.send(Server.people.invite("Ada", "ada@example.com", :server))
    wait(10s)
    (since, ada) = (checkpoint(), account_of(team.caterer, "Ada"))
    team.caterer.send(Server.bookings.book(team.party(plan("Wedding", 6), []), [ada.value.id]))
    wait(10s)
    expect mail_to("Ada", since).is_empty()
  })
}

// The last mail to reach someone, for a scene in which they've been sent at least one.
fn last_mail_to(name: Str, since: Checkpoint) -> Text {
  Text(last_as_reply(since.outgoing_calls("MAIL {address_of(name)}")).body)
}

test "a booking whose mail was held up doesn't send someone to a place that has gone" {
  play(() => {
    team = Team(["Ada"])
    set_peer("smtp", :down)
    wedding = team.party(plan("Wedding", 6), ["Ada"])
    wait(30m)
    set_peer("smtp", :ok)
    since = checkpoint()
    team.remove(wedding)
    wait(20m)
    expect mail_to("Ada", since) == ["The caterer no longer needs you.", "The caterer booked you."]
    expect last_mail_to("Ada", since).contains("As we send this, you aren't booked for that party.")
  })
}

test "whatever the relay does, each server's last mail says whether they're due" {
  var dice = random.new(each(1..=8))
  play(() => {
    team = Team(["Ada", "Bisi", "Chidi"])
    since = checkpoint()
    wedding = team.party(plan("Wedding", 6), ["Ada"])
    for _ in 0..8 {
      set_peer("smtp", if dice.below(2) == 0 { :down } else { :ok }, optional: true)
      others = team.servers.keys().filter(it => not team.holders(wedding).has(it))
      name = others[dice.below(others.size)]
      match dice.below(3) {
        0 => team.pass(wedding, name)
        1 => team.give_to(wedding, name)
        else => {
          team.remove(wedding)
          team.book(wedding, [name])
        }
      }

      wait(1m * dice.below(4))
    }

    set_peer("smtp", :ok, optional: true)
    is_called_off = dice.below(4) == 0
    if is_called_off { team.call_off(wedding) }

    wait(30m)
    for name in team.servers.keys().filter(it => not mail_to(it, since).is_empty()) {
      is_due = team.holders(wedding).has(name) and not is_called_off
      expect last_mail_to(name, since).contains("you're booked for that party") == is_due
      expect last_mail_to(name, since).contains("you aren't booked for that party") != is_due
    }
  })
}

test "a mail that's slow to go isn't overtaken by the next one to that person" {
  play(() => {
    team = Team(["Ada"])
    set_peer("smtp", :slow(5s))
    since = checkpoint()
    wedding = team.party(plan("Wedding", 6), ["Ada"])
    wait(1s)
    set_peer("smtp", :ok)
    team.remove(wedding)
    wait(1m)
    calls = since.outgoing_calls("MAIL ada@example.com")
    expect calls.size == 2 and calls[1].at - calls[0].at >= 5s.ms()
  })
}

test "a handover's mail that was held up doesn't go to someone who is no longer a caterer" {
  play(() => {
    (team, _) = (Team(["Ada", "Bisi"]), invited("Kemi", :caterer))
    wedding = team.party(plan("Wedding", 6), ["Ada"])
    team.offer(wedding, "Bisi")
    set_peer("smtp", :down)
    _ = team.accept(wedding, "Bisi")
    kemi = account_of(team.caterer, "Kemi")
    team.caterer.send(each(Server.people.admit(kemi, :server), Server.people.take_off(kemi)))
    since = checkpoint()
    set_peer("smtp", :ok)
    wait(20m)
    expect mail_to("Kemi", since).is_empty() and mail_to("caterer", since).size == 1
  })
}
