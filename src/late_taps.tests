// A tap that the network holds up while other people change things, and change them back.
import calls { Seen }
import random { Rng }
import test_tabs { BrowserTab, css }
import server/scenarios { move_clock, wait }
import ./attendance
import ./bookings
import ./desk
import ./handovers
import ./late_steps
import ./main { play }
import ./parties { plan, seen_party }
import ./people { Account, account_of, invited }
import ./shown { PlaceView }
import ./team { Team }
import ./timing { hold_up }
import ./wedding { back_on, called_off, wedding_for }

with scenarios

const changed = "That didn't go through, because this has changed since you saw it. Please check it and try again."

test "a yes that's held up while the party is moved and moved back is refused" with test_tabs {
  play(() => {
    (team, is_trusted) = (Team(["Ada", "Bisi"]), each(true, false))
    if is_trusted { _ = team.build_record("Ada", "Bisi", [:came, :came, :came]) }
    wedding = team.party(plan("Wedding", 6), ["Ada"])
    team.offer(wedding, "Bisi")
    bisi = team.client("Bisi").open_tab("/")
    hold_up(bisi, "Accept Wedding", () => {
      for day in [7, 6] { team.replan(wedding, plan("Wedding", day)) }
    })

    expect team.holders(wedding) == ["Ada"]
      and team.place(wedding).value.offer?.is_accepted == false
    expect team.caterer.send(Server.desk.get()).requests.is_empty() and bisi.is_visible(changed)

    bisi.click("Accept Wedding")
    if not is_trusted { team.approve(wedding) }
    expect team.roster(wedding) == ["Bisi sent by Ada: unmarked"]
  })
}

test "a yes that was on its way at the call-off is refused once the party is back on"
    with test_tabs {
  play(() => {
    team = Team(["Ada", "Bisi"])
    _ = team.build_record("Ada", "Bisi", [:came, :came, :came])
    wedding = team.party(plan("Wedding", 6), ["Ada"])
    team.offer(wedding, "Bisi")
    bisi = team.client("Bisi").open_tab("/")
    hold_up(bisi, "Accept Wedding", () => {
      team.call_off(wedding)
      team.put_back(wedding)
    })

    expect bisi.is_visible(changed)
    wait(45s)  // The page might still be sending it again.
    expect team.holders(wedding) == ["Ada"]

    bisi.click("Accept Wedding")
    expect team.roster(wedding) == ["Bisi sent by Ada: unmarked"]
  })
}

// A second caterer's screen, at the question that this button asks.
fn kemi_asked(wedding: Str, button: Str) -> BrowserTab {
  tab = invited("Kemi", :caterer).0.open_tab("/parties/{wedding}")
  tab.click(button)
  tab
}

test "a late call-off doesn't undo putting the party back on" with test_tabs {
  play(() => {
    (team, wedding) = wedding_for(["Ada", "Efe"])
    kemi = kemi_asked(wedding, "Call off")
    hold_up(kemi, "Call it off", () => {
      team.call_off(wedding)
      team.put_back(wedding)
    })

    expect team.history(wedding)[2..] == [called_off, back_on] and kemi.is_visible(changed)
    for button in ["Call off", "Call it off"] { kemi.click(button) }
    expect seen_party(team.caterer, wedding).value.stage == :called_off
  })
}

test "putting a party back on late doesn't undo a later call-off" with test_tabs {
  play(() => {
    (team, wedding) = wedding_for(["Ada", "Efe"])
    team.call_off(wedding)
    kemi = kemi_asked(wedding, "Put back on")
    hold_up(kemi, "Put it back on", () => {
      team.put_back(wedding)
      team.call_off(wedding)
    })

    expect team.history(wedding)[2..] == [called_off, back_on, called_off]
    expect kemi.is_visible(changed) and kemi.is_visible("This party was called off.")
  })
}

test "a late call-off of a party that's off by then does nothing" with test_tabs {
  play(() => {
    (team, wedding) = wedding_for(["Ada", "Efe"])
    kemi = kemi_asked(wedding, "Call off")
    hold_up(kemi, "Call it off", () => team.call_off(wedding))
    expect team.history(wedding)[2..] == [called_off]
    expect kemi.is_visible("This party was called off.") and not kemi.is_visible(changed)
  })
}

test "a late booking goes through if it's still allowed when it arrives" with test_tabs {
  play(() => {
    ((team, wedding), is_undone) = (wedding_for(["Ada", "Efe"]), each(true, false))
    kemi = invited("Kemi", :caterer).0.open_tab("/parties/{wedding}")
    kemi.type("Servers to book", "Dayo")
    kemi.click(css("[role=option]"))
    hold_up(kemi, "Book", () => {
      team.book(wedding, ["Dayo"])
      if is_undone { team.remove(wedding, of: "Dayo") }
    })

    expect team.holders(wedding) == ["Ada", "Dayo", "Efe"]
    expect team.history(wedding).count(it => it == "The caterer booked Dayo.")
      == if is_undone { 2 } else { 1 }
    expect kemi.is_visible("Dayo already has a place at that time.") != is_undone
  })
}

test "a yes that's held up isn't refused for changes to the party's other places" with test_tabs {
  play(() => {
    (team, wedding) = wedding_for(["Ada", "Efe"])
    team.offer(wedding, "Bisi")
    bisi = team.client("Bisi").open_tab("/")
    hold_up(bisi, "Accept Wedding", () => {
      team.give_to(wedding, "Dayo", of: "Efe")
      team.book(wedding, ["Chidi"])
    })

    expect bisi.is_visible("You've accepted.") and not bisi.is_visible(changed)
    expect team.caterer.open_tab("/").texts(css(".handover strong")) == ["Ada", "Bisi"]
  })
}

// ## Any tap, after any steps

type Subject = party | place | account

table Tap      | about: Subject {
  call_off     | :party
  put_back     | :party
  offer        | :place
  withdraw     | :place
  accept       | :place
  decline      | :place
  approve      | :place
  refuse       | :place
  give_to      | :place
  remove       | :place
  mark         | :place
  clear_mark   | :place
  came_instead | :place
  take_back    | :place
  take_off     | :account
  admit        | :account
  make_caterer | :account
}

// What was on the screens at one moment. The place is Ada's or Bisi's, and the account is Chidi's.
data Screens { place: PlaceView, account: Account }

fn Screens.new(team: Team, wedding: Str) -> Screens {
  Screens { place: team.place(wedding).value, account: account_of(team.caterer, "Chidi").value }
}

fn Screens.differs_from(self, other: Screens, about: Subject) -> Bool {
  match about {
    :party => @place.party != other.place.party
    :place => @place != other.place
    :account => @account != other.account
  }
}

// The right person taps on these screens. It may be refused.
fn Screens.send(self, team: Team, tap: Tap) {
  (party, place, account) = (Seen.of(@place.party), Seen.of(@place), Seen.of(@account))
  other = if @place.holder.name == "Ada" { "Bisi" } else { "Ada" }
  (caterer, holder, stand_in) = (team.caterer, team.client(@place.holder.name), team.client(other))
  reply = match tap {
    :call_off => caterer.post_call(Server.parties.call_off(party))
    :put_back => caterer.post_call(Server.parties.put_back(party))
    :offer => holder.post_call(Server.handovers.offer(place, team.id(other), ""))
    :withdraw => holder.post_call(Server.handovers.withdraw(place))
    :accept => stand_in.post_call(Server.handovers.accept(place))
    :decline => stand_in.post_call(Server.handovers.decline(place))
    :approve => caterer.post_call(Server.handovers.approve(place))
    :refuse => caterer.post_call(Server.handovers.refuse(place))
    :give_to => caterer.post_call(Server.bookings.give_to(place, team.id(other)))
    :remove => caterer.post_call(Server.bookings.remove(place))
    :mark => caterer.post_call(Server.attendance.set_mark(place, :no_show))
    :clear_mark => caterer.post_call(Server.attendance.set_mark(place, none))
    :came_instead => caterer.post_call(Server.late_steps.came_instead(place))
    :take_back => caterer.post_call(Server.late_steps.take_back(place))
    :take_off => caterer.post_call(Server.people.take_off(account))
    :admit => caterer.post_call(Server.people.admit(account, :server))
    :make_caterer => caterer.post_call(Server.people.admit(account, :caterer))
  }

  expect reply.status() < 500
}

// Sends each tap from each of the last few moments, if what it's about has changed at all since.
fn expect_late_taps_refused(team: Team, wedding: Str, moments: [Screens]) {
  for i in max(0, moments.size - 7)..moments.size {
    for tap in Tap.all {
      if moments[i..].all(it => not it.differs_from(moments[i], tap.about)) { continue }
      moments[i].send(team, tap)
      went_through = if Screens(team, wedding) == moments.last() { none } else { some(tap) }
      expect went_through == none
    }
  }
}

// Takes steps at random, each on fresh screens, and returns the taps that changed something.
fn wander(team: Team, wedding: Str, edit dice: Rng, taps: [Tap], turns: Int) -> List<Tap> {
  var moments: List<Screens> = [Screens(team, wedding)], worked = List<Tap>()
  for _ in 0..turns {
    (earlier, tap) = (Screens(team, wedding), taps.get(dice.below(taps.size + 1)))
    if tap is some(chosen) {
      earlier.send(team, chosen)
    } else if earlier.place.party.stage is :upcoming {
      team.replan(wedding, plan("Wedding", 6, until: 18 + dice.below(2)))
    }

    if Screens(team, wedding) == earlier { continue }
    if tap is some(chosen) { worked.push(chosen) }
    moments.push(Screens(team, wedding))
    expect_late_taps_refused(team, wedding, moments)
  }

  worked
}

test "no tap changes anything if what it's about has changed since, even if it has changed back" {
  set_time_limit(15m)
  var dice = random.new(each(1..=2))
  play(() => {
    team = Team(["Ada", "Bisi", "Chidi"])
    wedding = team.party(plan("Wedding", 6), ["Ada"])
    (lunch, handing_over) =
      (team.party(plan("Lunch", 1), ["Ada"]), [Tap.offer, Tap.accept, Tap.put_back])
    team.agree(lunch, "Bisi")
    move_clock(2h)

    // Removing the one place, or calling off a party that has begun, would leave nothing to do.
    beforehand = Tap.all.filter(it => it != :remove and it.about != :account) + handing_over
    on_the_day = Tap.all.filter(it => it != :call_off)
    worked = wander(team, wedding, edit dice, beforehand, turns: 250)
      + wander(team, lunch, edit dice, on_the_day, turns: 150)
    expect Tap.all.filter(it => not worked.has(it)) == [:remove]
  })
}
