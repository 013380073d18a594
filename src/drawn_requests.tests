// Sends drawn requests for the four steps that the search in access.tests can't save. It replays
// views whose revisions have passed, while this reads the screens before each request. So it sends
// fresh views as well as stale and forged ones, and sends them as anyone.
import calls { Seen }
import random { Rng }
import sim
import server/scenarios { Call, TestClient, anonymous, kill, move_clock, start }
import ./account { joined, signed_in }
import ./attendance
import ./late_steps
import ./main { play }
import ./parties { plan }
import ./people { Account }
import ./place { Mark }
import ./roles { Role }
import ./shown { PlaceView }
import ./team { Team }

// Taking back is here so that a stand-in can come instead again.
type Step = set_mark | came_instead | take_back | take_off | admit

fn one_of<T: Copy>(edit dice: Rng, items: [T]) -> T { items[dice.below(items.size)] }

// All that these steps can change.
data Screens { places: List<PlaceView>, accounts: List<Account> }

fn Screens.new(caterer: TestClient, party_ids: [Text]) -> Screens {
  Screens {
    places: party_ids.flat_map(id => caterer.send(Server.parties.get(id)).places),
    accounts: caterer.send(Server.people.list()).map(it => it.account),
  }
}

fn Screens.draw_place(self, edit dice: Rng) -> PlaceView {
  (place, other) = (one_of(edit dice, @places), one_of(edit dice, @places))
  match dice.below(20) {
    0 => PlaceView { ..place, id: other.id }
    1 => PlaceView { ..place, id: "" }
    2 => PlaceView { ..place, party: other.party }
    3 => PlaceView { ..place, holder: other.holder }
    4 => PlaceView { ..place, offer: other.offer, mark: other.mark }
    5 => PlaceView { ..place, revision: place.revision + 1 }
    else => place
  }
}

// The first caterer reads the screens, so only she may ask to change her account.
fn Screens.draw_account(self, edit dice: Rng, sender: Str) -> Account {
  accounts = @accounts.filter(it => it.name != "Caterer" or sender == "Caterer")
  (account, other) = (one_of(edit dice, accounts), one_of(edit dice, accounts))
  match dice.below(16) {
    0 => Account { ..account, id: other.id }
    1 => Account { ..account, id: "" }
    2 => Account { ..account, status: other.status }
    3 => Account { ..account, revision: account.revision + 1 }
    else => account
  }
}

data Request { step: Step, place: PlaceView, mark: Mark?, account: Account, role: Role }

fn Screens.draw_request(self, edit dice: Rng, sender: Str) -> Request {
  Request {
    step: one_of(edit dice, Step.all[..] + [Step.came_instead]),
    place: @draw_place(edit dice),
    mark: one_of(edit dice, [none, none, some(Mark.came), some(Mark.no_show)]),
    account: @draw_account(edit dice, sender),
    role: one_of(edit dice, [Role.server, Role.server, Role.caterer]),
  }
}

fn Request.call_by(self, user: TestClient) -> Call {
  (place, account) = (Seen.of(@place), Seen.of(@account))
  match @step {
    :set_mark => user.new_call(Server.attendance.set_mark(place, @mark))
    :came_instead => user.new_call(Server.late_steps.came_instead(place))
    :take_back => user.new_call(Server.late_steps.take_back(place))
    :take_off => user.new_call(Server.people.take_off(account))
    :admit => user.new_call(Server.people.admit(account, @role))
  }
}

fn Request.is_fresh(self, now: Screens) -> Bool {
  if @step is (:take_off | :admit) { now.accounts.has(@account) } else { now.places.has(@place) }
}

// Sends some requests, and returns the steps that changed something.
fn send_drawn(team: Team, party_ids: [Text], edit dice: Rng, count: Int) -> List<Step> {
  var senders = Map.of(team.servers.keys(), name => (name, team.client(name)))
  senders["Visitor"] = anonymous()
  senders["Caterer"] = team.caterer

  var moments: List<Screens> = [Screens(team.caterer, party_ids)], saved = List<Step>()
  for _ in 0..count {
    before = copy (moments.last() else never)
    sender = if dice.below(4) == 0 { one_of(edit dice, senders.keys()) } else { "Caterer" }
    shown = if dice.below(5) == 0 { one_of(edit dice, moments) } else { copy before }
    request = shown.draw_request(edit dice, sender)
    status = request.call_by(senders.get(sender) else never).send().status()
    after = Screens(team.caterer, party_ids)
    if status == 200 {
      expect before.accounts.any(it => it.name == sender and it.status == :caterer)
      expect request.is_fresh(before)
    } else {
      expect status is (400 | 401 | 403 | 404 | 409) and after == before
    }

    if after != before { saved.push(request.step) }
    moments.push(after)
  }

  saved
}

// Puts everyone back on the list as a server, and plans two parties that overlap. Dayo and Efe are
// each asked to stand in at one, and usually accept.
fn plan_day(edit team: Team, day: Int, edit dice: Rng) -> List<Text> {
  for name in team.servers.keys() {
    team.admit(name)
    team.servers[name] = (signed_in(name), team.id(name))
  }

  wedding = team.party(plan("Wedding", day), ["Ada", "Bisi"])
  naming = team.party(plan("Naming", day, from: 13, until: 21), ["Chidi"])
  for (id, stand_in) in [(copy wedding, "Dayo"), (copy naming, "Efe")] {
    team.offer(id, stand_in)
    if dice.below(5) > 0 { _ = team.accept(id, stand_in) }
  }

  if dice.below(5) == 0 { team.call_off(naming) }
  [wedding, naming]
}

test "no drawn request breaks a rule, and only a caterer's fresh one is saved" (seed: sim.Seed)
    with scenarios {
  set_time_limit(5m)
  var dice = random.new(seed)
  play(() => {
    var team = Team(["Ada", "Bisi", "Chidi", "Dayo", "Efe"]), saved = List<Step>()
    _ = joined("Mallam")
    for day in 1..=8 {
      party_ids = plan_day(edit team, day, edit dice)
      saved += send_drawn(team, party_ids, edit dice, count: 6)
      move_clock(3h)
      saved += send_drawn(team, party_ids, edit dice, count: 25)
      if dice.below(2) == 0 {
        kill()
        start([])
      }

      // The clock is set back to before the parties, and then goes on to the next morning.
      move_clock(0h - 2h)
      saved += send_drawn(team, party_ids, edit dice, count: 6)
      move_clock(23h)
    }

    // Otherwise the run was too quiet to have tested them.
    expect [Step.set_mark, :came_instead, :take_off, :admit].filter(it => not saved.has(it)) == []
  })
}
