// A caterer and her servers, for scenes to start from. Everyone is known by their name.
//
// Each step is taken by the right person, on a fresh screen. One that's about a place takes the
// party's first, unless `of` names its holder.
import calls { Edit, Seen }
import test_tabs { BrowserTab, css }
import server/scenarios { TestClient, checkpoint, move_clock, wait }
import ./account { signed_in }
import ./attendance { Turnout }
import ./bookings
import ./contacts { Contact }
import ./handovers { Acceptance }
import ./late_steps
import ./news_mail { mail_to }
import ./parties { Plan, seen_party }
import ./party { Note }
import ./people { account_of, invited }
import ./person { Phone }
import ./place { Mark }
import ./places
import ./records
import ./roles { Role }
import ./shown { PlaceView }

pub data Team { caterer: TestClient, servers: Map<Text, (TestClient, Text)> }

pub fn Team.new(names: [Str]) -> Team {
  var servers = Map<Text, (TestClient, Text)>()
  for name in names { servers[name] = invited(name) }
  Team { caterer: signed_in("caterer"), servers }
}

pub fn Team.client(self, name: Str) -> TestClient { (@servers.get(name) else never).0 }
pub fn Team.id(self, name: Str) -> Text { (@servers.get(name) else never).1 }

// ## The list

pub fn Team.take_off(self, name: Str) {
  @caterer.send(Server.people.take_off(account_of(@caterer, name)))
}

pub fn Team.admit(self, name: Str, role: Role = :server) {
  @caterer.send(Server.people.admit(account_of(@caterer, name), role))
}

pub fn Team.set_phone(self, name: Str, phone: Phone) {
  saved = @caterer.send(Server.contacts.get(@id(name)))
  _ = @caterer.send(Server.contacts.update(@id(name), Edit.of(saved, Contact { ..saved, phone })))
}

// ## Parties and bookings

// Adds a party, books these servers for it, and returns its id.
pub fn Team.party(self, plan: Plan, booked: [Str]) -> Text {
  id = @caterer.send(Server.parties.add(plan))
  @book(id, booked)
  id
}

pub fn Team.replan(self, party_id: Str, plan: Plan) {
  saved = @caterer.send(Server.parties.plan_of(party_id))
  _ = @caterer.send(Server.parties.update(party_id, Edit.of(saved, plan)))
}

pub fn Team.call_off(self, party_id: Str) {
  @caterer.send(Server.parties.call_off(seen_party(@caterer, party_id)))
}

pub fn Team.put_back(self, party_id: Str) {
  @caterer.send(Server.parties.put_back(seen_party(@caterer, party_id)))
}

pub fn Team.book(self, party_id: Str, names: [Str]) {
  @caterer.send(Server.bookings.book(party_id, names.map(name => @id(name))))
}

pub fn Team.give_to(self, party_id: Str, name: Str, of: Str? = none) {
  @caterer.send(Server.bookings.give_to(@place(party_id, of: of), @id(name)))
}

pub fn Team.remove(self, party_id: Str, of: Str? = none) {
  @caterer.send(Server.bookings.remove(@place(party_id, of: of)))
}

// ## Handovers

pub fn Team.offer(self, party_id: Str, to: Str, of: Str? = none, note: Note = "") {
  seen = @place(party_id, of: of)
  @client(seen.value.holder.name).send(Server.handovers.offer(seen, @id(to), note))
}

pub fn Team.withdraw(self, party_id: Str) {
  seen = @place(party_id)
  @client(seen.value.holder.name).send(Server.handovers.withdraw(seen))
}

pub fn Team.accept(self, party_id: Str, name: Str, of: Str? = none) -> Acceptance {
  @client(name).send(Server.handovers.accept(@place(party_id, of: of)))
}

pub fn Team.decline(self, party_id: Str, name: Str) {
  @client(name).send(Server.handovers.decline(@place(party_id)))
}

pub fn Team.approve(self, party_id: Str) {
  @caterer.send(Server.handovers.approve(@place(party_id)))
}

pub fn Team.refuse(self, party_id: Str) { @caterer.send(Server.handovers.refuse(@place(party_id))) }

// An offer and its yes, which is left waiting for approval.
pub fn Team.agree(self, party_id: Str, stand_in: Str, of: Str? = none, note: Note = "") {
  @offer(party_id, stand_in, of: of, note: note)
  expect @accept(party_id, stand_in, of: of) == :awaiting_approval
}

// A whole handover, with the caterer's approval if it needs that.
pub fn Team.pass(self, party_id: Str, to: Str, note: Note = "") {
  @offer(party_id, to, note: note)
  if @accept(party_id, to) is :awaiting_approval { @approve(party_id) }
}

// Has `sponsor` send `stand_in` to a party on each of the scene's first days, with these results.
// It's then Friday 5 March. Returns the parties' ids.
pub fn Team.build_record(self, sponsor: Str, stand_in: Str, marks: [Mark]) -> List<Text> {
  var ids = List<Text>()
  for day in 1..=marks.size {
    ids.push(@party(parties.plan("Day {day}", day), [sponsor]))
    @pass(ids[day - 1], stand_in)
  }

  move_clock(96h)
  for i, mark in marks { @mark(ids[i], mark) }
  ids
}

// ## On the day

pub fn Team.mark(self, party_id: Str, mark: Mark?, of: Str? = none) {
  @caterer.send(Server.attendance.set_mark(@place(party_id, of: of), mark))
}

pub fn Team.came_instead(self, party_id: Str, of: Str) {
  @caterer.send(Server.late_steps.came_instead(@place(party_id, of: of)))
}

pub fn Team.call_in(self, party_id: Str, name: Str) {
  @caterer.send(Server.late_steps.call_in(party_id, @id(name)))
}

pub fn Team.take_back(self, party_id: Str, name: Str) {
  @caterer.send(Server.late_steps.take_back(@place(party_id, of: name)))
}

// ## Reading back

// A place as the caterer sees it now.
pub fn Team.place(self, party_id: Str, of: Str? = none) -> Seen<PlaceView> {
  places_there = @caterer.send(Server.parties.get(party_id)).places
  Seen.of(places_there.first_where(it => of is not some(name) or it.holder.name == name) else never)
}

pub fn Team.holders(self, party_id: Str) -> List<Text> {
  @caterer.send(Server.parties.get(party_id)).places.map(it => it.holder.name)
}

// Each place's holder, sponsor and mark.
pub fn Team.roster(self, party_id: Str) -> List<Text> {
  @caterer.send(Server.parties.get(party_id)).places.map(it => {
    sent = if it.sponsor is some(sponsor) { " sent by {sponsor.name}" } else { "" }
    "{it.holder.name}{sent}: {it.mark?.label else "unmarked"}"
  })
}

pub fn Team.turnout(self, name: Str) -> Turnout {
  @caterer.send(Server.records.get(@id(name))).turnout
}

// Whether each of their last stand-ins came.
pub fn Team.results(self, name: Str) -> List<Bool> {
  @caterer.send(Server.records.get(@id(name))).standing.last_three
}

// A server's news, oldest first.
pub fn Team.news(self, name: Str) -> List<Text> {
  @client(name).send(Server.places.mine()).news.map(it => it.text).reversed()
}

// A party's history, oldest first.
pub fn Team.history(self, party_id: Str) -> List<Text> {
  @caterer.send(Server.parties.get(party_id)).news.map(it => it.text).reversed()
}

// Takes a step, and returns the news that it gave each server, which has to match their mail.
pub fn Team.told_by(self, step: fn()) -> List<List<Text>> {
  wait(10s)
  names = @servers.keys()
  (since, earlier) = (checkpoint(), names.map(name => @news(name).size))
  step()
  wait(10s)
  var told = List<List<Text>>()
  for i, name in names {
    told.push(@news(name)[earlier[i]..])
    expect mail_to(name, since).sorted() == told[i].sorted()
  }

  told
}

// Chooses someone in the dialog that's open.
pub fn pick(tab: BrowserTab, name: Str) { tab.click(css("[role=option] .name", text: name)) }
