// A caterer and her servers, for scenes to start from. Everyone is known by their name.
import calls { Seen }
import test_tabs { BrowserTab, css }
import server/scenarios { TestClient }
import ./account { signed_in }
import ./parties { Plan }
import ./people { invited }
import ./attendance
import ./place { Mark }
import ./shown { PlaceView }
import ./bookings

pub data Team { caterer: TestClient, servers: Map<Text, (TestClient, Text)> }

pub fn Team.new(names: [Str]) -> Team {
  var servers = Map<Text, (TestClient, Text)>()
  for name in names { servers[name] = invited(name) }
  Team { caterer: signed_in("caterer"), servers }
}

pub fn Team.client(self, name: Str) -> TestClient { (@servers.get(name) else never).0 }
pub fn Team.id(self, name: Str) -> Text { (@servers.get(name) else never).1 }

// Adds a party, books these servers for it, and returns its id.
pub fn Team.party(self, plan: Plan, booked: [Str]) -> Text {
  id = @caterer.send(Server.parties.add(plan))
  @caterer.send(Server.bookings.book(id, booked.map(name => @id(name))))
  id
}

// A party's first place, as it is now.
pub fn Team.place(self, party_id: Str) -> Seen<PlaceView> {
  Seen.of(@caterer.send(Server.parties.get(party_id)).places[0])
}

pub fn Team.holders(self, party_id: Str) -> List<Text> {
  @caterer.send(Server.parties.get(party_id)).places.map(it => it.holder.name)
}

pub fn Team.mark(self, party_id: Str, mark: Mark?) {
  @caterer.send(Server.attendance.set_mark(@place(party_id), mark))
}

// Chooses someone in the dialog that's open.
pub fn pick(tab: BrowserTab, name: Str) { tab.click(css("[role=option] .name", text: name)) }
