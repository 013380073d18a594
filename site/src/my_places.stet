// A server's first screen.
import ../../src/shown { PlaceView }
import ./party_parts { Ticket }

pub view MyPlaces(places: List<PlaceView>) {
  <title>"My places"</title>
  <h1>"My places"</h1>
  if places.is_empty() {
    <p class="empty">"You aren't booked for any party just now."</p>
  }
  for place in places {
    <Ticket party={place.party}>
      if place.party.stage is :called_off {
        "Called off. You needn't come."
      } else {
        "You're responsible for this place."
      }
    </Ticket>
  }
}
