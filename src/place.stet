// A place, as it's saved: one server's job at one party.
import server/store

// `holder_id` is the one person who is responsible. There's no way to write a place with nobody in
// it, or with two.
pub data Place { party_id: Text, holder_id: Text }

pub data PlaceIndexes {
  party: store.Index<Text>,
  holder: store.Index<Text>,
  party_and_holder: store.Index<(Text, Text)>,
}

pub PlaceIndexes is store.Indexes<Text, Place> {
  fn add_keys(edit self, _id: Text, saved: Place) {
    @party.add(saved.party_id)
    @holder.add(saved.holder_id)
    @party_and_holder.add((saved.party_id, saved.holder_id))
  }
}
