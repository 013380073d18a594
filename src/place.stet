// A place, as it's saved: one server's job at one party.
import server/store

pub table Mark | label: Str {
  came         | "Came"
  no_show      | "No-show"
}

// `holder_id` is the one person who is responsible. There's no way to write a place with nobody in
// it, or with two.
pub data Place { party_id: Text, holder_id: Text, mark: Mark? = none }

pub data PlaceIndexes {
  party: store.Index<Text>,
  holder: store.Index<Text>,
  party_and_holder: store.Index<(Text, Text)>,
  marked: store.Index<Text>,  // by party
  came: store.Index<Text>,    // by holder
  missed: store.Index<Text>,  // by holder
}

pub PlaceIndexes is store.Indexes<Text, Place> {
  fn add_keys(edit self, _id: Text, saved: Place) {
    @party.add(saved.party_id)
    @holder.add(saved.holder_id)
    @party_and_holder.add((saved.party_id, saved.holder_id))

    mark = saved.mark else return
    @marked.add(saved.party_id)
    if mark is :came { @came.add(saved.holder_id) } else { @missed.add(saved.holder_id) }
  }
}
