// A party, as it's saved.

pub type Title = Text
  where not it.is_blank() and it.char_count() <= 80, "Name the party, in up to 80 characters."

pub type Venue = Text
  where not it.is_blank() and it.char_count() <= 120, "Say where it is, in up to 120 characters."

pub type Note = Text where it.char_count() <= 300, "Keep this to 300 characters."
pub type Naira = Int where 0 <= it <= 1_000_000, "Enter whole naira, up to ₦1,000,000."

// Its form has just one day on it. The search for clashes relies on this limit.
pub const longest_party = 24h

pub data Party {
  title: Title,
  venue: Venue,
  starts: Moment,  // when the servers have to report
  ends: Moment,
  pay: Naira,  // for each place
  note: Note,
  is_called_off: Bool = false,
} where starts < ends <= starts + longest_party

pub type Stage = upcoming | begun | called_off

pub fn Party.stage(self, now: Moment) -> Stage {
  claim (result == :upcoming) == (not @is_called_off and now < @starts)
  claim (result == :begun) == (not @is_called_off and now >= @starts)

  if @is_called_off { :called_off } else if now < @starts { :upcoming } else { :begun }
}

// Whether an edit has changed its day, its reporting time or its closing time.
pub fn Party.is_moved_from(self, earlier: Party) -> Bool {
  @starts != earlier.starts or @ends != earlier.ends
}

// A party that's called off takes up nobody's time.
pub fn Party.overlaps(self, other: Party) -> Bool {
  not @is_called_off and not other.is_called_off and @starts < other.ends and other.starts < @ends
}
