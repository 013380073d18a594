// A person, as they're saved. Their email address and their role belong to their account.
import unicode

// A form shows the message that follows each `where`.
pub type Name = Text
  where not it.is_blank() and it.char_count() <= 60, "Enter a name of up to 60 characters."

// Two names are the same if they have the same key. It ignores capitals and extra spaces, but not
// tone marks or dots.
pub fn name_key(name: Str) -> Text { unicode.name_key(unicode.words(name).join(" ")) }

// This is empty if they haven't given one.
pub type Phone = Text
  where it.size <= 20 and it.bytes.all(c => c is ('0'..='9' | '+' | ' ' | '-' | '(' | ')')),
    "Enter a number such as 0803 123 4567."

// Only someone who is `listed` can hold a place. Caterers and those who have left are `unlisted`.
pub type Listing = waiting | listed | unlisted

// See `revisions.of_account` for what `revision` counts.
pub data Person { name: Name, listing: Listing, revision: Int = 0 }
