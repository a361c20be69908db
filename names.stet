// The names of things on the line. Each has its own type, so that two can't be swapped.

pub type Slot = Int where it >= 0
pub type PartNumber = distinct Text where is_name(it)
pub type FeederId = distinct Text where is_name(it)
pub type ReelId = distinct Text where is_name(it)

// Names are compared exactly, so one can't hold what a person wouldn't see, such as a space at its
// end. A semicolon is what separates them on labels, on the wire and in a list of alternates.
fn is_name(text: Str) -> Bool {
  not text.is_empty()
    and not text.starts_with(" ")
    and not text.ends_with(" ")
    and text.bytes.all(byte => byte is ' '..='~' and byte != ';')
}

test is_name {
  "LT1761ES5-3.3#TRMPBF" => true
  "LG R971-KN-1"         => true
  "BAV99,215"            => true
  ""                     => false
  " R10K"                => false
  "R10K "                => false
  "R10K;R22K"            => false
  "R10K\t1"              => false
  "R10\u{212a}"          => false
}
