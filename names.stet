// The names of things on the line. Each has its own type, so that two can't be swapped.

pub type Slot = Int where it >= 0
pub type PartNumber = distinct Text where is_name(it)
pub type FeederId = distinct Text where is_name(it)
pub type ReelId = distinct Text where is_name(it)

// Names are compared exactly, so one can't hold what a person wouldn't see, such as a space at its
// end. A semicolon is what separates them on labels, on the wire and in a list of alternates.
fn is_name(text: Str) -> Bool {
  claim result == spells_a_name(text)

  not text.is_empty()
    and not text.starts_with(" ")
    and not text.ends_with(" ")
    and text.bytes.all(byte => byte is ' '..='~' and byte != ';')
}

pub spec fn spells_a_name(bytes: [u8]) -> Bool {
  bytes.size > 0
    and bytes[0] != ' '
    and bytes[bytes.size - 1] != ' '
    and every byte in bytes { ' ' <= byte <= '~' and byte != ';' }
}

test is_name {
  "LT1761ES5-3.3#TRMPBF" => true
  "LG R971-KN-1"         => true
  "BAV99,215"            => true
  ""                     => false
  " R10K"                => false
  "R10K "                => false
  "R10K;R22K"            => false
  "R10K\t1"              => false
  "R10\u{212a}"          => false
}
