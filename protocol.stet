// The line's protocol. Each message is one line with check digits, as a label is.
//
//     WHO;7;NN            asks who is in slot 7
//     FEEDER;F-100;7;NN   is the feeder's id, and the slot that it says it's in
//     EMPTY;NN            says that no feeder is there

import ./check_digits
import ./feeders { FeederHost }
import ./names { FeederId, Slot }
import ./releases { Identity }

// The longest that a message may be, with its line ending.
pub const max_message_bytes = 1024

pub fn request(slot: Slot) -> Text {
  claim asks_about(result, slot)

  "{check_digits.line_of(["WHO", "{slot}"])}\n"
}

// Reads a reply that has no line ending.
pub fn parse_reply(line: [u8]) -> FeederHost.identify {
  claim check_digits.is_intact(line) or result is :garbled
  claim if result is :found(identity) { identifies(line, identity) }
  claim every identity: Identity {
    if identifies(line, identity) { result == :found(identity) }
  }

  claim (result is :empty) == says_empty(line)

  fields = check_digits.fields_of(line) else return :garbled
  match fields {
    ["FEEDER", feeder, slot] => :found(Identity {
      feeder: FeederId.of(feeder) else return :garbled,
      slot: slot.bytes.parse_digits(10) else return :garbled,
    })
    ["EMPTY"] => :empty
    else => :garbled
  }
}

pub spec fn asks_about(message: [u8], slot: Slot) -> Bool {
  message.strip_suffix("\n") is some(line)
    and check_digits.is_line(line)
    and check_digits.fields_in(line) is [word, number]
    and word == "WHO"
    and number.parse_digits(10) == slot
}

// The line has right check digits, and spells exactly this feeder's id and slot.
pub spec fn identifies(line: [u8], identity: Identity) -> Bool {
  check_digits.is_line(line)
    and check_digits.fields_in(line) is [word, feeder, slot]
    and word == "FEEDER"
    and feeder == Text(identity.feeder).bytes
    and slot.parse_digits(10) == identity.slot
}

pub spec fn says_empty(line: [u8]) -> Bool {
  check_digits.is_line(line) and check_digits.fields_in(line) is [word] and word == "EMPTY"
}
