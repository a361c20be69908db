// What a reel's label says.

import ./check_digits
import ./names { PartNumber, ReelId }

pub type Quantity = Int where it >= 0
pub data Reel { part: PartNumber, id: ReelId, quantity: Quantity }

pub type LabelError = wrong_check_digits | not_a_label

pub LabelError is Shown {
  fn text(self) -> Text {
    match self {
      :wrong_check_digits => "the label's check digits are wrong or missing"
      :not_a_label => "the scan isn't a reel's label"
    }
  }
}

// Reads a label, which is PART;REEL;QUANTITY; and then its check digits.
pub fn Reel.from_label(label: [u8]) -> Reel fails LabelError {
  claim if not check_digits.is_intact(label) { fails :wrong_check_digits }
  claim if succeeds { result.is_named_by(label) }
  claim every reel: Reel {
    if reel.is_named_by(label) { succeeds and result == reel }
  }

  fields = check_digits.fields_of(label) else fail :wrong_check_digits
  [part, id, quantity] = fields else fail :not_a_label
  Reel {
    part: PartNumber.of(part) else fail :not_a_label,
    id: ReelId.of(id) else fail :not_a_label,
    quantity: quantity.bytes.parse_digits(10) else fail :not_a_label,
  }
}

// Returns the text to print on this reel's label.
pub fn Reel.label(self) -> Text {
  claim @is_named_by(result)

  check_digits.line_of(["{@part}", "{@id}", "{@quantity}"])
}

// The label has right check digits, and spells exactly this reel's part, id and quantity.
pub spec fn Reel.is_named_by(self, label: [u8]) -> Bool {
  check_digits.is_line(label)
    and check_digits.fields_in(label) is [part, id, quantity]
    and part == Text(@part).bytes
    and id == Text(@id).bytes
    and quantity.parse_digits(10) == @quantity
}
