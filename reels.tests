const sample = Reel { part: "R10K", id: "REEL-1", quantity: 5000 }

test "a label gives its reel's part, id and quantity" {
  expect Reel.from_label("R10K;REEL-1;5000;92") == sample
}

test "a label's names keep their case, their inner spaces and their leading zeros" {
  label = check_digits.line_of(["r10K  b", "007a", "0050"])
  expect Reel.from_label(label) == Reel { part: "r10K  b", id: "007a", quantity: 50 }
}

test "a label reads back as it was printed" (quantity: Quantity) {
  reel = Reel { part: each<PartNumber>("A", "LG R971-KN-1", "BAV99,215"), id: "~!", quantity }
  expect Reel.from_label(reel.label()) == reel
}

test "every other pair of check digits is refused" {
  for digits in 0..100 {
    if digits == 92 { continue }
    expect Reel.from_label("R10K;REEL-1;5000;{digits.zero_pad(2)}") fails :wrong_check_digits
  }
}

test "a label that's cut short is refused" {
  label = sample.label()
  for size in 0..label.size { expect Reel.from_label(label.bytes[..size]) fails _ }
}

test "right check digits don't make a label of something else" {
  fields = each(
    "R10K;5000",
    "R10K;REEL-1;5000;LOT-9",
    ";REEL-1;5000",
    "R10K ;REEL-1;5000",
    "R10K;;5000",
    "R10K;REEL-1;",
    "R10K;REEL-1;-5",
    "R10K;REEL-1;5k",
    "R10K;REEL-1;9223372036854775808",
  )

  expect Reel.from_label(check_digits.line_of([fields])) fails :not_a_label
}
