expect request(7) == "WHO;7;21\n"

test "a reply says who is in the slot, or that nobody is" {
  expect parse_reply("FEEDER;F-100;7;54") == :found(Identity { feeder: "F-100", slot: 7 })
  expect parse_reply("EMPTY;55") == :empty
}

test "a reply that was damaged on the way is garbled" {
  expect parse_reply(each("FEEDER;F-101;7;54", "FEEDER;F-100;7", "EMPTY", "")) == :garbled
}

test "a reply that isn't in the protocol is garbled" {
  fields = each("WHO;7", "FEEDER;F-100", "FEEDER;;7", "FEEDER;F-100;-7", "FEEDER;F;7;8", "EMPTY;7")
  expect parse_reply(check_digits.line_of([fields])) == :garbled
}
