// These digits were worked out apart from this code.
test line_of {
  ["R10K", "REEL-1", "5000"] => "R10K;REEL-1;5000;92"
  ["WHO", "7"]               => "WHO;7;21"
}

type Printable = u8 where ' ' <= it <= '~' and it != ';'

test "a line gives back its fields" (first: List<Printable>, second: List<Printable>) {
  a = first.map(byte => u8(byte)).utf8_lossy()
  b = second.map(byte => u8(byte)).utf8_lossy()
  expect fields_of(line_of([a, b])) == [a, b]
}

test "swapping any two neighbors is caught" {
  line = line_of(["RC0603FR-0710KL", "REEL-0123456789", "5000"])
  for at in 1..line.size {
    var swapped = copy line.bytes
    swapped.swap(at - 1, at)
    expect (fields_of(swapped) is none) == (swapped != line.bytes)
  }
}

test "the digits have to be a field of their own" {
  expect has_right_digits("WHO;735")
  expect fields_of("WHO;735") is none
}
