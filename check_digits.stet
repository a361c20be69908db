// Labels and the feeder host's messages are lines of printable ASCII that end in two check digits.
//
// The modulus is a prime that's larger than the count of printable characters, which is why no
// single misread character can leave the digits right.

fn check_value(bytes: [u8]) -> Int {
  claim result == value_of(bytes)

  var value = 1
  for byte in bytes { value = (value * 10 + byte) % 97 }
  value
}

// Returns the fields as one line, with a semicolon after each and then the check digits.
pub fn line_of(fields: [Str]) -> Text {
  claim if fields.join(";").bytes.all(byte => byte is ' '..='~') { is_line(result) }
  claim fields_in(result) == fields.join(";").bytes.parts(';')

  body = "{fields.join(";")};"
  "{body}{check_value(body).zero_pad(2)}"
}

pub fn has_right_digits(line: [u8]) -> Bool {
  claim result == is_intact(line)

  if line.size < 2 or not line.all(byte => byte is ' '..='~') { return false }
  end = line.size - 2
  value = check_value(line[..end])
  Int(line[end]) == '0' + value / 10 and Int(line[end + 1]) == '0' + value % 10
}

// Returns a line's fields without its check digits, or none if those are wrong or missing.
pub fn fields_of(line: [u8]) -> List<Text>? {
  claim (result is not none) == is_line(line)
  claim if result is some(fields) {
    fields.size == fields_in(line).size and every i, field in fields { field == fields_in(line)[i] }
  }

  if not has_right_digits(line) { return none }
  body = try line[..line.size - 2].strip_suffix(";")
  (try body.utf8()).split(';').map(field => copy field)
}

spec fn value_of(bytes: [u8]) -> Int {
  claim 0 <= result < 97

  last = bytes.last() else return 1
  (value_of(bytes[..bytes.size - 1]) * 10 + last) % 97
}

pub spec fn is_intact(line: [u8]) -> Bool {
  line.size >= 2
    and (every byte in line { ' ' <= byte <= '~' })
    and (every byte in line[line.size - 2..] { '0' <= byte <= '9' })
    and value_of(line[..line.size - 2])
      == (Int(line[line.size - 2]) - '0') * 10 + (Int(line[line.size - 1]) - '0')
}

// The check digits are right, and are a field of their own.
pub spec fn is_line(line: [u8]) -> Bool {
  is_intact(line) and line.size >= 3 and line[line.size - 3] == ';'
}

// What stands between the semicolons, byte for byte, up to the check digits.
pub spec fn fields_in(line: [u8]) -> List<List<u8>> { line[..max(line.size - 3, 0)].parts(';') }

pub spec fn differs_only_at(a: [u8], b: [u8], at: Int) -> Bool {
  a.size == b.size
    and 0 <= at < a.size
    and a[at] != b[at]
    and every i in 0..a.size { i == at or a[i] == b[i] }
}

// However one character of a good line is misread, the line is no longer good.
pub proof fn one_misread_is_caught(printed: [u8], scanned: [u8], at: Int) {
  require is_intact(printed), differs_only_at(printed, scanned, at)
  claim not is_intact(scanned)

  // A misread check digit needs no step, since the bytes before it still have the old value.
  end = printed.size - 2
  if at < end and is_intact(scanned) { values_differ(printed[..end], scanned[..end], at) }
}

proof fn values_differ(a: [u8], b: [u8], at: Int) {
  require differs_only_at(a, b, at), ' ' <= a[at] <= '~', ' ' <= b[at] <= '~'
  claim value_of(a) != value_of(b)

  end = a.size - 1
  if at < end { values_differ(a[..end], b[..end], at) }
}
