// The rules for a sheet's columns, rows and cells.

import ./setup { Setup, header, refusal_of }

const header_with_notes = "slot,feeder,part,alternates,note\n"

fn expect_unreadable(sheet: Str, words: Str) {
  error = refusal_of(sheet)
  expect error is :unreadable(_) and "{error}".contains(words)
}

test "a sheet from a spreadsheet may have spaces, quotes and columns of its own" {
  sheet =
    "\u{feff}note,part,slot,feeder,alternates\r\nD1,\"BAV99,215\", 1 , F-1 ,A; B ;\r\n,,,,\r\n"
  expect Setup.parse(sheet).get(1)
    == SlotSetup { slot: 1, feeder: "F-1", part: "BAV99,215", alternates: ["A", "B"] }
}

test "columns of a sheet's own may share a heading" {
  setup = Setup.parse("slot,feeder,part,maker,alternates,maker\n1,F-1,R10K,Acme,R10K-B,Bolt\n")
  expect setup.get(1) == SlotSetup { slot: 1, feeder: "F-1", part: "R10K", alternates: ["R10K-B"] }
}

test "a row that's incomplete or misspelled is refused" {
  row = each("-1,F-1,A,", "one,F-1,A,", "1,,A,", "1,F-1,,", "1,F-1,A;B,", "1,F-1,A", "1,F-1,A,B,C")
  expect Setup.parse("{header}{row}\n") fails :unreadable(_)
}

test "a sheet without its alternates column is refused" {
  expect Setup.parse("slot,feeder,part,alternate\n1,F-1,A,B\n") fails :unreadable(_)
}

test "a sheet's errors say where to look" {
  expect_unreadable("{header}1,F-1,A,\n2,F-2,,\n", "line 3")
  expect_unreadable(
    "{header}1,F-1,A,\n2,F-2,BAV99,215,\n",
    "line 3 doesn't have one cell for each heading",
  )
  expect_unreadable("slot,feeder,part,alternates,part\n1,F-1,A,,B\n", "it has two part columns")
  expect_unreadable("\n", "it's empty")
  expect "{refusal_of("{header}4,F-1,A,B;\u{b5}F\n")}"
    == "an alternate for slot 4 isn't a part number"
}

test "ditto marks on two rows get the sheet refused, unless they're quoted" {
  ending = each("\n", "\r\n")
  sheet = "{header_with_notes}1,F-1,R10K,,dry pack\n2,F-2,R10K,,\"\n3,F-3,C100N,,\"\n".replace(
    "\n",
    ending,
  )
  expect_unreadable(sheet, "line 3")

  quoted = sheet.replace("\"", `""""`).replace("dry pack", `"7"" reel, dry"`)
  expect Setup.parse(quoted).slots() == [1, 2, 3]
}

test "a line break in any cell gets the sheet refused, for the line where its row begins" {
  (sheet, line) = each(
    ("{header_with_notes}1,F-1,A,,\"dry\npack\"\n2,F-2,B,,\n", 2),
    ("{header}1,F-1,A,\"B;\nC\"\n", 2),
    ("slot,feeder,part,alternates,\"the\nnote\"\n1,F-1,A,,\n", 1),
    ("slot,feeder,part,\"alter\nnates\"\n1,F-1,A,\n", 1),
    ("{header_with_notes}\n1,F-1,A,,\"dry\rpack\"\n", 3),
    // The next row's quote ends the cell that the ditto mark began, and then isn't good CSV.
    ("{header_with_notes}1,F-1,A,,\"\n2,F-2,B,,\"dry\"\n", 2),
  )

  expect_unreadable(sheet, "the row that begins on line {line} has a line break inside a cell")
}

test "a blank row is skipped, however many cells it has" {
  expect Setup.parse("{header},,\n1,F-1,A,\n,,,,\n2,F-2,B,\n").slots() == [1, 2]
  expect Setup.parse("{header},,\n,,,,\n") fails :no_slots
  expect_unreadable(
    "{header},,\n1,F-1,A,\n,,,,\n2,F-2,B\n",
    "line 5 doesn't have one cell for each",
  )
}

test "only an empty line is skipped above the headings, and a space isn't an empty cell" {
  sheet = "{header}1,F-1,R10K,R10K-B\n2,F-2,R10K,R10K-B\n"
  expect Setup.parse("\n{sheet}").slots() == [1, 2]
  expect_unreadable(",,,\n{sheet}", "it has no slot column")
  expect_unreadable("{sheet}, ,,\n", "line 4")
}

// A blank row has a Bool for each cell, which says whether that's written as "" or as nothing.
test "no blank rows below the headings change how a sheet is read" (
  blanks: List<(Size, List<Bool>)>,
) {
  var lines: List<Text> = ["1,F-1,R10K,A;B", "2,F-2,C100N,"]
  without_blanks = read_rows(header + lines.join("\n"))
  for (position, cells) in blanks {
    row = cells.map(is_quoted => if is_quoted { `""` } else { "" }).join(",")
    lines.insert(position % (lines.size + 1), row)
  }

  expect read_rows(header + lines.join("\n")) == without_blanks
}

type OwnHeading = blank | note | padded_note | near_miss

fn OwnHeading.text(self) -> Str {
  match self {
    :blank => ""
    :note => "note"
    :padded_note => " note"
    :near_miss => "parts"
  }
}

test "a sheet's own columns change nothing, unless they break a line" (
  extras: List<(Size, OwnHeading, Text)>,
) {
  var headings: List<Text> = ["slot", "feeder", "part", "alternates"]
  var cells: List<Text> = ["1", "F-1", "R10K", "A;B"]
  for (position, heading, cell) in extras {
    at = position % (headings.size + 1)
    headings.insert(at, heading.text())
    cells.insert(at, "\"{cell.replace("\"", "\"\"")}\"")
  }

  var row = cells.join(",")
  if has_line_break(row) {
    expect read_rows("{headings.join(",")}\n{row}\n") fails SetupError.unreadable(_)
    row = row.replace("\n", " ").replace("\r", " ")
  }

  expect read_rows("{headings.join(",")}\n{row}\n")
    == [SlotSetup { slot: 1, feeder: "F-1", part: "R10K", alternates: ["A", "B"] }]
}

table Note    | cell: Str    | is_whole: Bool {
  empty       | ""           | true
  plain       | "dry"        | true
  quoted      | `"7"", dry"` | true
  ditto       | `"`          | false
  opens_quote | `"dry`       | false
  ends_quote  | `reel 7"`    | false
}

// This counts lines, so that it doesn't take the csv library's word for where a row ends.
test "each line below an accepted sheet's headings is blank, or is one of the job's slots" (
  heading: Note,
  notes: List<Note?>,
  has_crlf: Bool,
) {
  var lines: List<Text> = ["slot,feeder,part,alternates,{heading.cell}"], slots = List<Slot>()
  for slot, entry in notes {
    if entry is some(note) {
      lines.push("{slot},F-{slot},R10K,,{note.cell}")
      slots.push(slot)
    } else {
      lines.push("")
    }
  }

  setup = Setup.parse(lines.join(if has_crlf { "\r\n" } else { "\n" })) catch _ {
    expect slots.is_empty() or not heading.is_whole or notes.any(note => note?.is_whole == false)
    return
  }

  expect setup.slots() == slots
}

// The tests below compare the reader with a plain one, which leaves the columns and the numbers to
// `csv.decode`, and shares none of the package's code for reading a sheet.

data PlainRow { slot: Slot, feeder: FeederId, part: PartNumber, alternates: Text }
PlainRow is csv.Csv

fn has_line_break(cell: Str) -> Bool { cell.contains("\n") or cell.contains("\r") }

fn read_plainly(sheet: Str) -> List<SlotSetup>? {
  table = csv.rows(sheet, ',') catch _ { return none }
  if table.any(cells => cells.any(cell => has_line_break(cell))) { return none }

  var filled = csv.Writer.for_programs(',')
  for at, cells in table {
    if at == 0 or cells.join("") != "" { filled.write_row(cells) }
  }

  options = csv.RecordOptions { trim_cells: true }
  var rows = List<SlotSetup>()
  for row in (csv.decode<PlainRow>(filled.take_text(), ',', options) catch _ { return none }) {
    var alternates = List<PartNumber>()
    for item in row.alternates.split(';') {
      if not item.is_blank() { alternates.push(try PartNumber.of(item.trim())) }
    }

    rows.push(SlotSetup { slot: row.slot, feeder: row.feeder, part: row.part, alternates })
  }

  rows
}

fn expect_same_reading(sheet: Str) {
  rows: List<SlotSetup>? = some(read_rows(sheet)) catch _ { none }
  expect rows == read_plainly(sheet)
}

const odd_cells: List<Text> = [
  "",
  " ",
  "7",
  "007",
  "+7",
  "-0",
  "-7",
  "7.0",
  "7.00",
  "7.000",
  "7.0000",
  "7.",
  "7.5",
  "7.0.0",
  "7e0",
  "0x7",
  "9223372036854775807",
  "9223372036854775808",
  " \t7 ",
  "r10K",
  "a  b",
  "a;B",
  " a ; ;B;",
  ";",
  "a;\u{a0};B",
  "a\u{a0}",
  "\u{b5}F",
  "\"a,b\"",
  "\"a\"\"b\"",
  "\"a\n\"",
  "\"a;\r\nb\"",
  "a\"b",
  "\"a",
  "a,b",
  "a\rb",
  "'007",
  "=1+1",
]

test "each odd cell is read as the plain reader reads it, in each column" {
  for cell in odd_cells {
    for column in 0..4 {
      var cells: List<Text> = ["1", "f-1", "r10K", "r10K-b"]
      cells[column] = cell
      expect_same_reading("{header}{cells.join(",")}\n2,F-2,C100N,\n")
    }
  }
}

// This is the one known difference. The plain reader takes it for slot 0.
expect read_rows("{header}.0,F-1,R10K,\n") fails SetupError.unreadable(_)

test "columns are found and rows are skipped as the plain reader does it" {
  headings = each(
    "slot,feeder,part,alternates,note",
    "\u{feff}note,alternates,part,feeder,slot",
    "\n part ,slot,,\tfeeder,alternates",
    "slot,feeder,part,alternates,part",
    "slot,feeder,part,alternates, part",
    "slot,feeder,Part,alternates,note",
    "slot,feeder,part,note,note",
  )

  row = each("", ",,,,", ",,,", " ,,,,", ",,,,x", "6,7,8,9", "6,7,8,9,10,11", "6,7,8,9,10")
  expect_same_reading("{headings}\r\n1,2,3,4,5\n{row}\n11,12,13,14,15")
}

test "any names are read as the plain reader reads them" (rows: List<(Slot, Text, Text, Text)>) {
  for (slot, feeder, part, alternates) in rows {
    expect_same_reading("{header}{slot},F{feeder},P,\n")
    expect_same_reading("{header}{slot},F,p{part},\n")
    expect_same_reading("{header}{slot},F,P,{alternates}\n")
  }
}
