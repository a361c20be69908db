// Compares the reader with a plain one that leaves the columns and the numbers to `csv.decode`.

data PlainRow { slot: Slot, feeder: FeederId, part: PartNumber, alternates: Text }
PlainRow is csv.Csv

fn has_line_break(cell: Str) -> Bool { cell.contains("\n") or cell.contains("\r") }

fn read_plainly(sheet: Str) -> List<SlotSetup>? {
  table = csv.rows(sheet, ',') catch _ { return none }
  if table.any(cells => cells.any(cell => has_line_break(cell))) { return none }

  var filled = csv.Writer.for_programs(',')
  for at, cells in table {
    if at == 0 or cells.join("") != "" { filled.write_row(cells) }
  }

  options = csv.RecordOptions { trim_cells: true }
  var rows = List<SlotSetup>()
  for row in (csv.decode<PlainRow>(filled.take_text(), ',', options) catch _ { return none }) {
    var alternates = List<PartNumber>()
    for item in row.alternates.split(';') {
      if not item.is_blank() { alternates.push(try PartNumber.of(item.trim())) }
    }

    rows.push(SlotSetup { slot: row.slot, feeder: row.feeder, part: row.part, alternates })
  }

  rows
}

fn expect_same_reading(sheet: Str) {
  rows: List<SlotSetup>? = some(read_rows(sheet)) catch _ { none }
  expect rows == read_plainly(sheet)
}

const header = "slot,feeder,part,alternates\n"

const odd_cells: List<Text> = [
  "",
  " ",
  "7",
  "007",
  "+7",
  "-0",
  "-7",
  "7.0",
  "7.00",
  "7.000",
  "7.0000",
  "7.",
  "7.5",
  "7.0.0",
  "7e0",
  "0x7",
  "9223372036854775807",
  "9223372036854775808",
  " \t7 ",
  "r10K",
  "a  b",
  "a;B",
  " a ; ;B;",
  ";",
  "a;\u{a0};B",
  "a\u{a0}",
  "\u{b5}F",
  "\"a,b\"",
  "\"a\"\"b\"",
  "\"a\n\"",
  "\"a;\r\nb\"",
  "a\"b",
  "\"a",
  "a,b",
  "a\rb",
  "'007",
  "=1+1",
]

test "each odd cell is read as the plain reader reads it, in each column" {
  for cell in odd_cells {
    for column in 0..4 {
      var cells: List<Text> = ["1", "f-1", "r10K", "r10K-b"]
      cells[column] = cell
      expect_same_reading("{header}{cells.join(",")}\n2,F-2,C100N,\n")
    }
  }
}

// This is the one known difference. The plain reader takes it for slot 0.
expect read_rows("{header}.0,F-1,R10K,\n") fails SetupError.unreadable(_)

test "columns are found and rows are skipped as the plain reader does it" {
  headings = each(
    "slot,feeder,part,alternates,note",
    "\u{feff}note,alternates,part,feeder,slot",
    "\n part ,slot,,\tfeeder,alternates",
    "slot,feeder,part,alternates,part",
    "slot,feeder,part,alternates, part",
    "slot,feeder,Part,alternates,note",
    "slot,feeder,part,note,note",
  )

  row = each("", ",,,,", ",,,", " ,,,,", ",,,,x", "6,7,8,9", "6,7,8,9,10,11", "6,7,8,9,10")
  expect_same_reading("{headings}\r\n1,2,3,4,5\n{row}\n11,12,13,14,15")
}

test "any names are read as the plain reader reads them" (rows: List<(Slot, Text, Text, Text)>) {
  for (slot, feeder, part, alternates) in rows {
    expect_same_reading("{header}{slot},F{feeder},P,\n")
    expect_same_reading("{header}{slot},F,p{part},\n")
    expect_same_reading("{header}{slot},F,P,{alternates}\n")
  }
}

// A blank row has a Bool for each cell, which says whether that's written as "" or as nothing.
test "no blank rows below the headings change how a sheet is read" (
  blanks: List<(Size, List<Bool>)>,
) {
  var lines: List<Text> = ["1,F-1,R10K,A;B", "2,F-2,C100N,"]
  without_blanks = read_rows(header + lines.join("\n"))
  for (position, cells) in blanks {
    row = cells.map(is_quoted => if is_quoted { `""` } else { "" }).join(",")
    lines.insert(position % (lines.size + 1), row)
  }

  expect read_rows(header + lines.join("\n")) == without_blanks
}

type OwnHeading = blank | note | padded_note | near_miss

fn OwnHeading.text(self) -> Str {
  match self {
    :blank => ""
    :note => "note"
    :padded_note => " note"
    :near_miss => "parts"
  }
}

test "a sheet's own columns change nothing, unless they break a line" (
  extras: List<(Size, OwnHeading, Text)>,
) {
  var headings: List<Text> = ["slot", "feeder", "part", "alternates"]
  var cells: List<Text> = ["1", "F-1", "R10K", "A;B"]
  for (position, heading, cell) in extras {
    at = position % (headings.size + 1)
    headings.insert(at, heading.text())
    cells.insert(at, "\"{cell.replace("\"", "\"\"")}\"")
  }

  var row = cells.join(",")
  if has_line_break(row) {
    expect read_rows("{headings.join(",")}\n{row}\n") fails SetupError.unreadable(_)
    row = row.replace("\n", " ").replace("\r", " ")
  }

  expect read_rows("{headings.join(",")}\n{row}\n")
    == [SlotSetup { slot: 1, feeder: "F-1", part: "R10K", alternates: ["A", "B"] }]
}
