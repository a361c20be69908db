// Reads the rows of a setup sheet.
//
// It goes cell by cell, since `csv.decode` promises nothing about what its records hold, and leaves
// a guard that every importer would be warned of.

import csv
import ./names { FeederId, PartNumber, Slot }
import ./setup { SetupError, SlotSetup }

const padding = ascii_set(" \t")

// Where each column that matters is in a row.
data Columns { slot: Size, feeder: Size, part: Size, alternates: Size }

internal fn read_rows(sheet: Str) -> List<SlotSetup> fails SetupError | csv.ParseError {
  claim if succeeds { spells_rows(headings_in(sheet), rows_in(sheet), result) }
  claim if succeeds { has_one_line_rows(sheet) }

  // `csv.named_reader` would refuse a heading that's repeated, even one that doesn't matter here.
  var reader = csv.reader(sheet, ','), rows = List<SlotSetup>()
  if not next_row(edit reader) { fail SetupError.unreadable("it's empty") }
  headings = copy reader.row
  columns = Columns {
    slot: find_column(headings, "slot"),
    feeder: find_column(headings, "feeder"),
    part: find_column(headings, "part"),
    alternates: find_column(headings, "alternates"),
  }

  spec table = cells_in(sheet)
  prove bytes_of(headings) == table[0]
  spec var done = 1
  while next_row(edit reader) {
    invariant 1 <= done <= table.size
    invariant csv.table_of(reader.remaining(), ',') == table[done..]
    invariant spells_rows(table[0], table[1..done].filter(is_filled), rows)
    invariant every at in 0..done { is_one_line(table[at]) }

    prove bytes_of(reader.row) == table[done]
    spec done += 1

    // This is how a spreadsheet saves a blank row.
    if reader.row.all(cell => cell.is_empty()) { continue }

    // A comma too many or too few would put a cell under the wrong heading.
    if reader.row.size != headings.size {
      fail SetupError.unreadable("line {reader.line} doesn't have one cell for each heading")
    }

    rows.push(read_row(reader.row, columns, reader.line))
    prove spells_row(table[0], table[done - 1], rows[rows.size - 1])
  }

  rows
}

// Moves to the next row, if there is one. A row has to be one line, since a note of two lines can't
// be told from two stray quotes that have swallowed the rows between them.
fn next_row(edit reader: csv.Reader) -> Bool fails SetupError | csv.ParseError {
  has_row = reader.next() catch error {
    if error.line > reader.line { fail broken_row(reader.line) }
    fail error
  }

  if reader.row.any(cell => cell.has('\n') or cell.has('\r')) { fail broken_row(reader.line) }
  has_row
}

fn broken_row(line: Int) -> SetupError {
  :unreadable("the row that begins on line {line} has a line break inside a cell")
}

fn find_column(headings: [Text], name: Str) -> Size fails SetupError {
  claim if succeeds {
    result < headings.size and column_of(name, bytes_of(headings)) == result
  }

  at = headings.find_where(heading => heading.trim_chars(padding) == name)
    else fail :unreadable("it has no {name} column")

  if headings[at + 1..].any(heading => heading.trim_chars(padding) == name) {
    fail :unreadable("it has two {name} columns")
  }

  at
}

fn read_row(cells: [Text], columns: Columns, line: Int) -> SlotSetup fails SetupError {
  require max(max(columns.slot, columns.feeder), max(columns.part, columns.alternates)) < cells.size

  slot = read_slot(cells[columns.slot].trim_chars(padding))
    else fail :unreadable("the slot on line {line} isn't a whole number from 0")

  SlotSetup {
    slot,
    feeder: FeederId.of(cells[columns.feeder].trim_chars(padding))
      else fail :unreadable("the feeder on line {line} isn't a feeder's id"),
    part: PartNumber.of(cells[columns.part].trim_chars(padding))
      else fail :unreadable("the part on line {line} isn't a part number"),
    alternates: read_alternates(cells[columns.alternates]) else fail :bad_alternate(slot),
  }
}

// A spreadsheet may write 5 as 5.0, but in some countries 5.000 is five thousand.
fn read_slot(cell: Str) -> Slot? {
  claim if result is some(slot) { spells_slot(cell, slot) }

  (whole, fraction) = cell.cut('.')
  if fraction is some(zeros) {
    if zeros.size is 0 | 3 or zeros.bytes.any(byte => byte != '0') { return none }
  }

  Slot.of(try whole.to_int())
}

fn read_alternates(cell: Str) -> List<PartNumber>? {
  claim if result is some(alternates) { spells_alternates(cell, alternates) }

  var alternates = List<PartNumber>()
  for item in cell.split(';') {
    if PartNumber.of(item.trim()) is some(part) {
      alternates.push(part)
    } else if not item.is_blank() {
      return none
    }
  }

  alternates
}

// The claims don't use `padding`, so that a slip there can't change them too.
const white_space = ascii_set(" \t")

// The sheet's cells, row by row, as the csv library defines them.
spec fn cells_in(sheet: [u8]) -> List<List<List<u8>>> {
  csv.table_of(csv.without_bom(sheet, true), ',')
}

pub spec fn headings_in(sheet: [u8]) -> List<List<u8>> { cells_in(sheet).first() else [] }

// The rows below the headings, apart from those with nothing in them.
pub spec fn rows_in(sheet: [u8]) -> List<List<List<u8>>> {
  table = cells_in(sheet)
  if table.size == 0 { [] } else { table[1..].filter(is_filled) }
}

// No cell has a line break, even among the headings or in a column that's ignored.
pub spec fn has_one_line_rows(sheet: [u8]) -> Bool {
  every cells in cells_in(sheet) { is_one_line(cells) }
}

spec fn is_one_line(cells: [List<u8>]) -> Bool {
  every cell in cells { not cell.has('\n') and not cell.has('\r') }
}

spec fn bytes_of(cells: [Text]) -> List<List<u8>> { cells.map(cell => cell.bytes) }

spec fn is_filled(cells: [List<u8>]) -> Bool { cells.any(cell => cell.size > 0) }

pub spec fn spells_rows(headings: [List<u8>], table: [List<List<u8>>], rows: [SlotSetup]) -> Bool {
  rows.size == table.size and every at, row in rows { spells_row(headings, table[at], row) }
}

// The cells give exactly this slot, feeder, part and alternates, under the headings of those names.
pub spec fn spells_row(headings: [List<u8>], cells: [List<u8>], row: SlotSetup) -> Bool {
  opaque
  spells_slot(cell_under("slot", headings, cells).trim_chars(white_space), row.slot)
    and cell_under("feeder", headings, cells).trim_chars(white_space) == Text(row.feeder).bytes
    and cell_under("part", headings, cells).trim_chars(white_space) == Text(row.part).bytes
    and spells_alternates(cell_under("alternates", headings, cells), row.alternates)
}

spec fn column_of(name: [u8], headings: [List<u8>]) -> Int? {
  headings.find_where(heading => heading.trim_chars(white_space) == name)
}

spec fn cell_under(name: [u8], headings: [List<u8>], cells: [List<u8>]) -> List<u8> {
  at = column_of(name, headings) else return []
  cells.get(at) else []
}

spec fn spells_slot(cell: [u8], slot: Slot) -> Bool {
  (whole, fraction) = cell.cut('.')
  parsed_int(whole) == slot and every byte in (fraction else "") { byte == '0' }
}

// A part is an alternate exactly when it stands between the cell's semicolons.
spec fn spells_alternates(cell: [u8], alternates: [PartNumber]) -> Bool {
  every part: PartNumber {
    alternates.has(part) == any item in cell.parts(';') { item.trim() == Text(part).bytes }
  }
}
