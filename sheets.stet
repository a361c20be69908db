// Reads the rows of a setup sheet.
//
// It goes cell by cell, since `csv.decode` promises nothing about what its records hold, and leaves
// a guard that every importer would be warned of.

import csv
import ./names { FeederId, PartNumber, Slot }
import ./setup { SetupError, SlotSetup }

const padding = ascii_set(" \t")

// Where each column that matters is in a row.
data Columns { slot: Size, feeder: Size, part: Size, alternates: Size }

internal fn read_rows(sheet: Str) -> List<SlotSetup> fails SetupError | csv.ParseError {
  var reader = csv.named_reader(sheet, ','), rows = List<SlotSetup>()
  columns = Columns {
    slot: find_column(reader.names, "slot"),
    feeder: find_column(reader.names, "feeder"),
    part: find_column(reader.names, "part"),
    alternates: find_column(reader.names, "alternates"),
  }

  while reader.next() {
    // This is how a spreadsheet saves a blank row.
    if reader.row.all(cell => cell.is_empty()) { continue }
    rows.push(read_row(reader.row, columns, reader.line))
  }

  rows
}

fn find_column(headings: [Text], name: Str) -> Size fails SetupError {
  at = headings.find_where(heading => heading.trim_chars(padding) == name)
    else fail :unreadable("it has no {name} column")

  if headings[at + 1..].any(heading => heading.trim_chars(padding) == name) {
    fail :unreadable("it has two {name} columns")
  }

  at
}

fn read_row(cells: [Text], columns: Columns, line: Int) -> SlotSetup fails SetupError {
  require max(max(columns.slot, columns.feeder), max(columns.part, columns.alternates)) < cells.size

  slot = read_slot(cells[columns.slot].trim_chars(padding))
    else fail :unreadable("the slot on line {line} isn't a whole number from 0")

  SlotSetup {
    slot,
    feeder: FeederId.of(cells[columns.feeder].trim_chars(padding))
      else fail :unreadable("the feeder on line {line} isn't a feeder's id"),
    part: PartNumber.of(cells[columns.part].trim_chars(padding))
      else fail :unreadable("the part on line {line} isn't a part number"),
    alternates: read_alternates(cells[columns.alternates]) else fail :bad_alternate(slot),
  }
}

// A spreadsheet may write 5 as 5.0, but in some countries 5.000 is five thousand.
fn read_slot(cell: Str) -> Slot? {
  (whole, fraction) = cell.cut('.')
  if fraction is some(zeros) {
    if zeros.size is 0 | 3 or zeros.bytes.any(byte => byte != '0') { return none }
  }

  Slot.of(try whole.to_int())
}

fn read_alternates(cell: Str) -> List<PartNumber>? {
  var alternates = List<PartNumber>()
  for item in cell.split(';') {
    if PartNumber.of(item.trim()) is some(part) {
      alternates.push(part)
    } else if not item.is_blank() {
      return none
    }
  }

  alternates
}
