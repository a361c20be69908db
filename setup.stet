// A job's setup sheet, which says what belongs in each slot.

import csv
import ./names { FeederId, PartNumber, Slot }
import ./sheets

pub data SlotSetup {
  slot: Slot,
  feeder: FeederId,
  part: PartNumber,
  alternates: List<PartNumber> = [],
}

pub fn SlotSetup.accepts(self, part: PartNumber) -> Bool {
  claim result == @allows(part)

  part == @part or @alternates.has(part)
}

// What the claims mean by an acceptable part. It doesn't call `accepts`, so that a slip there can't
// change them too.
internal spec fn SlotSetup.allows(self, part: PartNumber) -> Bool {
  part == @part or @alternates.has(part)
}

pub type Setup { rows: Map<Slot, SlotSetup>, slots_by_feeder: Map<FeederId, Slot> }
  // With no slots, a job would be ready before anything had been checked.
  claim @rows.size > 0
  claim every slot, row in @rows { row.slot == slot }
  claim is_index_of(@slots_by_feeder, @rows)
  // A feeder can't be in two places.
  claim every slot, row in @rows {
    every other, other_row in @rows { other == slot or other_row.feeder != row.feeder }
  }

pub type SetupError =
  | no_slots
  | repeated_slot(Slot)
  | repeated_feeder(FeederId)
  | bad_alternate(Slot)
  | unreadable(Text)

pub SetupError is Shown {
  fn text(self) -> Text {
    match self {
      :no_slots => "the setup sheet has no slots"
      :repeated_slot(slot) => "the setup sheet lists slot {slot} twice"
      :repeated_feeder(feeder) => "the setup sheet gives feeder {feeder} two slots"
      :bad_alternate(slot) => "an alternate for slot {slot} isn't a part number"
      :unreadable(reason) => "the setup sheet can't be read: {reason}"
    }
  }
}

pub fn Setup.new(rows: [SlotSetup]) -> Setup fails SetupError {
  claim succeeds
    == (rows.size > 0 and every i in 0..rows.size {
      every j in 0..i {
        rows[i].slot != rows[j].slot and rows[i].feeder != rows[j].feeder
      }
    })

  claim if succeeds {
    every row in rows { result.get(row.slot) == row }
  }

  claim if succeeds {
    every _, row in result.rows { rows.has(row) }
  }

  var by_slot = Map<Slot, SlotSetup>(), by_feeder = Map<FeederId, Slot>()
  for at, row in rows {
    invariant every slot, kept in by_slot {
      kept.slot == slot and any i in 0..at { rows[i] == kept }
    }

    invariant is_index_of(by_feeder, by_slot)

    if by_slot.has(row.slot) { fail :repeated_slot(row.slot) }
    if by_feeder.has(row.feeder) { fail :repeated_feeder(row.feeder) }
    by_slot[row.slot] = row
    by_feeder[row.feeder] = row.slot
  }

  if by_slot.is_empty() { fail :no_slots }
  Setup { rows: by_slot, slots_by_feeder: by_feeder }
}

// Returns none for a slot that the job doesn't use.
pub fn Setup.get(self, slot: Slot) -> read SlotSetup? { @rows.get(slot) }

// Returns none for a feeder that the job doesn't use.
internal fn Setup.slot_of(self, feeder: FeederId) -> Slot? {
  claim every slot: Slot {
    (result == slot) == (@get(slot) is some(row) and row.feeder == feeder)
  }

  @slots_by_feeder.get(feeder)
}

// Returns the job's slots, in the sheet's order.
pub fn Setup.slots(self) -> List<Slot> {
  claim every slot: Slot { result.has(slot) == (@get(slot) is not none) }

  @rows.keys()
}

// Returns the sheet's rows, in its order.
internal fn Setup.row_list(self) -> List<SlotSetup> {
  claim every row in result { @get(row.slot) == row }
  claim every slot: Slot {
    @get(slot) is none or any row in result { row.slot == slot }
  }

  @rows.values()
}

// The row keeps its place in the sheet's order.
internal fn Setup.replace_row(edit self, take row: SlotSetup) {
  proved require @get(row.slot)?.feeder == row.feeder

  @rows[row.slot] = row
}

// Reads a sheet in CSV, with the columns slot, feeder, part and alternates.
pub fn Setup.parse(sheet: Str) -> Setup fails SetupError {
  // No row is changed or made up, and none is left out.
  spec headings = sheets.headings_in(sheet)

  claim if succeeds {
    every _, row in result.rows {
      any cells in sheets.rows_in(sheet) { sheets.spells_row(headings, cells, row) }
    }
  }

  claim if succeeds {
    every cells in sheets.rows_in(sheet) {
      any _, row in result.rows { sheets.spells_row(headings, cells, row) }
    }
  }

  // Nor can a row be hidden inside another's cell.
  claim if succeeds { sheets.has_one_line_rows(sheet) }

  rows = sheets.read_rows(sheet) catch csv.ParseError(e) { fail :unreadable("{e}") }
  Setup.new(rows)
}

internal spec fn Setup.allows(self, slot: Slot, part: PartNumber) -> Bool {
  @get(slot) is some(row) and row.allows(part)
}

spec fn is_index_of(slots: Map<FeederId, Slot>, rows: Map<Slot, SlotSetup>) -> Bool {
  (every slot, row in rows { slots.get(row.feeder) == slot })
    and every feeder, slot in slots { rows.get(slot) is some(row) and row.feeder == feeder }
}
