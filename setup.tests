// The rules for a setup as a whole. sheets.tests has those for a sheet's columns, rows and cells.

pub const header = "slot,feeder,part,alternates\n"

pub fn refusal_of(sheet: Str) -> SetupError {
  _ = Setup.parse(sheet) catch error { return error }
  panic("the sheet was accepted")
}

test "a sheet gives each slot its feeder, part and alternates" {
  setup = Setup.parse("{header}7,F-100,R10K,R10K-B;R10K-C\n2,F-200,C100N,\n")
  expect setup.slots() == [7, 2]
  expect setup.get(7)
    == SlotSetup { slot: 7, feeder: "F-100", part: "R10K", alternates: ["R10K-B", "R10K-C"] }
  expect setup.get(2) == SlotSetup { slot: 2, feeder: "F-200", part: "C100N" }
  expect setup.get(3) is none
}

test "a sheet with no slots, or with a slot twice, is refused" {
  expect Setup.parse(header) fails :no_slots
  expect Setup.parse("{header}1,F-1,A,\n01,F-2,B,\n") fails :repeated_slot(1)
}

test "a sheet that gives one feeder two slots is refused" {
  sheet = "{header}1,F-1,R10K,R10K-B\n2,F-2,R10K,R10K-B\n3,F-3,R10K,\n"
  expect Setup.parse("{sheet}4,F-1,C100N,\n") fails :repeated_feeder("F-1")
  expect Setup.parse("{sheet}4,f-1,C100N,\n").slots() == [1, 2, 3, 4]
}

test "a refused setup's error says what's missing or repeated" {
  (rows, words) = each(
    ("", "the setup sheet has no slots"),
    ("1,F-1,A,\n1,F-2,B,\n", "the setup sheet lists slot 1 twice"),
    ("1,F-1,A,\n2, F-1 ,B,\n", "the setup sheet gives feeder F-1 two slots"),
  )

  expect "{refusal_of(header + rows)}" == words
}

test "only the part and its alternates are acceptable, spelled exactly" {
  row = SlotSetup { slot: 1, feeder: "F-1", part: "R10K", alternates: ["R10K-B", "R10K-C"] }
  expect row.accepts(each<PartNumber>("R10K", "R10K-B", "R10K-C"))
  expect not row.accepts(each<PartNumber>("R10", "R10K-", "R10K-BB", "r10k", "F-1"))
}
