const header = "slot,feeder,part,alternates\n"

test "a sheet gives each slot its feeder, part and alternates" {
  setup = Setup.parse("{header}7,F-100,R10K,R10K-B;R10K-C\n2,F-200,C100N,\n")
  expect setup.slots() == [7, 2]
  expect setup.get(7)
    == SlotSetup { slot: 7, feeder: "F-100", part: "R10K", alternates: ["R10K-B", "R10K-C"] }
  expect setup.get(2) == SlotSetup { slot: 2, feeder: "F-200", part: "C100N" }
  expect setup.get(3) is none
}

test "a sheet from a spreadsheet may have spaces, quotes and columns of its own" {
  sheet =
    "\u{feff}note,part,slot,feeder,alternates\r\nD1,\"BAV99,215\", 1 , F-1 ,A; B ;\r\n,,,,\r\n"
  expect Setup.parse(sheet).get(1)
    == SlotSetup { slot: 1, feeder: "F-1", part: "BAV99,215", alternates: ["A", "B"] }
}

test "columns of a sheet's own may share a heading" {
  setup = Setup.parse("slot,feeder,part,maker,alternates,maker\n1,F-1,R10K,Acme,R10K-B,Bolt\n")
  expect setup.get(1) == SlotSetup { slot: 1, feeder: "F-1", part: "R10K", alternates: ["R10K-B"] }
}

test "a sheet with no slots, or with a slot twice, is refused" {
  expect Setup.parse(header) fails :no_slots
  expect Setup.parse("{header}1,F-1,A,\n01,F-2,B,\n") fails :repeated_slot(1)
}

test "a sheet that gives one feeder two slots is refused" {
  sheet = "{header}1,F-1,R10K,R10K-B\n2,F-2,R10K,R10K-B\n3,F-3,R10K,\n"
  expect Setup.parse("{sheet}4,F-1,C100N,\n") fails :repeated_feeder("F-1")
  expect Setup.parse("{sheet}4,f-1,C100N,\n").slots() == [1, 2, 3, 4]
}

test "a row that's incomplete or misspelled is refused" {
  row = each("-1,F-1,A,", "one,F-1,A,", "1,,A,", "1,F-1,,", "1,F-1,A;B,", "1,F-1,A", "1,F-1,A,B,C")
  expect Setup.parse("{header}{row}\n") fails :unreadable(_)
}

test "a sheet without its alternates column is refused" {
  expect Setup.parse("slot,feeder,part,alternate\n1,F-1,A,B\n") fails :unreadable(_)
}

test "a sheet's errors say where to look" {
  sheet = each(
    (header, "the setup sheet has no slots"),
    ("{header}1,F-1,A,\n1,F-2,B,\n", "the setup sheet lists slot 1 twice"),
    ("{header}1,F-1,A,\n2, F-1 ,B,\n", "the setup sheet gives feeder F-1 two slots"),
    ("{header}4,F-1,A,B;\u{b5}F\n", "an alternate for slot 4 isn't a part number"),
    ("{header}1,F-1,A,\n2,F-2,,\n", "line 3"),
    ("{header}1,F-1,A,\n2,F-2,BAV99,215,\n", "line 3 doesn't have one cell for each heading"),
    ("slot,feeder,part,alternates,part\n1,F-1,A,,B\n", "it has two part columns"),
    ("\n", "it's empty"),
  )

  _ = Setup.parse(sheet.0) catch e {
    expect "{e}".contains(sheet.1)
    return
  }

  panic("the sheet was accepted")
}

fn expect_refusal(sheet: Str, words: Str) {
  _ = Setup.parse(sheet) catch e {
    expect e is :unreadable(_) and "{e}".contains(words)
    return
  }

  panic("the sheet was accepted")
}

const header_with_notes = "slot,feeder,part,alternates,note\n"

test "ditto marks on two rows get the sheet refused, unless they're quoted" {
  ending = each("\n", "\r\n")
  sheet = "{header_with_notes}1,F-1,R10K,,dry pack\n2,F-2,R10K,,\"\n3,F-3,C100N,,\"\n".replace(
    "\n",
    ending,
  )
  expect_refusal(sheet, "line 3")

  quoted = sheet.replace("\"", `""""`).replace("dry pack", `"7"" reel, dry"`)
  expect Setup.parse(quoted).slots() == [1, 2, 3]
}

test "a line break in any cell gets the sheet refused, for the line where its row begins" {
  (sheet, line) = each(
    ("{header_with_notes}1,F-1,A,,\"dry\npack\"\n2,F-2,B,,\n", 2),
    ("{header}1,F-1,A,\"B;\nC\"\n", 2),
    ("slot,feeder,part,alternates,\"the\nnote\"\n1,F-1,A,,\n", 1),
    ("slot,feeder,part,\"alter\nnates\"\n1,F-1,A,\n", 1),
    ("{header_with_notes}\n1,F-1,A,,\"dry\rpack\"\n", 3),
    // The next row's quote ends the cell that the ditto mark began, and then isn't good CSV.
    ("{header_with_notes}1,F-1,A,,\"\n2,F-2,B,,\"dry\"\n", 2),
  )

  expect_refusal(sheet, "the row that begins on line {line} has a line break inside a cell")
}

test "a blank row is skipped, however many cells it has" {
  expect Setup.parse("{header},,\n1,F-1,A,\n,,,,\n2,F-2,B,\n").slots() == [1, 2]
  expect Setup.parse("{header},,\n,,,,\n") fails :no_slots
  expect_refusal("{header},,\n1,F-1,A,\n,,,,\n2,F-2,B\n", "line 5 doesn't have one cell for each")
}

table Note    | cell: Str    | is_whole: Bool {
  empty       | ""           | true
  plain       | "dry"        | true
  quoted      | `"7"", dry"` | true
  ditto       | `"`          | false
  opens_quote | `"dry`       | false
  ends_quote  | `reel 7"`    | false
}

// This counts lines, so that it doesn't take the csv library's word for where a row ends.
test "each line below an accepted sheet's headings is blank, or is one of the job's slots" (
  heading: Note,
  notes: List<Note?>,
  has_crlf: Bool,
) {
  var lines: List<Text> = ["slot,feeder,part,alternates,{heading.cell}"], slots = List<Slot>()
  for slot, entry in notes {
    if entry is some(note) {
      lines.push("{slot},F-{slot},R10K,,{note.cell}")
      slots.push(slot)
    } else {
      lines.push("")
    }
  }

  setup = Setup.parse(lines.join(if has_crlf { "\r\n" } else { "\n" })) catch _ {
    expect slots.is_empty() or not heading.is_whole or notes.any(note => note?.is_whole == false)
    return
  }

  expect setup.slots() == slots
}

test "only the part and its alternates are acceptable, spelled exactly" {
  row = SlotSetup { slot: 1, feeder: "F-1", part: "R10K", alternates: ["R10K-B", "R10K-C"] }
  expect row.accepts(each<PartNumber>("R10K", "R10K-B", "R10K-C"))
  expect not row.accepts(each<PartNumber>("R10", "R10K-", "R10K-BB", "r10k", "F-1"))
}
