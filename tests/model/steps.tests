// What a shift is drawn from: the sheets, the operator's steps, and what may go wrong in each.

import feeders { FeederHost, FeederId, Identity, PartNumber, Reel, ReelId, Slot, SlotSetup }

pub type Sheet = two_slots | five_slots | reordered | moved
pub type AnySlot = Int where 1 <= it <= 5

fn row_of(
  slot: Slot,
  feeder: FeederId,
  part: PartNumber,
  alternates: [PartNumber] = [],
) -> SlotSetup {
  SlotSetup { slot, feeder, part, alternates }
}

pub fn Sheet.rows(self) -> List<SlotSetup> {
  // These share two parts, each of which is one slot's own and the other's alternate.
  one = row_of(1, "F-1", "R10K", ["R10K-B", "R10K-C"])
  two = row_of(2, "F-2", "R10K-B", ["R10K", "C100N"])
  three = row_of(3, "F-3", "R10K")
  four = row_of(4, "F-4", "R10K")
  five = row_of(5, "F-5", "R10K", ["R10K-C", "R10K", "R10K-B", "R10K-C"])
  match self {
    :two_slots => [one, two]
    :five_slots => [one, two, three, four, five]
    :reordered => [five, three, row_of(2, "F-2", "C100N", ["R10K"]), four, row_of(1, "F-1", "R10K")]
    :moved => [one, row_of(2, "F-3", "R10K"), row_of(3, "F-2", "R10K", ["C100N"]), five]
  }
}

pub fn row_in(rows: [SlotSetup], slot: Slot) -> SlotSetup? {
  rows.first_where(row => row.slot == slot)
}

pub fn feeder_in(rows: [SlotSetup], slot: Slot) -> FeederId {
  row_in(rows, slot)?.feeder else FeederId("SPARE-{slot}")
}

pub table Part   | number: Str {
  resistor       | "R10K"
  other_resistor | "R10K-B"
  third_resistor | "R10K-C"
  capacitor      | "C100N"
  lower_case     | "r10k"
}

pub fn Part.part_number(self) -> PartNumber { PartNumber(copy @number) }

// What can be wrong during a check. Each of the three may go wrong by itself, or with the others.
pub type FeederFault = missing | swapped | misplaced | swapped_and_misplaced | host_down

pub type ScanFault =
  | not_scanned
  | scanner_down
  | too_old
  | dated_ahead
  | after_an_old_one
  | misread
  | not_a_label
  | two_labels

pub data Check {
  slot: AnySlot,
  part: Part,
  reel_number: ReelNumber,
  is_empty: Bool = false,
  feeder_fault: FeederFault? = none,
  scan_fault: ScanFault? = none,
}

pub type ReelNumber = Int where 1 <= it <= 6

// What the host says in a roll call. A slot that's given none of these hears from its own feeder.
pub type Reply =
  | empty
  | stranger
  | misplaced
  | feeder_of(AnySlot)
  | late_feeder_of(AnySlot)
  | unreachable
  | garbled
  | malformed
  | timed_out
  | canceled

pub type Replies = List<(AnySlot, Reply)>

pub type Step =
  | load(Check)
  | splice(Check)
  | unload(AnySlot)
  | roll_call(Replies)
  | change_over(Sheet, Replies)
  | approve(AnySlot, Part)
  | withdraw(AnySlot, Part)

pub fn Check.reel(self) -> Reel {
  Reel {
    part: @part.part_number(),
    id: ReelId("REEL-{@reel_number}"),
    quantity: if @is_empty { 0 } else { 100 },
  }
}

pub fn Check.other_slot(self) -> Int { @slot % 3 + 1 }

pub fn Check.is_swapped(self) -> Bool { @feeder_fault is some(:swapped | :swapped_and_misplaced) }

pub fn reply_about(slot: Slot, replies: Replies, rows: [SlotSetup]) -> FeederHost.identify {
  own = Identity { feeder: feeder_in(rows, slot), slot }
  (_, reply) = replies.first_where(pair => pair.0 == slot) else return :found(own)
  match reply {
    :empty => :empty
    :stranger => :found(Identity { ..own, feeder: "STRANGER" })
    :misplaced => :found(Identity { ..own, slot: slot % 5 + 1 })
    :feeder_of(other) => :found(Identity { ..own, feeder: feeder_in(rows, other) })
    :late_feeder_of(other) => :cut_short(:found(Identity { ..own, feeder: feeder_in(rows, other) }))
    :unreachable => :unreachable("down")
    :garbled => :garbled
    :malformed => :malformed
    :timed_out => :timed_out
    :canceled => :canceled
  }
}
