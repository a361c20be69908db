// Moves a job to a new setup sheet, and keeps the slots that needn't change.

part of feeders

pub data Preview {
  // Each of the new sheet's slots is in one of these two, in that sheet's order.
  keep: List<Slot>,
  load: List<Slot>,
  // The slots that have tapes and aren't in the new sheet, in the old sheet's order.
  clear: List<Slot>,
}

// Says what a changeover would do now, before its roll call.
pub fn Job.preview(self, next: Setup) -> Preview uses nothing {
  Preview {
    keep: next.slots().filter(slot => @can_keep(slot, next)),
    load: next.slots().filter(slot => not @can_keep(slot, next)),
    clear: @loaded_slots().filter(slot => next.get(slot) is none),
  }
}

// Forgets each tape that can't be kept under the new sheet, and returns the report of a roll call
// of the others.
pub fn Job.change_over(edit self, take next: Setup) -> List<BlockedSlot> uses FeederHost {
  for slot in @loaded_slots() {
    if not @can_keep(slot, next) { @unload(slot) }
  }

  @setup = next
  @roll_call()
}

fn Job.can_keep(self, slot: Slot, next: Setup) -> Bool {
  // Any reel on the tape might be the one that's running.
  @accepted.has(slot)
    and @setup.get(slot) is some(row)
    and next.get(slot) is some(next_row)
    and next_row.feeder == row.feeder
    and @tape(slot).all(reel => next_row.accepts(reel.part))
}
