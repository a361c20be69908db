// Changes one slot's alternates in the middle of a job.

part of feeders

// Adds the part to the end of the slot's alternates, unless the slot already accepts it.
pub fn Job.approve(edit self, slot: Slot, part: PartNumber) fails AlternateError uses nothing {
  @setup.approve(slot, part)
}

// Takes the part off the slot's alternates. If a reel of it is on the slot's tape, the slot is
// blocked until it's loaded again.
pub fn Job.withdraw(edit self, slot: Slot, part: PartNumber) fails AlternateError uses nothing {
  @setup.withdraw(slot, part)

  // Any reel on the tape might be the one that's running.
  if @tape(slot).any(reel => reel.part == part) { @unload(slot) }
}
