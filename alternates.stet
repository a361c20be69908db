// Changes one slot's alternates in the middle of a job.

part of feeders

// Adds the part to the end of the slot's alternates, unless the slot already accepts it.
pub fn Job.approve(edit self, slot: Slot, part: PartNumber) fails AlternateError uses nothing {
  @setup.approve(slot, part)
}
