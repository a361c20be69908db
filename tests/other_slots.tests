// A reel or a feeder can only be in one slot at a time.

import feeders { FeederHost, FeederId, Job, Scanner, Slot }
import ./bench { label_a1, label_b1, label_c1, one_part_job, reel_of }

with feeders

fn load(edit job: Job, slot: Slot, label: Str) {
  Scanner.scan_label(label)
  job.load(slot)
}

fn splice(edit job: Job, slot: Slot, label: Str) {
  Scanner.scan_label(label)
  job.splice(slot)
}

// Returns a job with every feeder in its own slot, and slot 1 running from A1.
fn running_job() -> Job {
  var job = one_part_job()
  for slot in 1..=3 { FeederHost.plug_in(slot, FeederId("F-{slot}")) }
  load(edit job, 1, label_a1)
  job
}

test "a reel's id releases no other slot, whatever its part, until its tape is forgotten" {
  var job = running_job()
  expect load(edit job, 2, each(label_a1, "R10K-B;A1;300;78")) fails :on_another_tape(1)
  expect job.blocked_slots() == [2, 3]

  load(edit job, 1, label_a1)
  job.unload(1)
  load(edit job, 2, label_a1)
  expect job.blocked_slots() == [1, 3]
}

test "a reel from anywhere on a blocked slot's tape can't be spliced onto another" {
  var job = running_job()
  splice(edit job, 1, label_b1)
  expect job.splice(1) fails :no_scan

  load(edit job, 2, label_c1)
  expect splice(edit job, 2, label_a1) fails :on_another_tape(1)
  expect job.blocked_slots() == [1, 2, 3]
  expect job.tape(1) == [reel_of("R10K", "A1"), reel_of("R10K", "B1")]
  expect job.tape(2) == [reel_of("R10K", "C1")]
}
