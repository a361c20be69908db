// A reel or a feeder can only be in one slot at a time.

import feeders { FeederHost, FeederId, Identity, Job, Scanner, Slot }
import ./bench { label_a1, label_b1, label_c1, one_part_job, reel_of }

with feeders

fn load(edit job: Job, slot: Slot, label: Str) {
  Scanner.scan_label(label)
  job.load(slot)
}

fn splice(edit job: Job, slot: Slot, label: Str) {
  Scanner.scan_label(label)
  job.splice(slot)
}

// Returns a job with every feeder in its own slot, and slot 1 running from A1.
fn running_job() -> Job {
  var job = one_part_job()
  for slot in 1..=3 { FeederHost.plug_in(slot, FeederId("F-{slot}")) }
  load(edit job, 1, label_a1)
  job
}

test "a reel's id releases no other slot, whatever its part, until its tape is forgotten" {
  var job = running_job()
  expect load(edit job, 2, each(label_a1, "R10K-B;A1;300;78")) fails :on_another_tape(1)
  expect job.blocked_slots() == [2, 3]

  load(edit job, 1, label_a1)
  job.unload(1)
  load(edit job, 2, label_a1)
  expect job.blocked_slots() == [1, 3]
}

test "a reel from anywhere on a blocked slot's tape can't be spliced onto another" {
  var job = running_job()
  splice(edit job, 1, label_b1)
  expect job.splice(1) fails :no_scan

  load(edit job, 2, label_c1)
  expect splice(edit job, 2, label_a1) fails :on_another_tape(1)
  expect job.blocked_slots() == [1, 2, 3]
  expect job.tape(1) == [reel_of("R10K", "A1"), reel_of("R10K", "B1")]
  expect job.tape(2) == [reel_of("R10K", "C1")]
}

test "a feeder that answers from another slot blocks its own, which has to be loaded again" {
  var job = running_job()
  load(edit job, 3, label_c1)
  FeederHost.plug_in(2, "F-1")
  expect load(edit job, 2, label_a1) fails :mismatch(:wrong_feeder("F-2", "F-1"))
  expect job.blocked_slots() == [1, 2] and job.tape(1) == [] and job.tape(2) == []

  expect splice(edit job, 1, label_b1) fails :not_loaded
  load(edit job, 1, label_a1)
  expect job.blocked_slots() == [2]
}

test "it does so even if it says that it's still in its own slot" {
  var job = running_job()
  load(edit job, 2, label_c1)
  FeederHost.identities[2] = Identity { feeder: "F-1", slot: 1 }
  expect splice(edit job, 2, label_b1) fails :mismatch(:wrong_slot(1))
  expect job.blocked_slots() == [1, 2, 3] and job.tape(1) == [] and job.tape(2) == []
}

test "it does so even if its reply comes too late for the check" {
  var job = running_job()
  FeederHost.identify.answer_next(:cut_short(:found(Identity { feeder: "F-1", slot: 2 })))
  expect load(edit job, 2, label_b1) fails :host_failed(_)
  expect job.is_blocked(1) and job.tape(1) == []
}

test "a reply that doesn't name another slot's feeder leaves that slot alone" {
  var job = running_job()
  load(edit job, 2, label_c1)
  FeederHost.identities[2] = each(
    Identity { feeder: "F-9", slot: 2 },
    Identity { feeder: "f-1", slot: 2 },
    Identity { feeder: "F-2", slot: 1 },
  )

  expect splice(edit job, 2, label_b1) fails :mismatch(_)
  expect job.blocked_slots() == [2, 3] and job.tape(1) == [reel_of("R10K", "A1")]
}
