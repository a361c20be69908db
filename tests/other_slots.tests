// A reel or a feeder can only be in one slot at a time.

import feeders { FeederHost, Identity }
import ./bench { job_with_a1, load, reel_of, splice, twin_sheet }

with feeders

const sheet = "{twin_sheet}3,F-3,R10K,\n"

test "a reel's id releases no other slot, whatever its part, until its tape is forgotten" {
  var job = job_with_a1(sheet)
  reel = each(reel_of("R10K", "A1"), reel_of("R10K-B", "A1", quantity: 300))
  expect load(edit job, 2, reel.part, reel.id, reel.quantity) fails :on_another_tape(1)
  expect job.blocked_slots() == [2, 3]

  load(edit job, 1, "R10K", "A1")
  job.unload(1)
  load(edit job, 2, "R10K", "A1")
  expect job.blocked_slots() == [1, 3]
}

test "a reel from anywhere on a blocked slot's tape can't be spliced onto another" {
  var job = job_with_a1(sheet)
  splice(edit job, 1, "R10K-B", "B1")
  expect job.splice(1) fails :no_scan

  load(edit job, 2, "R10K", "C1")
  expect splice(edit job, 2, "R10K", "A1") fails :on_another_tape(1)
  expect job.blocked_slots() == [1, 2, 3]
  expect job.tape(1) == [reel_of("R10K", "A1"), reel_of("R10K-B", "B1")]
  expect job.tape(2) == [reel_of("R10K", "C1")]
}

test "a feeder that answers from another slot blocks its own, which has to be loaded again" {
  var job = job_with_a1(sheet)
  load(edit job, 3, "R10K", "C1")
  FeederHost.plug_in(2, "F-1")
  expect load(edit job, 2, "R10K", "A1") fails :mismatch(:wrong_feeder("F-2", "F-1"))
  expect job.blocked_slots() == [1, 2] and job.tape(1) == [] and job.tape(2) == []

  expect splice(edit job, 1, "R10K-B", "B1") fails :not_loaded
  load(edit job, 1, "R10K", "A1")
  expect job.blocked_slots() == [2]
}

test "a feeder that answers for another slot blocks its own, even if it says that it's still there" {
  var job = job_with_a1(sheet)
  load(edit job, 2, "R10K", "C1")
  FeederHost.identities[2] = Identity { feeder: "F-1", slot: 1 }
  expect splice(edit job, 2, "R10K-B", "B1") fails :mismatch(:wrong_slot(1))
  expect job.blocked_slots() == [1, 2, 3] and job.tape(1) == [] and job.tape(2) == []
}

test "a feeder that answers for another slot blocks its own, even just as the check times out" {
  var job = job_with_a1(sheet)
  FeederHost.identify.answer_next(:cut_short(:found(Identity { feeder: "F-1", slot: 2 })))
  expect load(edit job, 2, "R10K-B", "B1") fails :host_failed(_)
  expect job.is_blocked(1) and job.tape(1) == []
}

test "a reply that doesn't name another slot's feeder leaves that slot alone" {
  var job = job_with_a1(sheet)
  load(edit job, 2, "R10K", "C1")
  FeederHost.identities[2] = each(
    Identity { feeder: "F-9", slot: 2 },
    Identity { feeder: "f-1", slot: 2 },
    Identity { feeder: "F-2", slot: 1 },
  )

  expect splice(edit job, 2, "R10K-B", "B1") fails :mismatch(_)
  expect job.blocked_slots() == [2, 3] and job.tape(1) == [reel_of("R10K", "A1")]
}
