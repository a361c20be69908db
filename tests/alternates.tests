import feeders { FeederHost, Job, PartNumber, Scanner, Setup, Slot }
import ./bench { blocked, ids_on, running_job, splice }

with feeders

fn sheet() -> Setup {
  Setup.parse("""
    slot,feeder,part,alternates
    1,F-1,R10K,R10K-B
    2,F-2,R10K,R10K-B;R10K-B
    3,F-3,C100N,C100N
    """)
}

fn alternates_of(job: Job, slot: Slot) -> List<PartNumber>? { job.setup.get(slot)?.alternates }

test "an approved part is accepted in that slot alone" {
  var job = running_job(sheet())
  questions = FeederHost.identify.calls.size
  job.approve(1, "R10K-C")
  expect alternates_of(job, 1) == ["R10K-B", "R10K-C"]
  expect FeederHost.identify.calls.size == questions and job.is_ready()

  splice(edit job, 1, "R10K-C", "B1")
  expect splice(edit job, 2, "R10K-C", "B2") fails :mismatch(:wrong_part("R10K", "R10K-C"))
}

test "an approval doesn't undo a refused splice" {
  var job = running_job(sheet())
  expect splice(edit job, 1, "R10K-C", "B1") fails :mismatch(:wrong_part("R10K", "R10K-C"))
  job.approve(1, "R10K-C")
  expect job.is_blocked(1) and ids_on(job, 1) == ["A1"]
  expect job.roll_call() == [blocked(1, :needs_splice_or_load)]

  splice(edit job, 1, "R10K-C", "B1")
  expect ids_on(job, 1) == ["A1", "B1"]
}

test "a refused or needless change leaves the job as it was" {
  var job = running_job(sheet())
  expect job.approve(9, "R10K-B") fails :unknown_slot
  job.approve(1, "R10K")
  job.approve(1, "R10K-B")

  expect job.setup.slots() == [1, 2, 3] and job.is_ready()
  for slot in 1..=3 { expect job.setup.get(slot) == sheet().get(slot) }
}
