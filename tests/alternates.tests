import feeders { FeederHost, Job, PartNumber, Preview, ReelId, Scanner, Setup, Slot }
import ./bench {
  blocked, ids_on, job_with_a1, load, reel_of, running_id, running_job, splice, twin_sheet,
  unanswered,
}

with feeders

const sheet = """
  slot,feeder,part,alternates
  1,F-1,R10K,R10K-B
  2,F-2,R10K,R10K-B;R10K-B
  3,F-3,C100N,C100N
  """

fn alternates_of(job: Job, slot: Slot) -> List<PartNumber>? { job.setup.get(slot)?.alternates }

test "an approved part is accepted in that slot alone" {
  var job = running_job(sheet)
  questions = FeederHost.identify.calls.size
  job.approve(1, "R10K-C")
  expect alternates_of(job, 1) == ["R10K-B", "R10K-C"]
  expect FeederHost.identify.calls.size == questions and job.is_ready()

  splice(edit job, 1, "R10K-C", "B1")
  expect splice(edit job, 2, "R10K-C", "B2") fails :mismatch(:wrong_part("R10K", "R10K-C"))
}

test "an approval doesn't undo a refused splice" {
  var job = running_job(sheet)
  expect splice(edit job, 1, "R10K-C", "B1") fails :mismatch(:wrong_part("R10K", "R10K-C"))
  job.approve(1, "R10K-C")
  expect job.is_blocked(1) and ids_on(job, 1) == ["A1"]
  expect job.roll_call() == [blocked(1, :needs_splice_or_load)]

  splice(edit job, 1, "R10K-C", "B1")
  expect ids_on(job, 1) == ["A1", "B1"]
}

test "a withdrawn part is refused in that slot alone, until it's approved again" {
  var job = running_job(sheet)
  job.withdraw(2, "R10K-B")
  expect alternates_of(job, 2) == [] and job.is_ready()

  expect splice(edit job, 2, "R10K-B", "B2") fails :mismatch(:wrong_part("R10K", "R10K-B"))
  splice(edit job, 1, "R10K-B", "B2")
  job.approve(2, "R10K-B")
  splice(edit job, 2, "R10K-B", "C2")
  expect job.is_ready()
}

test "a refused or needless change leaves the job as it was" {
  var job = running_job(sheet)
  expect job.withdraw(1, "R10K") fails :main_part("R10K")
  expect job.withdraw(3, "C100N") fails :main_part("C100N")
  expect job.withdraw(1, "r10k-b") fails :not_an_alternate("r10k-b")
  expect job.approve(9, "R10K-B") fails :unknown_slot
  expect job.withdraw(9, "R10K-B") fails :unknown_slot
  job.approve(1, "R10K")
  job.approve(1, "R10K-B")

  expect job.setup.slots() == [1, 2, 3] and job.is_ready()
  for slot in 1..=3 { expect job.setup.get(slot) == Setup.parse(sheet).get(slot) }
}

test "a scan waits through an approval and a withdrawal for the next check" {
  var job = running_job(sheet)
  Scanner.scan(reel_of("R10K-C", "B1"))
  job.approve(1, "R10K-C")
  job.withdraw(2, "R10K-B")
  job.splice(1)
  expect ids_on(job, 1) == ["A1", "B1"]
}

test "waiting slots go on waiting" {
  var job = running_job(sheet)
  FeederHost.is_down = true
  expect job.roll_call() == unanswered([1, 2, 3])
  job.approve(1, "R10K-C")
  job.withdraw(2, "R10K-B")
  expect job.blocked_slots() == [1, 2, 3]

  FeederHost.is_down = false
  expect job.roll_call() == []
  expect running_id(job, 1) == "A1" and running_id(job, 2) == "A2" and running_id(job, 3) == "A3"
}

test "a changeover ends every approval and withdrawal" {
  var job = running_job(sheet)
  job.approve(1, "R10K-C")
  splice(edit job, 1, "R10K-C", "B1")
  job.withdraw(2, "R10K-B")
  expect job.preview(Setup.parse(sheet)) == Preview { keep: [2, 3], load: [1], clear: [] }

  expect job.change_over(Setup.parse(sheet)) == []
  expect load(edit job, 1, "R10K-C", "B1") fails :mismatch(:wrong_part("R10K", "R10K-C"))
  splice(edit job, 2, "R10K-B", "B2")
}

test "a slot whose tape has a withdrawn part, anywhere along it, has to be loaded again" {
  var job = running_job(sheet)
  splice(edit job, 2, "R10K-B", "B2")
  parts = each<List<PartNumber>>(
    ["R10K-B"],
    ["R10K-B", "R10K"],
    ["R10K", "R10K-B", "R10K"],
    ["R10K", "R10K-B"],
  )
  load(edit job, 1, parts[0], "B1")
  for at, part in parts[1..] { splice(edit job, 1, part, ReelId("C{at}")) }

  // The slot is running, waiting, or blocked by a refused splice.
  FeederHost.is_down = each(false, true)
  _ = job.roll_call()
  FeederHost.is_down = false
  if each(false, true) { expect job.splice(1) fails :no_scan }

  job.withdraw(1, "R10K-B")
  expect alternates_of(job, 1) == [] and job.is_blocked(1) and job.tape(1) == []

  // Nothing short of a load brings it back.
  job.approve(1, "R10K-B")
  expect job.roll_call() == [] and job.blocked_slots() == [1]
  expect ids_on(job, 2) == ["A2", "B2"]
  expect splice(edit job, 1, "R10K", "D1") fails :not_loaded
  load(edit job, 1, "R10K", "D1")
  expect job.is_ready()
}

test "a load in place of a splice hides the earlier reels from a withdrawal" {
  var job = job_with_a1(twin_sheet)
  splice(edit job, 1, "R10K-B", "B1")
  load(edit job, 1, "R10K", "C1")
  expect ids_on(job, 1) == ["C1"]

  job.withdraw(1, "R10K-B")
  load(edit job, 2, "R10K-B", "B1")
  expect running_id(job, 1) == "C1" and running_id(job, 2) == "B1"
}
