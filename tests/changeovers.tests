import feeders { FeederHost, Preview, Scanner, Setup }
import ./bench {
  blocked, five_slot_sheet, ids_on, job_with_a1, load, reel_of, running_id, running_job, splice,
  twin_sheet, unanswered, watch,
}

with feeders

fn new_sheet() -> Setup {
  Setup.parse("""
    slot,feeder,part,alternates
    6,F-4,L1U,
    2,F-2,R10K-C,R10K
    1,F-1,R10K,
    3,F-3,C220N,
    5,F-9,D1,
    """)
}

test "a changeover keeps what its preview says, and then only the new sheet counts" {
  var job = running_job(five_slot_sheet)
  expect job.preview(new_sheet()) == Preview { keep: [2, 1], load: [6, 3, 5], clear: [4] }
  expect job.is_ready()

  expect watch(() => job.change_over(new_sheet())) == ([], [2, 1])
  expect running_id(job, 2) == "A2" and running_id(job, 1) == "A1"
  expect job.blocked_slots() == [6, 3, 5]
  for slot in 3..=6 { expect job.tape(slot) == [] }

  expect load(edit job, 4, "L1U", "A4") fails :unknown_slot
  FeederHost.pull_out(4)
  FeederHost.plug_in(6, "F-4")
  load(edit job, 6, "L1U", "A4")
  expect splice(edit job, 1, "R10K-B", "B1") fails :mismatch(:wrong_part("R10K", "R10K-B"))
}

test "a slot isn't kept with a wrong reel in the middle of its tape, or after a refused splice" {
  var job = running_job(five_slot_sheet)
  splice(edit job, 1, "R10K-B", "B1")
  splice(edit job, 1, "R10K", "C1")
  expect job.splice(2) fails :no_scan

  expect job.preview(new_sheet()) == Preview { keep: [], load: [6, 2, 1, 3, 5], clear: [4] }
  expect watch(() => job.change_over(new_sheet())) == ([], [])
  for slot in 1..=6 { expect job.tape(slot) == [] }
}

test "a preview doesn't clear a slot whose tape was forgotten" {
  var job = job_with_a1(twin_sheet)
  load(edit job, 2, "R10K", "C1")
  next = Setup.parse("slot,feeder,part,alternates\n1,F-1,R10K,R10K-B\n")
  expect job.preview(next) == Preview { keep: [1], load: [], clear: [2] }

  expect job.load(2) fails :no_scan
  expect job.preview(next) == Preview { keep: [1], load: [], clear: [] }
}

test "waiting slots are kept, and go on waiting under the new sheet" {
  var job = running_job(five_slot_sheet)
  FeederHost.is_down = true
  _ = job.roll_call()
  expect job.change_over(new_sheet()) == unanswered([2, 1])
  expect job.is_blocked(1) and job.is_blocked(2)
  expect ids_on(job, 1) == ["A1"] and ids_on(job, 2) == ["A2"]

  FeederHost.is_down = false
  FeederHost.pull_out(1)
  expect job.roll_call() == [blocked(1, :no_feeder)]
  expect running_id(job, 2) == "A2"
}

test "a scan waits through a preview and a changeover for the next check" {
  var job = running_job(five_slot_sheet)
  Scanner.scan(reel_of("C220N", "B3"))
  _ = job.preview(new_sheet())
  _ = job.change_over(new_sheet())
  job.load(3)
  expect running_id(job, 3) == "B3"
}

test "a scan that a check missed passes no check after a changeover" {
  var job = running_job(five_slot_sheet)
  Scanner.take_scans.answer_next(:timed_out)
  expect load(edit job, 3, "C220N", "B3") fails :scanner_failed(_)

  _ = job.change_over(new_sheet())
  expect job.load(3) fails :no_scan
}

test "a kept reel's label still passes no check" {
  var job = running_job(five_slot_sheet)
  _ = job.change_over(new_sheet())
  expect splice(edit job, 1, "R10K", "A1") fails :already_on_tape
  expect splice(edit job, 1, "R10K", "A2") fails :on_another_tape(2)
}
