import feeders { FeederHost, Identity, ReelId, Scanner }
import tasks
import ./bench {
  SlowHost, blocked, five_slot_sheet, found, ids_on, reel_of, running_id, running_job, splice,
  unanswered, watch,
}

with feeders

fn answer_with(replies: [FeederHost.identify]) {
  for reply in replies { FeederHost.identify.answer_next(reply) }
}

test "a roll call leaves the scans alone, and blocks a slot whose feeder was pulled" {
  var job = running_job(five_slot_sheet)
  Scanner.scan(reel_of("R10K", "B1"))
  expect watch(() => job.roll_call()) == ([], [1, 2, 3, 4, 5])
  expect job.is_ready()

  job.splice(1)
  expect ids_on(job, 1) == ["A1", "B1"]

  job.unload(4)
  FeederHost.pull_out(3)
  expect watch(() => job.roll_call()) == ([blocked(3, :no_feeder)], [1, 2, 3, 5])

  FeederHost.plug_in(3, "F-3")
  expect watch(() => job.roll_call()) == ([], [1, 2, 5])
  expect job.blocked_slots() == [3, 4] and running_id(job, 1) == "B1"
}

test "slots wait while the host is down, unless a splice is refused meanwhile" {
  var job = running_job(five_slot_sheet)
  FeederHost.is_down = true
  expect watch(() => job.roll_call()) == (unanswered([1, 2, 3, 4, 5]), [1, 2, 3])
  for slot in 1..=5 {
    expect job.is_blocked(slot) and ids_on(job, slot) == [ReelId("A{slot}")]
  }

  expect splice(edit job, 2, "R10K", "B2") fails :host_failed(_)

  _ = tasks.sleep(10m)
  FeederHost.is_down = false
  expect job.roll_call() == [blocked(2, :needs_splice_or_load)]
  for slot in [1, 3, 4, 5] { expect running_id(job, slot) == ReelId("A{slot}") }
  expect job.is_blocked(2) and ids_on(job, 2) == ["A2"]
}

test "an answer between garbled replies keeps the roll call going" {
  var job = running_job(five_slot_sheet)
  answer_with([:garbled, :garbled, found("F-3", 3), :garbled, :garbled])
  expect watch(() => job.roll_call()) == (unanswered([1, 2, 4, 5]), [1, 2, 3, 4, 5])
  expect job.blocked_slots() == [1, 2, 4, 5]

  splice(edit job, 1, "R10K", "B1")
  expect ids_on(job, 1) == ["A1", "B1"]
}

test "two feeders that swapped slots both lose their tapes, after one question" {
  var job = running_job(five_slot_sheet)
  FeederHost.plug_in(1, "F-2")
  FeederHost.plug_in(2, "F-1")
  (report, asked) = watch(() => job.roll_call())
  expect asked == [1, 3, 4, 5]
  expect report
    == [blocked(1, :mismatch(:wrong_feeder("F-1", "F-2"))), blocked(2, :answered_for(1))]
  expect job.blocked_slots() == [1, 2] and job.tape(1) == [] and job.tape(2) == []
}

test "a later reply forgets the tape of a slot that answered, or that was waiting" {
  var job = running_job(five_slot_sheet)
  answer_with([found("F-1", 1), :garbled, found("F-1", 3), found("F-2", 4)])
  expect job.roll_call() == [
    blocked(1, :answered_for(3)),
    blocked(2, :answered_for(4)),
    blocked(3, :mismatch(:wrong_feeder("F-3", "F-1"))),
    blocked(4, :mismatch(:wrong_feeder("F-4", "F-2"))),
  ]

  for slot in 1..=4 { expect job.tape(slot) == [] }
  expect watch(() => job.roll_call()) == ([], [5])
  expect job.blocked_slots() == [1, 2, 3, 4]
}

test "a late reply leaves its own slot waiting, but forgets the slot whose feeder it names" {
  var job = running_job(five_slot_sheet)
  answer_with([:cut_short(:found(Identity { feeder: "F-2", slot: 1 })), :cut_short(:empty)])
  expect job.roll_call()
    == [blocked(1, :unanswered), blocked(2, :answered_for(1)), blocked(3, :unanswered)]
  expect job.roll_call() == [] and job.blocked_slots() == [2]
}

test "a roll call that's canceled, or runs out of time, asks no more" {
  var job = running_job(five_slot_sheet)
  var host = SlowHost {}
  with FeederHost = edit host {
    report = if each(true, false) {
      tasks.limit_waits(6s, () => job.roll_call())
    } else {
      tasks.race(() => job.roll_call(), () => tasks.sleep(6s)).0
    }

    expect report == unanswered([2, 3, 4, 5])
  }

  expect host.asked == [1, 2] and job.blocked_slots() == [2, 3, 4, 5]
  expect job.roll_call() == [] and job.is_ready()
}
