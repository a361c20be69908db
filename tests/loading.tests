import feeders { FeederHost, Identity, PartNumber, Scan, Scanner }
import io
import sim
import ./bench { SlowHost, job_with_a1, load, new_job, reel_of, two_part_sheet }

with feeders

test "every slot is blocked until it's loaded" {
  var job = new_job(two_part_sheet)
  expect job.blocked_slots() == [1, 2] and not job.is_ready()

  load(edit job, 2, "C100N", "A2")
  expect job.blocked_slots() == [1] and not job.is_ready()

  part = each<PartNumber>("R10K", "R10K-B")
  load(edit job, 1, part, "A1")
  expect job.is_ready()
  expect job.release(1) is some(release)
    and release.feeder() == "F-1"
    and release.reel() == reel_of(part, "A1")

  job.unload(2)
  expect job.blocked_slots() == [2]
}

test "another slot's part or alternate is refused" {
  var job = new_job(two_part_sheet)
  part = each<PartNumber>("C100N", "C100N-B")
  expect load(edit job, 1, part, "A1") fails :mismatch(:wrong_part("R10K", _))
  expect job.is_blocked(1)
}

test "the right reel is refused without the right feeder in the right slot" {
  var job = new_job(two_part_sheet)
  FeederHost.pull_out(1)
  expect load(edit job, 1, "R10K", "A1") fails :no_feeder

  FeederHost.plug_in(1, "F-2")
  expect load(edit job, 1, "R10K", "A1") fails :mismatch(:wrong_feeder("F-1", "F-2"))

  FeederHost.identities[1] = Identity { feeder: "F-1", slot: 2 }
  expect load(edit job, 1, "R10K", "A1") fails :mismatch(:wrong_slot(2))
}

test "an empty reel can't be loaded, but one with a single part can" {
  var job = new_job(two_part_sheet)
  Scanner.scan_label("R10K;B1;0;05")
  expect job.load(1) fails :empty_reel
  expect job.is_blocked(1) and job.tape(1) == []

  Scanner.scan_label("R10K;B1;1;15")
  job.load(1)
  expect not job.is_blocked(1)
}

test "a label with a wrong check digit is refused" {
  var job = new_job(two_part_sheet)
  Scanner.scan_label(reel_of("R10X", "A1").label().replace("R10X", "R10K"))
  expect job.load(1) fails :bad_label(:wrong_check_digits)
}

test "a scan is used up by one check, even one that fails" {
  var job = new_job(two_part_sheet)
  expect load(edit job, 3, "R10K", "A1") fails :unknown_slot
  expect job.load(1) fails :no_scan
}

test "one label may be scanned twice, but two labels are refused" {
  var job = new_job(two_part_sheet)
  for _ in 0..2 { Scanner.scan(reel_of("R10K", "A1")) }
  job.load(1)

  for part in [PartNumber("R10K"), "R22K"] { Scanner.scan(reel_of(part, "A1")) }
  expect job.load(1) fails :several_scans
}

test "a host that doesn't answer properly blocks a slot that was running" {
  var job = job_with_a1(two_part_sheet)
  FeederHost.identify.answer_next(
    each(:unreachable("down"), :garbled, :malformed, :timed_out, :cut_short(:found(Identity {
      feeder: "F-1",
      slot: 1,
    })))
  )

  expect load(edit job, 1, "R10K", "A1") fails :host_failed(_)
  expect job.is_blocked(1)
}

test "a scanner that doesn't answer properly releases nothing" {
  var job = new_job(two_part_sheet)
  scan = Scan { label: reel_of("R10K", "A1").label().bytes, time: Clock.now() }
  Scanner.take_scans.answer_next(each(:malformed, :timed_out, :cut_short(:scanned([scan]))))
  expect job.load(1) fails :scanner_failed(_)
}

test "a check that's canceled at either wait says so" {
  var job = new_job(two_part_sheet)
  Scanner.scan(reel_of("R10K", "A1"))
  if each(true, false) {
    Scanner.take_scans.answer_next(:canceled)
  } else {
    FeederHost.identify.answer_next(:canceled)
  }

  expect job.load(1) fails :canceled
}

test "a scan that one check couldn't read doesn't pass the next" {
  var job = new_job(two_part_sheet)
  Scanner.scan(reel_of("R10K", "A1"))
  Scanner.take_scans.answer_next(
    each(:failed(io.Error { path: ".", reason: :missing }), :timed_out, :malformed, :canceled)
  )

  if each(true, false) { expect job.load(1) fails _ } else { expect job.splice(1) fails _ }
  job.unload(1)
  expect job.load(1) fails :no_scan

  load(edit job, 1, "R10K", "A1")
}

test "a scan is good for exactly a minute, either way" {
  sim.set_max_delay(0ms)  // Otherwise the check itself takes a few milliseconds.
  var job = new_job(two_part_sheet)
  direction = each(1, -1)
  Scanner.scan(reel_of("R10K", "A1"), age: 60s * direction)
  job.load(1)

  Scanner.scan(reel_of("R10K", "A1"), age: each(60s + 1us, 24h * 365 * 20_000) * direction)
  expect job.load(1) fails :scan_too_old
  expect job.is_blocked(1)
}

test "a scan whose minute runs out while the host is answering is refused" {
  var job = new_job(two_part_sheet)
  with FeederHost = SlowHost {} {
    Scanner.scan(reel_of("R10K", "A1"), age: 55s)
    job.load(1)

    Scanner.scan(reel_of("R10K", "A2"), age: 57s)
    if each(true, false) {
      expect job.load(1) fails :scan_too_old
    } else {
      expect job.splice(1) fails :scan_too_old
    }

    expect job.is_blocked(1)
  }
}
