// Runs jobs on a real DropFolder, over a fake disk.

import feeders { FakeFeederHost, FeederHost, ReelId, Scanner }
import io
import system { Disk, FakeDisk, Fs }
import tasks
import unix { FileControl, FileInfo }
import ./bench { label_a1, label_b1, new_job, reel_of, twin_sheet }
import ./fake_folder { append, drop, drop_dated, open_empty_folder, open_folder }

with FeederHost = FakeFeederHost {}, Fs, Disk, FileInfo, FileControl = FakeDisk.new()

fn scan(id: ReelId) { drop("{id}.label", reel_of("R10K", id).label()) }

test "a scan that was missed while the folder was away releases no other slot, in any job" {
  var job = new_job(twin_sheet)
  with Scanner = open_empty_folder() {
    scan("A1")
    io.rename("scans", "away")
    expect job.load(1) fails :scanner_failed(_)

    io.rename("away", "scans")
    if each(false, true) { job = new_job(twin_sheet) }
    expect job.load(2) fails :no_scan

    scan("A2")
    job.load(2)
    expect job.tape(2) == [reel_of("R10K", "A2")]
  }
}

// The folder never hears of such a check, so only its job, or opening it again, can stop the scan.
test "the scan of a check that was canceled before it began releases no other slot" {
  var job = new_job(twin_sheet), folder = open_empty_folder()
  scan("A1")
  with Scanner = edit folder {
    tasks.limit_waits(0s, () => { expect job.load(1) fails :canceled })
  }

  if each(false, true) {
    job = new_job(twin_sheet)
    folder = open_folder()
  }

  with Scanner = edit folder { expect job.load(2) fails :no_scan }
}

test "a job carries on with a restored folder that's opened again, and its old scans don't count" {
  var job = new_job(twin_sheet), folder = open_empty_folder()
  scan("C1")
  with Scanner = edit folder { job.load(2) }
  drop_dated("1.label", label_a1, Clock.now() - 1h)

  io.remove_tree("scans")
  scan("C1")
  drop_dated("1.label", label_a1, Clock.now())
  folder = open_folder()
  with Scanner = edit folder {
    expect job.load(1) fails :no_scan
    scan("A1")
    job.load(1)
    expect job.is_ready()
  }
}

test "whatever fails, a slot that wasn't scanned for is never released" {
  var job = new_job(twin_sheet)
  with Scanner = open_empty_folder() {
    simulate(() => {
      scan("A1")
      job.load(1) catch _ {}
      expect job.load(2) fails _
    })

    // Once the faults are over, it takes two scans at most to get going again. One fault makes the
    // station's clock jump, so these are dated as if the two clocks had been set to agree again.
    drop_dated("A2.label", reel_of("R10K", "A2").label(), Clock.now())
    job.load(2) catch _ {
      drop_dated("A3.label", reel_of("R10K", "A3").label(), Clock.now())
      job.load(2)
    }

    expect job.release(2) is some(release) and release.reel().id != "A1"
  }
}

test "whatever fails in a check, its scan releases no other slot once it's finished and renamed" {
  var job = new_job(twin_sheet)
  with Scanner = open_empty_folder() {
    drop("1.label", label_a1)
    simulate(() => {
      job.load(1) catch _ {}
    })

    job.unload(1)
    if each(false, true) { append("1.label", "\n") }
    if each(false, true) { expect job.load(2) fails :no_scan }

    io.rename("scans/1.label", "scans/done-1.label")
    expect job.load(2) fails :no_scan
  }
}

test "a check that finds no feeder still uses up its scan" {
  var job = new_job(twin_sheet)
  with Scanner = open_empty_folder() {
    scan("A1")
    FeederHost.identify.answer_next(each(:empty, :unreachable("down"), :garbled))
    expect job.load(1) fails :no_feeder | :host_failed(_)
    expect job.load(2) fails :no_scan
  }
}

test "a scan from over a minute ago is refused, and used up" {
  var job = new_job(twin_sheet)
  with Scanner = open_empty_folder() {
    drop_dated("1.label", label_a1, Clock.now() - 65s)
    expect job.load(1) fails :scan_too_old
    expect job.load(1) fails :no_scan

    drop_dated("2.label", label_a1, Clock.now() - 55s)
    job.load(1)
    expect not job.is_blocked(1)
  }
}

test "a scan that's dated over a minute ahead is refused, even beside a fresh one" {
  var job = new_job(twin_sheet)
  with Scanner = open_empty_folder() {
    drop_dated("1.label", label_a1, Clock.now())
    job.load(1)

    drop_dated("2.label", label_b1, Clock.now())
    drop_dated("3.label", label_b1, Clock.now() + 65s)
    expect job.splice(1) fails :scan_too_old
    expect job.is_blocked(1) and job.tape(1) == [reel_of("R10K", "A1")]

    drop_dated("4.label", label_b1, Clock.now())
    job.splice(1)
    expect job.tape(1) == [reel_of("R10K", "A1"), reel_of("R10K-B", "B1")]
  }
}

test "the scan of a reel that was put aside releases nothing an hour later" {
  var job = new_job(twin_sheet)
  with Scanner = open_empty_folder() {
    scan("A1")
    _ = tasks.sleep(1h)
    expect job.load(1) fails :scan_too_old
  }
}
