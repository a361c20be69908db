import feeders { FeederHost, Identity, Job, PartNumber, Reel, Scanner }
import ./bench { new_job, reel_of }

with feeders

// Returns a job whose slot 1 is running from REEL-1.
fn running_job() -> Job {
  var job = new_job()
  FeederHost.plug_in(1, "F-1")
  Scanner.scan(reel_of("R10K"))
  job.load(1)
  job
}

test "a tape continues with the part or an alternate" {
  var job = running_job()
  alternate = Reel { part: "R10K-B", id: "REEL-2", quantity: 1 }
  for reel in [alternate, reel_of("R10K", "REEL-3")] {
    Scanner.scan(reel)
    job.splice(1)
    expect job.release(1) is some(release) and release.reel() == reel
  }

  expect job.tape(1) == [reel_of("R10K"), alternate, reel_of("R10K", "REEL-3")]
}

test "a wrong part blocks the slot until a right one is spliced on" {
  var job = running_job()
  Scanner.scan(reel_of("C100N", "REEL-2"))
  expect job.splice(1) fails :mismatch(:wrong_part(_, _))
  expect job.is_blocked(1)

  Scanner.scan(reel_of("R10K", "REEL-3"))
  job.splice(1)
  expect not job.is_blocked(1)
  expect job.tape(1) == [reel_of("R10K"), reel_of("R10K", "REEL-3")]
}

test "an empty reel can't be spliced on" {
  var job = running_job()
  Scanner.scan(Reel { part: "R10K", id: "REEL-2", quantity: 0 })
  expect job.splice(1) fails :empty_reel
  expect job.is_blocked(1)
}

test "the running reel's own label doesn't pass a splice" {
  var job = running_job()
  Scanner.scan(reel_of("R10K"))
  expect job.splice(1) fails :already_on_tape
}

test "a splice can't stand in for a load" {
  var job = running_job()
  job.unload(1)
  Scanner.scan(reel_of("R10K", "REEL-2"))
  expect job.splice(1) fails :not_loaded
  expect job.load(1) fails :no_scan
}

test "a feeder that was seen to have left its slot has to be loaded again" {
  var job = running_job()
  FeederHost.identify.answer_next(
    each(
      :empty,
      :found(Identity { feeder: "F-2", slot: 1 }),
      :found(Identity { feeder: "F-1", slot: 2 }),
    )
  )

  Scanner.scan(reel_of(each<PartNumber>("R10K", "R22K"), "REEL-2"))
  expect job.splice(1) fails :no_feeder | :mismatch(_)

  Scanner.scan(reel_of("R10K", "REEL-2"))
  expect job.splice(1) fails :not_loaded
}
