import feeders { FeederHost, PartNumber }
import ./bench { found, job_with_a1, reel_of, splice, two_part_sheet }

with feeders

test "a tape continues with the part or an alternate" {
  var job = job_with_a1(two_part_sheet)
  alternate = reel_of("R10K-B", "A2", quantity: 1)
  for reel in [alternate, reel_of("R10K", "A3")] {
    splice(edit job, 1, reel.part, reel.id, reel.quantity)
    expect job.release(1) is some(release) and release.reel() == reel
  }

  expect job.tape(1) == [reel_of("R10K", "A1"), alternate, reel_of("R10K", "A3")]
}

test "a wrong part blocks the slot until a right one is spliced on" {
  var job = job_with_a1(two_part_sheet)
  expect splice(edit job, 1, "C100N", "A2") fails :mismatch(:wrong_part(_, _))
  expect job.is_blocked(1)

  splice(edit job, 1, "R10K", "A3")
  expect not job.is_blocked(1)
  expect job.tape(1) == [reel_of("R10K", "A1"), reel_of("R10K", "A3")]
}

test "an empty reel can't be spliced on" {
  var job = job_with_a1(two_part_sheet)
  expect splice(edit job, 1, "R10K", "A2", quantity: 0) fails :empty_reel
  expect job.is_blocked(1)
}

test "the running reel's own label doesn't pass a splice" {
  var job = job_with_a1(two_part_sheet)
  expect splice(edit job, 1, "R10K", "A1") fails :already_on_tape
}

test "a splice can't stand in for a load" {
  var job = job_with_a1(two_part_sheet)
  job.unload(1)
  expect splice(edit job, 1, "R10K", "A2") fails :not_loaded
  expect job.load(1) fails :no_scan
}

test "a feeder that was seen to have left its slot has to be loaded again" {
  var job = job_with_a1(two_part_sheet)
  FeederHost.identify.answer_next(each(:empty, found("F-2", 1), found("F-1", 2)))
  expect splice(edit job, 1, each<PartNumber>("R10K", "R22K"), "A2") fails :no_feeder | :mismatch(_)

  expect splice(edit job, 1, "R10K", "A2") fails :not_loaded
}
