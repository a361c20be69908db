// The jobs that the other tests here run.

import feeders { Job, PartNumber, Reel, ReelId, Setup }

pub fn new_job() -> Job {
  Job.new(Setup.parse("slot,feeder,part,alternates\n1,F-1,R10K,R10K-B\n2,F-2,C100N,C100N-B\n"))
}

// Every slot takes R10K, so a scan that's meant for one would fit the others.
pub fn one_part_job() -> Job {
  Job.new(Setup.parse("""
    slot,feeder,part,alternates
    1,F-1,R10K,R10K-B
    2,F-2,R10K,R10K-B
    3,F-3,R10K,
    """))
}

pub const label_a1 = "R10K;A1;5000;84"
pub const label_b1 = "R10K;B1;5000;63"
pub const label_c1 = "R10K;C1;5000;42"

pub fn reel_of(part: PartNumber, id: ReelId = "REEL-1") -> Reel {
  Reel { part, id, quantity: 5000 }
}
