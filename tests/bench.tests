// The job that the other tests here run.

import feeders { Job, PartNumber, Reel, ReelId, Setup }

pub fn new_job() -> Job {
  Job.new(Setup.parse("slot,feeder,part,alternates\n1,F-1,R10K,R10K-B\n2,F-2,C100N,C100N-B\n"))
}

pub fn reel_of(part: PartNumber, id: ReelId = "REEL-1") -> Reel {
  Reel { part, id, quantity: 5000 }
}
