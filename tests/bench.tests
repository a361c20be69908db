// The jobs that the other tests here run.

import feeders {
  BlockReason, BlockedSlot, FeederHost, FeederId, Job, PartNumber, Reel, ReelId, Scanner, Setup,
  Slot,
}

with feeders

pub fn new_job() -> Job {
  Job.new(Setup.parse("slot,feeder,part,alternates\n1,F-1,R10K,R10K-B\n2,F-2,C100N,C100N-B\n"))
}

// Every slot takes R10K, so a scan that's meant for one would fit the others.
pub fn one_part_job() -> Job {
  Job.new(Setup.parse("""
    slot,feeder,part,alternates
    1,F-1,R10K,R10K-B
    2,F-2,R10K,R10K-B
    3,F-3,R10K,
    """))
}

pub const label_a1 = "R10K;A1;5000;84"
pub const label_b1 = "R10K;B1;5000;63"
pub const label_c1 = "R10K;C1;5000;42"

pub fn reel_of(part: PartNumber, id: ReelId = "REEL-1") -> Reel {
  Reel { part, id, quantity: 5000 }
}

pub fn load(edit job: Job, slot: Slot, part: PartNumber, id: ReelId) {
  Scanner.scan(reel_of(part, id))
  job.load(slot)
}

pub fn splice(edit job: Job, slot: Slot, part: PartNumber, id: ReelId) {
  Scanner.scan(reel_of(part, id))
  job.splice(slot)
}

// Returns a job with five slots, which are running from reels A1 to A5.
pub fn five_slot_job() -> Job {
  running_job(Setup.parse("""
    slot,feeder,part,alternates
    1,F-1,R10K,R10K-B
    2,F-2,R10K,R10K-B
    3,F-3,C100N,
    4,F-4,L1U,
    5,F-5,D1,
    """))
}

// Returns a job in which each slot runs its main part, slot 1 from reel A1 and so on.
pub fn running_job(setup: Setup) -> Job {
  var job = Job.new(setup)
  for slot in job.setup.slots() {
    row = job.setup.get(slot) else panic("that's one of its slots")
    FeederHost.plug_in(slot, row.feeder)
    Scanner.scan(reel_of(row.part, ReelId("A{slot}")))
    job.load(slot)
  }

  job
}

pub fn blocked(slot: Slot, reason: BlockReason) -> BlockedSlot { BlockedSlot { slot, reason } }

pub fn unanswered(slots: [Slot]) -> List<BlockedSlot> {
  slots.map(slot => blocked(slot, :unanswered))
}

// Returns the ids of the reels on the slot's tape.
pub fn ids_on(job: Job, slot: Slot) -> List<ReelId> { job.tape(slot).map(reel => reel.id) }

// Returns the id of the reel that the slot is released with.
pub fn running_id(job: Job, slot: Slot) -> ReelId? { (try job.release(slot)).reel().id }

// Runs `act`, and returns its report and the slots that it asked the host about.
pub fn watch(act: fn() -> List<BlockedSlot>) -> (List<BlockedSlot>, List<Slot>) {
  earlier = FeederHost.identify.calls.size
  report = act()
  (report, FeederHost.identify.calls[earlier..].map(call => call.args.slot))
}
