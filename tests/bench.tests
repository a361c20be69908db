// The sheets, jobs and steps that the other tests here share.

import feeders {
  BlockReason, BlockedSlot, FeederHost, FeederId, Identity, Job, PartNumber, Quantity, Reel, ReelId,
  Scanner, Setup, Slot,
}
import tasks

with feeders

// The two slots have no part in common.
pub const two_part_sheet = "slot,feeder,part,alternates\n1,F-1,R10K,R10K-B\n2,F-2,C100N,C100N-B\n"

// Both slots take the same parts, so a scan that's meant for one would fit the other.
pub const twin_sheet = "slot,feeder,part,alternates\n1,F-1,R10K,R10K-B\n2,F-2,R10K,R10K-B\n"

pub const five_slot_sheet = "{twin_sheet}3,F-3,C100N,\n4,F-4,L1U,\n5,F-5,D1,\n"

// test/station.py has the same three.
pub const label_a1 = "R10K;A1;5000;84"
pub const label_b1 = "R10K-B;B1;5000;47"
pub const label_c1 = "R10K;C1;5000;42"

// Returns a job with nothing loaded, and puts each of its feeders in its own slot.
pub fn new_job(sheet: Str) -> Job {
  setup = Setup.parse(sheet)
  for slot in setup.slots() {
    FeederHost.plug_in(slot, setup.get(slot)?.feeder else panic("that's one of its slots"))
  }

  Job.new(setup)
}

// Returns a job in which only slot 1 is loaded, with reel A1 of R10K.
pub fn job_with_a1(sheet: Str) -> Job {
  var job = new_job(sheet)
  load(edit job, 1, "R10K", "A1")
  job
}

// Returns a job in which each slot runs its main part, slot 1 from reel A1 and so on.
pub fn running_job(sheet: Str) -> Job {
  var job = new_job(sheet)
  for slot in job.setup.slots() {
    part = job.setup.get(slot)?.part else panic("that's one of its slots")
    load(edit job, slot, part, ReelId("A{slot}"))
  }

  job
}

pub fn reel_of(part: PartNumber, id: ReelId, quantity: Quantity = 5000) -> Reel {
  Reel { part, id, quantity }
}

pub fn load(edit job: Job, slot: Slot, part: PartNumber, id: ReelId, quantity: Quantity = 5000) {
  Scanner.scan(reel_of(part, id, quantity))
  job.load(slot)
}

pub fn splice(edit job: Job, slot: Slot, part: PartNumber, id: ReelId, quantity: Quantity = 5000) {
  Scanner.scan(reel_of(part, id, quantity))
  job.splice(slot)
}

pub fn found(feeder: FeederId, slot: Slot) -> FeederHost.identify {
  :found(Identity { feeder, slot })
}

// Takes 4 seconds to say that each feeder is in its own slot.
pub data SlowHost { asked: List<Slot> = [] }

pub SlowHost is FeederHost {
  fn identify(edit self, slot: Slot) -> FeederHost.identify {
    @asked.push(slot)
    _ = tasks.sleep(4s)
    found(FeederId("F-{slot}"), slot)
  }
}

pub fn blocked(slot: Slot, reason: BlockReason) -> BlockedSlot { BlockedSlot { slot, reason } }

pub fn unanswered(slots: [Slot]) -> List<BlockedSlot> {
  slots.map(slot => blocked(slot, :unanswered))
}

// Returns the ids of the reels on the slot's tape.
pub fn ids_on(job: Job, slot: Slot) -> List<ReelId> { job.tape(slot).map(reel => reel.id) }

// Returns the id of the reel that the slot is released with.
pub fn running_id(job: Job, slot: Slot) -> ReelId? { (try job.release(slot)).reel().id }

// Runs `act`, and returns its report and the slots that it asked the host about.
pub fn watch(act: fn() -> List<BlockedSlot>) -> (List<BlockedSlot>, List<Slot>) {
  earlier = FeederHost.identify.calls.size
  report = act()
  (report, FeederHost.identify.calls[earlier..].map(call => call.args.slot))
}
