// Checks each feeder and reel that an operator loads against the job's setup sheet, and keeps a
// slot blocked until they match.

pub module

part alternates, changeovers, roll_calls

must only panic explicitly

import io
import ./names
import ./reels
import ./refusals
import ./releases
import ./setup

pub type Slot = names.Slot
pub type PartNumber = names.PartNumber
pub type FeederId = names.FeederId
pub type ReelId = names.ReelId

pub type Setup = setup.Setup
pub type SlotSetup = setup.SlotSetup
pub type SetupError = setup.SetupError

pub type Reel = reels.Reel
pub type Quantity = reels.Quantity
pub type LabelError = reels.LabelError

pub type Release = releases.Release
pub type Identity = releases.Identity
pub type Mismatch = releases.Mismatch
pub type Refusal = refusals.Refusal
pub type BlockReason = refusals.BlockReason
pub type AlternateError = refusals.AlternateError

// The machine's feeder host, which passes a question on to the feeder in a slot.
pub port FeederHost {
  identify(slot: Slot) within 5s -> found(Identity) | empty | unreachable(Text) | garbled
}

// How long a scan is good for. It may be dated as far ahead, since the scanner has its own clock.
const max_scan_age = 60s

// What the scanner read, and when, by the scanner's clock.
pub data Scan { label: List<u8>, time: Moment }

pub port Scanner {
  // Returns the scans that were made since the last call. No scan may be returned twice, or kept
  // back by a call that succeeds.
  take_scans() within 30s -> scanned(List<Scan>) | failed(io.Error)
}

// A slot whose tape is known. Any other slot is blocked until it's loaded.
unique type LoadedSlot {
  // The reel that was loaded, and then each that was spliced on.
  tape: List<Reel>,
  status: Status,
}

// A loaded slot is blocked unless it's released.
unique type Status =
  | released(Release)
  // Its last load or splice was accepted, but the last roll call didn't hear its feeder.
  | waiting
  // Its last splice was refused. The tape is kept, so that the operator can try another reel.
  | refused

// A job that's being set up or run.
pub unique type Job {
  pub readonly setup: Setup,
  loaded: Map<Slot, LoadedSlot>,
  // The last check couldn't take its scans, so they may still be waiting.
  has_missed_scans: Bool = false,
}
  // No slot ever runs with a feeder or a part that the sheet doesn't give it.
  claim every slot, loaded in @loaded {
    if loaded.status is :released(release) { release.slot() == slot and fits(release, @setup) }
  }
  // Nor is a wrong part or an empty reel ever accepted anywhere along a tape.
  claim every slot, loaded in @loaded {
    every reel in loaded.tape { @setup.allows(slot, reel.part) and reel.quantity > 0 }
  }
  // No reel is in two slots: no two tapes share an id, and a slot runs from the end of its tape.
  claim every slot, loaded in @loaded {
    every other, other_loaded in @loaded {
      other == slot or every reel in loaded.tape { not has_id(other_loaded.tape, reel.id) }
    }
  }
  claim every _, loaded in @loaded {
    if loaded.status is :released(release) { loaded.tape.last() == release.reel() }
  }
  // A slot only runs or waits with a reel on its tape.
  claim every _, loaded in @loaded { loaded.tape.size > 0 }
  // Even a method that's added later can't release a slot without a fresh scan and the feeder's
  // word. Only a roll call, which a changeover ends with, needs no scan.
  claim every pub method except [roll_call, change_over] {
    every slot: Slot {
      if @release(slot) is some(release) {
        identical(@release(slot), (old self).release(slot)) or was_just_seen(release)
      }
    }
  }
  // No method at all lets a slot run or wait, except with the tape that its last check accepted.
  claim every pub method {
    every slot: Slot {
      if @is_accepted(slot) {
        ((old self).is_accepted(slot) and @tape(slot) == (old self).tape(slot))
          or (@release(slot) is some(release) and was_just_seen(release))
      }
    }
  }
  // Nor can one leave a slot loaded whose feeder has answered for another.
  claim every pub method {
    every slot: Slot {
      if @has_feeder_answered_elsewhere(slot) { @is_blocked(slot) and @tape(slot).is_empty() }
    }
  }
  // A withdrawn part stays out until an approval or a new sheet allows it again.
  claim every pub method except [approve, change_over] {
    every slot: Slot {
      every part: PartNumber {
        (old @setup).allows(slot, part) or not @setup.allows(slot, part)
      }
    }
  }

pub fn Job.new(take setup: Setup) -> Job {
  claim identical(result.setup, setup)
  claim every slot: Slot { result.is_blocked(slot) and result.tape(slot).is_empty() }
  claim not result.has_missed_scans

  Job { setup, loaded: Map() }
}

// Lends the slot's release, or returns none if the slot is blocked.
pub fn Job.release(self, slot: Slot) -> read Release? {
  loaded = @loaded.get(slot) else return none
  if loaded.status is :released(release) { release } else { none }
}

pub fn Job.is_blocked(self, slot: Slot) -> Bool { @release(slot) is none }

// Returns the reel that was loaded in this slot, and then each that was spliced on.
pub fn Job.tape(self, slot: Slot) -> [Reel] { (@loaded.get(slot) else return []).tape }

// Returns the job's slots that are still blocked, in the sheet's order.
pub fn Job.blocked_slots(self) -> List<Slot> {
  claim every slot: Slot {
    result.has(slot) == (@setup.get(slot) is not none and @is_blocked(slot))
  }

  @setup.slots().filter(slot => @is_blocked(slot))
}

pub fn Job.is_ready(self) -> Bool {
  claim result == every slot in @setup.slots() { not @is_blocked(slot) }
  claim if result {
    every slot: Slot { @setup.get(slot) is none or not @is_blocked(slot) }
  }

  @blocked_slots().is_empty()
}

// Checks the feeder in this slot and the reel that was just scanned, and unblocks the slot if they
// match the setup. If it fails, the slot is blocked, even if it wasn't before.
pub fn Job.load(edit self, slot: Slot) fails Refusal uses Clock, FeederHost, Scanner {
  claim @is_blocked(slot) == fails and @is_accepted(slot) == succeeds
  claim @differs_only_in(slot, old self)
  claim Scanner.take_scans.calls.size == 1
  claim @has_missed_scans == not Scanner.take_scans returned :scanned(_)
  claim if old @has_missed_scans { fails }
  claim if succeeds { was_clock_read_last() }
  claim if @release(slot) is some(release) {
    was_just_seen(release) and @tape(slot) == [release.reel()]
  }

  claim if fails { @tape(slot).is_empty() }

  // A good reel is only ever refused for what the host says of its feeder.
  claim FeederHost.identify.calls.size <= 1
  claim every reel: Reel {
    succeeds or not (old self).was_offered(reel, slot) or @was_feeder_in_doubt(slot)
  }

  @unload(slot)
  release = @check(slot, :load)
  @add_to_tape(release)
}

// Checks the reel that was just scanned as the next on a loaded slot's tape. If it fails, the slot
// is blocked until a splice or a load succeeds.
pub fn Job.splice(edit self, slot: Slot) fails Refusal uses Clock, FeederHost, Scanner {
  spec tape_before = (old self).tape(slot)

  claim @is_blocked(slot) == fails and @is_accepted(slot) == succeeds
  claim @differs_only_in(slot, old self)
  claim Scanner.take_scans.calls.size == 1
  claim @has_missed_scans == not Scanner.take_scans returned :scanned(_)
  claim if old @has_missed_scans { fails }
  claim if succeeds { was_clock_read_last() }
  claim if @release(slot) is some(release) {
    was_just_seen(release)
      and can_continue(tape_before, release.reel())
      and @tape(slot) == tape_before + [release.reel()]
  }

  claim if fails {
    @tape(slot) == if @has_feeder_moved(slot) { [] } else { tape_before }
  }

  // A good reel is only ever refused for what the host says of its feeder.
  claim FeederHost.identify.calls.size <= 1
  claim every reel: Reel {
    succeeds
      or not ((old self).was_offered(reel, slot) and can_continue(tape_before, reel))
      or @was_feeder_in_doubt(slot)
  }

  @block(slot)
  release = @check(slot, :splice) catch refusal {
    if refusal.shows_feeder_moved() { @unload(slot) }
    fail refusal
  }

  @add_to_tape(release)
}

// Blocks the slot until it's loaded again.
pub fn Job.unload(edit self, slot: Slot) {
  claim @is_blocked(slot) and @tape(slot).is_empty() and not @is_accepted(slot)
  claim identical(@setup, old @setup) and @keeps_all_but(slot, old self)

  _ = @loaded.swap_remove(slot)
}

// Blocks the slot until a splice or a load is accepted, and keeps its tape.
fn Job.block(edit self, slot: Slot) {
  if @loaded.has(slot) { @loaded[slot].status = :refused }
}

type CheckKind = load | splice

// Returns a release for the reel that was just scanned, or else the first of these refusals that
// applies. It changes no slot, except one whose feeder turns out to be in this one.
fn Job.check(edit self, slot: Slot, kind: CheckKind) -> Release fails Refusal {
  scans = use_up_scans(edit @has_missed_scans)
  refuse_if_too_old(scans)
  reel = scanned_reel(scans)
  if kind is :splice and @tape(slot).is_empty() { fail :not_loaded }
  row = copy (@setup.get(slot) else fail :unknown_slot)

  reply = FeederHost.identify(slot)
  if @other_slot_named_by(reply, slot) is some(home) { @unload(home) }
  identity = identity_in(reply)
  release = releases.issue(row, identity, reel) catch e { fail :mismatch(e) }

  // A scan's minute may have run out while the host was answering.
  refuse_if_too_old(scans)
  if reel.quantity == 0 { fail :empty_reel }

  // This is a running reel's label, scanned late or by mistake, and it says nothing of the new
  // reel.
  if @slot_holding(reel.id) is some(holder) {
    fail if holder == slot { :already_on_tape } else { :on_another_tape(holder) }
  }

  release
}

// Puts the release's reel on the end of its slot's tape, and releases the slot.
fn Job.add_to_tape(edit self, take release: Release) {
  proved require fits(release, @setup) and release.reel().quantity > 0
  proved require every _, loaded in @loaded { not has_id(loaded.tape, release.reel().id) }

  slot = release.slot()
  reel = release.reel()
  if @loaded.has(slot) {
    @loaded[slot].tape.push(reel)
    @loaded[slot].status = :released(release)
  } else {
    @loaded[slot] = LoadedSlot { tape: [reel], status: :released(release) }
  }
}

// Returns the slot whose tape has this reel, whether or not it's blocked.
fn Job.slot_holding(self, id: ReelId) -> Slot? {
  claim if result is some(slot) { has_id(@tape(slot), id) }
  claim if result is none {
    every _, loaded in @loaded { not has_id(loaded.tape, id) }
  }

  for slot, loaded in @loaded {
    if loaded.tape.any(reel => reel.id == id) { return slot }
  }

  none
}

// Returns the waiting scans. A check does this before anything else can fail, since a scan that was
// left behind would be taken for the next reel's.
fn use_up_scans(edit has_missed_scans: Bool) -> List<Scan> fails Refusal {
  may_be_old = replace(edit has_missed_scans, true)
  scans = match Scanner.take_scans() {
    :scanned(scans) => scans
    :failed(error) => fail :scanner_failed("{error}")
    :timed_out | :cut_short(_) => fail :scanner_failed("it took too long")
    :malformed => fail :scanner_failed("the call broke")
    :canceled => fail :canceled
  }

  has_missed_scans = false

  // The last check's scans can't be told from this one's, so the reel has to be scanned again.
  if may_be_old { fail :no_scan }
  scans
}

fn scanned_reel(scans: [Scan]) -> Reel fails Refusal {
  // A label that was scanned twice is harmless, but of two labels either might be the loaded
  // reel's.
  scan = scans.first() else fail :no_scan
  if scans.any(other => other.label != scan.label) { fail :several_scans }
  Reel.from_label(scan.label) catch e { fail :bad_label(e) }
}

fn refuse_if_too_old(scans: [Scan]) fails Refusal {
  now = Clock.now()
  if scans.any(scan => (now - scan.time).abs() > max_scan_age) { fail :scan_too_old }
}

fn identity_in(take reply: FeederHost.identify) -> Identity fails Refusal {
  match reply {
    :found(identity) => identity
    :empty => fail :no_feeder
    :unreachable(reason) => fail :host_failed(reason)
    :garbled | :malformed => fail :host_failed("the host's reply was garbled")
    :timed_out | :cut_short(_) => fail :host_failed("the host didn't reply in time")
    :canceled => fail :canceled
  }
}

// Returns the slot whose feeder the reply names, unless that's the one that was asked about.
fn Job.other_slot_named_by(self, reply: FeederHost.identify, asked: Slot) -> Slot? {
  // A reply that came just as the wait ended releases no slot, but still shows where its feeder is.
  if reply is :found(identity) | :cut_short(:found(identity)) {
    if @setup.slot_of(identity.feeder) is some(home) and home != asked { return home }
  }

  none
}

// The release is of the feeder that the sheet gives its slot, and of a part that it allows there.
spec fn fits(release: Release, setup: Setup) -> Bool {
  setup.get(release.slot()) is some(row)
    and release.feeder() == row.feeder
    and row.allows(release.reel().part)
}

// The slot is released or waiting.
spec fn Job.is_accepted(self, slot: Slot) -> Bool {
  @loaded.get(slot) is some(loaded) and loaded.status is :released(_) | :waiting
}

// The release is of the feeder that has just answered, and of the only label that was just scanned.
spec fn was_just_seen(release: Release) -> Bool {
  was_found(release.feeder(), release.slot())
    and was_scanned(release.reel())
    and Clock.now called
    and were_scans_fresh()
}

spec fn was_found(feeder: FeederId, slot: Slot) -> Bool {
  last FeederHost.identify(asked) returned :found(identity)
    and asked == slot
    and identity.slot == slot
    and identity.feeder == feeder
}

spec fn was_scanned(reel: Reel) -> Bool {
  last Scanner.take_scans returned :scanned(scans) and scans.size > 0 and every scan in scans {
    scan.label == scans[0].label and reel.is_named_by(scan.label)
  }
}

// Whenever the check read the clock, each of its scans was dated within a minute of that time.
spec fn were_scans_fresh() -> Bool {
  last Scanner.take_scans returned :scanned(scans)
    and every Clock.now returned now {
      every scan in scans {
        -60_000_000 <= now.micros() - scan.time.micros() <= 60_000_000
      }
    }
}

// So the time that the host took counts toward a scan's age.
spec fn was_clock_read_last() -> Bool {
  after FeederHost.identify returned _ { Clock.now called }
}

// This reel's scan counts for the check, its part is one that the sheet gives the slot, it isn't
// empty, and it's in no other slot.
spec fn Job.was_offered(self, reel: Reel, slot: Slot) -> Bool {
  was_scanned(reel)
    and were_scans_fresh()
    and not @has_missed_scans
    and @setup.allows(slot, reel.part)
    and reel.quantity > 0
    and every other: Slot { other == slot or not has_id(@tape(other), reel.id) }
}

spec fn has_id(tape: [Reel], id: ReelId) -> Bool {
  any reel in tape { reel.id == id }
}

spec fn can_continue(tape: [Reel], reel: Reel) -> Bool {
  tape.size > 0 and reel.quantity > 0 and not has_id(tape, reel.id)
}

// The host was asked about the slot, and didn't answer that the right feeder is in it.
spec fn Job.was_feeder_in_doubt(self, slot: Slot) -> Bool {
  FeederHost.identify(slot) called
    and @setup.get(slot) is some(row)
    and not was_found(row.feeder, slot)
}

// The host did answer, and the right feeder isn't in the slot.
spec fn Job.has_feeder_moved(self, slot: Slot) -> Bool {
  (FeederHost.identify returned :empty or FeederHost.identify returned :found(_))
    and @was_feeder_in_doubt(slot)
}

// The host was asked about some other slot, and named this slot's feeder, in time or not.
spec fn Job.has_feeder_answered_elsewhere(self, slot: Slot) -> Bool {
  @setup.get(slot) is some(row)
    and any FeederHost.identify(asked) returned reply {
      asked != slot
        and reply is :found(identity) | :cut_short(:found(identity))
        and identity.feeder == row.feeder
    }
}

// The slot is released, waiting or blocked as it was, with the same tape.
spec fn Job.keeps_state_of(self, slot: Slot, before: Job) -> Bool {
  identical(@release(slot), before.release(slot))
    and @tape(slot) == before.tape(slot)
    and @is_accepted(slot) == before.is_accepted(slot)
}

// Nothing has changed but this slot and its row.
spec fn Job.keeps_all_but(self, slot: Slot, before: Job) -> Bool {
  @has_missed_scans == before.has_missed_scans and every other: Slot {
    other == slot
      or (@setup.get(other) == before.setup.get(other) and @keeps_state_of(other, before))
  }
}

// Every other slot is as it was, unless its feeder has just answered for this one.
spec fn Job.differs_only_in(self, slot: Slot, before: Job) -> Bool {
  identical(@setup, before.setup) and every other: Slot {
    other == slot or @has_feeder_answered_elsewhere(other) or @keeps_state_of(other, before)
  }
}
