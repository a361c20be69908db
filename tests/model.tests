// Runs generated shifts on a job and on a model that's written from the rules alone.

import feeders {
  FeederHost, FeederId, Identity, Job, PartNumber, Reel, ReelId, Refusal, Scanner, Setup,
}

with feeders

// The slots share two parts, each of which is one slot's own and the other's alternate.
const sheet = "slot,feeder,part,alternates\n1,F-1,R10K,R10K-B;R10K-C\n2,F-2,R10K-B,R10K;C100N\n"

// The job uses slots 1 and 2, and not 3.
type AnySlot = Int where 1 <= it <= 3

table Part       | number: Str | fits_1: Bool | fits_2: Bool {
  resistor       | "R10K"      | true         | true
  other_resistor | "R10K-B"    | true         | true
  third_resistor | "R10K-C"    | true         | false
  capacitor      | "C100N"     | false        | true
  lower_case     | "r10k"      | false        | false
}

// What can be wrong during a check. Each of the three may go wrong by itself, or with the others.
type FeederFault = missing | swapped | misplaced | swapped_and_misplaced | host_down

type ScanFault =
  | not_scanned
  | scanner_down
  | too_old
  | dated_ahead
  | after_an_old_one
  | misread
  | not_a_label
  | two_labels

data Check {
  slot: AnySlot,
  part: Part,
  reel_number: ReelNumber,
  is_empty: Bool = false,
  feeder_fault: FeederFault? = none,
  scan_fault: ScanFault? = none,
}

type ReelNumber = Int where 1 <= it <= 6
type Step = load(Check) | splice(Check) | unload(AnySlot)

fn Check.reel(self) -> Reel {
  Reel {
    part: PartNumber(copy @part.number),
    id: ReelId("REEL-{@reel_number}"),
    quantity: if @is_empty { 0 } else { 100 },
  }
}

fn Check.other_slot(self) -> Int { @slot % 3 + 1 }

fn Check.is_swapped(self) -> Bool { @feeder_fault is some(:swapped | :swapped_and_misplaced) }

fn feeder_of(slot: Int) -> FeederId { FeederId("F-{slot}") }

fn stage(check: Check) {
  FeederHost.is_down = check.feeder_fault == :host_down
  is_misplaced = check.feeder_fault is some(:misplaced | :swapped_and_misplaced)
  FeederHost.identities[check.slot] = Identity {
    feeder: feeder_of(if check.is_swapped() { check.other_slot() } else { check.slot }),
    slot: if is_misplaced { check.other_slot() } else { check.slot },
  }

  if check.feeder_fault == :missing { FeederHost.pull_out(check.slot) }

  label = check.reel().label()
  Scanner.is_down = check.scan_fault == :scanner_down
  match check.scan_fault {
    none | some(:scanner_down) => Scanner.scan_label(label)
    some(:not_scanned) => {}
    some(:too_old) => Scanner.scan_label(label, age: 61s)
    some(:dated_ahead) => Scanner.scan_label(label, age: -61s)
    some(:after_an_old_one) => {
      Scanner.scan(Reel { ..check.reel(), id: "OTHER" }, age: 1h)
      Scanner.scan_label(label)
    }
    some(:misread) => Scanner.scan_label(label.replace("REEL", "RFEL"))
    some(:not_a_label) => Scanner.scan_label("WHO;7;21")
    some(:two_labels) => {
      Scanner.scan_label(label)
      Scanner.scan(Reel { ..check.reel(), id: "OTHER" })
    }
  }
}

data ModelSlot { is_running: Bool = false, tape: List<Reel> = [] }
data Model { slots: List<ModelSlot>, was_scanner_down: Bool = false }

fn Model.read_scan(edit self, check: Check) {
  follows_failure = replace(edit @was_scanner_down, check.scan_fault == :scanner_down)
  if check.scan_fault == :scanner_down {
    fail Refusal.scanner_failed(`".": no such file or folder`)
  }

  if follows_failure or check.scan_fault == :not_scanned { fail Refusal.no_scan }
  if check.scan_fault is some(:too_old | :dated_ahead | :after_an_old_one) {
    fail Refusal.scan_too_old
  }

  if check.scan_fault == :two_labels { fail Refusal.several_scans }
  if check.scan_fault == :misread { fail Refusal.bad_label(:wrong_check_digits) }
  if check.scan_fault == :not_a_label { fail Refusal.bad_label(:not_a_label) }
}

fn Model.match_setup(edit self, check: Check) {
  if check.slot == 3 { fail Refusal.unknown_slot }
  if check.is_swapped() { @slots[check.other_slot()] = ModelSlot {} }
  if check.feeder_fault is some(fault) {
    fail match fault {
      :missing => Refusal.no_feeder
      :host_down => :host_failed("the host is down")
      :misplaced | :swapped_and_misplaced => :mismatch(:wrong_slot(check.other_slot()))
      :swapped => :mismatch(:wrong_feeder(feeder_of(check.slot), feeder_of(check.other_slot())))
    }
  }

  if check.slot == 1 and not check.part.fits_1 {
    fail Refusal.mismatch(:wrong_part("R10K", check.reel().part))
  }

  if check.slot == 2 and not check.part.fits_2 {
    fail Refusal.mismatch(:wrong_part("R10K-B", check.reel().part))
  }
}

fn Model.look_on_other_tapes(self, check: Check) {
  for number, slot in @slots {
    if number != check.slot and slot.tape.any(reel => reel.id == check.reel().id) {
      fail Refusal.on_another_tape(number)
    }
  }
}

fn Model.load(edit self, check: Check) {
  @slots[check.slot] = ModelSlot {}
  @read_scan(check)
  @match_setup(check)
  if check.is_empty { fail Refusal.empty_reel }
  @look_on_other_tapes(check)
  @slots[check.slot] = ModelSlot { is_running: true, tape: [check.reel()] }
}

fn Model.splice(edit self, check: Check) {
  @slots[check.slot].is_running = false
  @read_scan(check)

  tape = @slots[check.slot].tape
  if tape.is_empty() { fail Refusal.not_loaded }
  if check.feeder_fault is not (none | some(:host_down)) { @slots[check.slot].tape.clear() }
  @match_setup(check)
  if check.is_empty { fail Refusal.empty_reel }
  if tape.any(reel => reel.id == check.reel().id) { fail Refusal.already_on_tape }
  @look_on_other_tapes(check)
  @slots[check.slot] = ModelSlot { is_running: true, tape: tape + [check.reel()] }
}

fn refusal_of(check: fn() fails Refusal) -> Refusal? {
  check() catch refusal { return refusal }
  none
}

fn run_shift(steps: [Step]) {
  var job = Job.new(Setup.parse(sheet)), model = Model { slots: List.filled(4, ModelSlot {}) }
  for step in steps {
    match step {
      :load(check) => {
        stage(check)
        expect refusal_of(() => job.load(check.slot)) == refusal_of(() => model.load(check))
      }
      :splice(check) => {
        stage(check)
        expect refusal_of(() => job.splice(check.slot)) == refusal_of(() => model.splice(check))
      }
      :unload(slot) => {
        model.slots[slot] = ModelSlot {}
        job.unload(slot)
      }
    }

    for slot in 1..=3 {
      expected = model.slots[slot]
      expect job.is_blocked(slot) == not expected.is_running
      expect job.tape(slot) == expected.tape
      if job.release(slot) is some(release) {
        expect release.slot() == slot and release.feeder() == feeder_of(slot)
        expect release.reel() == expected.tape.last()
      }
    }

    blocked = [1, 2].filter(slot => not model.slots[slot].is_running)
    expect job.blocked_slots().map(slot => Int(slot)) == blocked
    expect job.is_ready() == blocked.is_empty()
  }
}

// Few generated checks match, so both slots are loaded first, to give splices something to go on.
fn after_loading(steps: [Step]) -> List<Step> {
  var all: List<Step> = [
    :load(Check { slot: 1, part: :resistor, reel_number: 1 }),
    :load(Check { slot: 2, part: :capacitor, reel_number: 5 }),
  ]

  all.extend(steps)
  all
}

test "a job agrees with the model" (steps: List<Step>) { run_shift(after_loading(steps)) }

test "it agrees over a shift in which only the reels are wrong" (
  reels: List<(AnySlot, Part, ReelNumber)>,
) {
  run_shift(after_loading(reels.map(((slot, part, reel_number)) => {
    Step.splice(Check { slot, part, reel_number })
  })))
}

// The steps that follow would show a scan that was left over, or a tape that wasn't forgotten.
fn run_with_sequels(step: Step) {
  good = Check { slot: 1, part: :other_resistor, reel_number: 3 }
  unscanned = Check { ..good, slot: 2, scan_fault: :not_scanned }
  next = Check { ..good, reel_number: 4 }
  run_shift(after_loading([step, :load(unscanned), :splice(good)]))
  run_shift(after_loading([step, :splice(good), :splice(next)]))
}

test "every mix of faults in a load or a splice is followed as the model says" {
  feeder_fault = each(FeederFault.all.map(fault => some(fault)) + [none])
  scan_fault = each(ScanFault.all.map(fault => some(fault)) + [none])
  for slot in 1..=3 {
    for part in Part.all {
      // These are slot 1's reel, a new one, and slot 2's.
      for reel_number in [1, 2, 5] {
        for is_empty in [false, true] {
          check = Check { slot, part, reel_number, is_empty, feeder_fault, scan_fault }
          run_with_sequels(:load(check))
          run_with_sequels(:splice(check))
        }
      }
    }
  }
}
