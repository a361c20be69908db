// Runs generated shifts on a job and on a model that's written from the rules alone.

import feeders { FeederHost, FeederId, Identity, PartNumber, Reel, ReelId, Scanner }
import ./bench { new_job }

with feeders

// The job uses slots 1 and 2, and not 3.
type AnySlot = Int where 1 <= it <= 3

table Part        | number: Str | belongs_in: Int {
  resistor        | "R10K"      | 1
  other_resistor  | "R10K-B"    | 1
  capacitor       | "C100N"     | 2
  other_capacitor | "C100N-B"   | 2
}

// What's wrong while a slot is checked. The feeder, the label and the ports are otherwise right.
type Fault =
  | feeder_missing
  | feeder_swapped
  | feeder_misplaced
  | host_down
  | scanner_down
  | not_scanned
  | misread
  | empty_reel

data Check { slot: AnySlot, part: Part, reel_number: ReelNumber, fault: Fault? }
type ReelNumber = Int where 1 <= it <= 4
type Step = load(Check) | splice(Check) | unload(AnySlot)

data ModelSlot { is_running: Bool = false, reel_numbers: List<Int> = [] }

fn stage(check: Check) {
  FeederHost.is_down = check.fault == :host_down
  FeederHost.identities[check.slot] = Identity {
    feeder: FeederId(if check.fault == :feeder_swapped { "F-9" } else { "F-{check.slot}" }),
    slot: if check.fault == :feeder_misplaced { check.slot % 3 + 1 } else { check.slot },
  }

  if check.fault == :feeder_missing { FeederHost.pull_out(check.slot) }

  label = Reel {
    part: PartNumber(copy check.part.number),
    id: ReelId("REEL-{check.reel_number}"),
    quantity: if check.fault == :empty_reel { 0 } else { 100 },
  }.label()

  Scanner.is_down = check.fault == :scanner_down
  if check.fault == :not_scanned { return }
  Scanner.scan_label(if check.fault == :misread { label.replace("REEL", "RFEL") } else { label })
}

fn ModelSlot.load(edit self, check: Check) {
  @is_running = check.part.belongs_in == check.slot and check.fault is none | some(:empty_reel)
  @reel_numbers = if @is_running { [check.reel_number] } else { [] }
}

fn ModelSlot.splice(edit self, check: Check) {
  @is_running = check.part.belongs_in == check.slot
    and check.fault is none
    and not @reel_numbers.is_empty()
    and not @reel_numbers.has(check.reel_number)

  if @is_running { @reel_numbers.push(check.reel_number) }
  if check.fault is some(:feeder_missing | :feeder_swapped | :feeder_misplaced) {
    @reel_numbers.clear()
  }
}

// No scan counts in the check that follows one whose scanner was down.
fn as_counted(check: Check, edit was_scanner_down: Bool) -> Check {
  is_ignored = replace(edit was_scanner_down, check.fault == :scanner_down)
  if is_ignored { Check { ..check, fault: :not_scanned } } else { check }
}

fn run_shift(steps: [Step]) {
  var job = new_job(), model = List.filled(4, ModelSlot {}), was_scanner_down = false
  for step in steps {
    match step {
      :load(check) => {
        stage(check)
        model[check.slot].load(as_counted(check, edit was_scanner_down))
        job.load(check.slot) catch _ { expect not model[check.slot].is_running }
      }
      :splice(check) => {
        stage(check)
        model[check.slot].splice(as_counted(check, edit was_scanner_down))
        job.splice(check.slot) catch _ { expect not model[check.slot].is_running }
      }
      :unload(slot) => {
        model[slot] = ModelSlot {}
        job.unload(slot)
      }
    }

    for slot in 1..=3 {
      expect job.is_blocked(slot) == not model[slot].is_running
      expect job.tape(slot).map(reel => "{reel.id}")
        == model[slot].reel_numbers.map(number => "REEL-{number}")
    }

    expect job.is_ready() == (model[1].is_running and model[2].is_running)
  }
}

// Few generated checks match, so both slots are loaded first, to give splices something to go on.
fn after_loading(steps: [Step]) -> List<Step> {
  var all: List<Step> = [
    :load(Check { slot: 1, part: :resistor, reel_number: 1, fault: none }),
    :load(Check { slot: 2, part: :capacitor, reel_number: 1, fault: none }),
  ]

  all.extend(steps)
  all
}

test "a job agrees with the model" (steps: List<Step>) { run_shift(after_loading(steps)) }

test "every fault in a load or a splice is followed as the model says" {
  faults = Fault.all.map(fault => some(fault)) + [none]
  good = Check { slot: 1, part: :other_resistor, reel_number: 3, fault: none }
  check = Check { slot: 1, part: each(Part.all), reel_number: each(1, 2), fault: each(faults) }
  next = Check { ..good, reel_number: 4 }
  run_shift(after_loading([each(Step.load(check), :splice(check)), :splice(good), :splice(next)]))
}
