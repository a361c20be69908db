// The shifts on which a job is compared with the model.

import feeders
import ./staging { run_shift }
import ./steps {
  AnySlot, Check, FeederFault, Part, ReelNumber, Replies, Reply, ScanFault, Sheet, Step,
}

with feeders

// The sheet with two slots uses 1 and 2, and not 3.
type LowSlot = Int where 1 <= it <= 3

// Few generated checks match, so both slots are loaded first, to give splices something to go on.
fn after_loading(steps: [Step]) -> List<Step> {
  var all: List<Step> = [
    :load(Check { slot: 1, part: :resistor, reel_number: 1 }),
    :load(Check { slot: 2, part: :capacitor, reel_number: 5 }),
  ]

  all.extend(steps)
  all
}

// The steps that follow would show a scan that was left over, or a tape that wasn't forgotten.
fn run_with_sequels(step: Step) {
  good = Check { slot: 1, part: :other_resistor, reel_number: 3 }
  unscanned = Check { ..good, slot: 2, scan_fault: :not_scanned }
  next = Check { ..good, reel_number: 4 }
  run_shift(after_loading([step, :load(unscanned), :splice(good)]))
  run_shift(after_loading([step, :splice(good), :splice(next)]))
}

// Every slot is loaded first, and a roll call at the end shows which were left waiting.
fn run_five_slots(steps: [Step]) {
  var all = after_loading([])
  for slot in 3..=5 {
    all.push(:load(Check { slot, part: :resistor, reel_number: slot - 1 }))
  }

  all.extend(steps)
  all.push(:roll_call([]))
  run_shift(all, :five_slots)
}

test "a job agrees with the model" (steps: List<Step>) { run_shift(after_loading(steps)) }

test "a job agrees with the model over a shift in which only the reels are wrong" (
  reels: List<(LowSlot, Part, ReelNumber)>,
) {
  run_shift(after_loading(reels.map(((slot, part, reel_number)) => {
    Step.splice(Check { slot, part, reel_number })
  })))
}

test "every mix of faults in a load or a splice is followed as the model says" {
  feeder_fault = each(FeederFault.all.map(fault => some(fault)) + [none])
  scan_fault = each(ScanFault.all.map(fault => some(fault)) + [none])
  for slot in 1..=3 {
    for part in Part.all {
      // These are slot 1's reel, a new one, and slot 2's.
      for reel_number in [1, 2, 5] {
        for is_empty in [false, true] {
          check = Check { slot, part, reel_number, is_empty, feeder_fault, scan_fault }
          run_with_sequels(:load(check))
          run_with_sequels(:splice(check))
        }
      }
    }
  }
}

test "a job agrees with the model over a shift on five slots" (steps: List<Step>) {
  run_five_slots(steps)
}

test "every mix of replies about four slots is followed as the model says" {
  set_time_limit(120s)
  replies: List<Reply> = [
    :empty,
    :misplaced,
    :late_feeder_of(2),
    :garbled,
    :canceled,
    :feeder_of(1),
    :feeder_of(3),
    :feeder_of(4),
  ]
  first = each(replies)
  second = each(replies + [:feeder_of(2)])
  refused = Check { slot: 3, part: :resistor, reel_number: 6, is_empty: true }
  for third in replies {
    for fourth in replies {
      mix: Replies = [(1, first), (2, second), (3, third), (4, fourth)]
      run_five_slots([:splice(refused), :roll_call(mix)])
      run_five_slots([:change_over(:reordered, mix)])
    }
  }
}

test "whatever is done to a slot, running or waiting, any changeover goes as the model says" {
  check = Check { slot: 1, part: :other_resistor, reel_number: 6 }
  feeder_fault = each(FeederFault.all.map(fault => some(fault)) + [none])
  replies = each<Replies>([], [(1, :garbled), (2, :timed_out)])
  for scan_fault in ScanFault.all.map(fault => some(fault)) + [none] {
    faulty = Check { ..check, feeder_fault, scan_fault }
    for step in [Step.load(faulty), :splice(faulty), :unload(1)] {
      run_five_slots([:roll_call(replies), step])
      for next in Sheet.all {
        run_five_slots([:roll_call(replies), step, :change_over(next, [])])
      }
    }
  }
}

// Slot 1 has two parts on its tape, slot 2 runs an alternate, and slot 5 lists one twice.
test "any two changes of a slot's alternates, running or not, go as the model says" {
  slot = each<AnySlot>(1, 2, 5)
  first = each(Part.all)
  refused = Check { slot, part: :resistor, reel_number: 6, is_empty: true }
  before = each<Step>(:roll_call([]), :roll_call([(slot, :garbled)]), :splice(refused))
  spliced = Check { slot: 1, part: :other_resistor, reel_number: 6 }
  for second in Part.all {
    check = Check { slot, part: first, reel_number: 6 }
    for change in [Step.approve(slot, first), :withdraw(slot, first)] {
      for next in [Step.approve(slot, second), :withdraw(slot, second)] {
        run_five_slots([:splice(spliced), before, change, next])
        run_five_slots([before, change, :splice(check), next, :load(check)])
        run_five_slots([before, change, next, :change_over(:five_slots, []), :splice(check)])
      }
    }
  }
}
