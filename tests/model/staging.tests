// Stages each step of a shift on the fakes, and expects a job and the model to take it alike.

import feeders { BlockedSlot, FeederHost, Identity, Job, Reel, Scanner, Setup, SlotSetup }
import /tests/bench { watch }
import ./model { Model, ModelSlot }
import ./steps { Check, Replies, Sheet, Step, feeder_in, reply_about }

with feeders

pub fn run_shift(steps: [Step], sheet: Sheet = :two_slots) {
  // The last shift may have ended with a scan that couldn't be read.
  Scanner.waiting.clear()
  var job = Job.new(Setup.new(sheet.rows()))
  var model = Model { rows: sheet.rows(), slots: List.filled(6, ModelSlot {}) }
  for step in steps {
    match step {
      :load(check) => {
        stage(check, model.rows)
        expect refusal_of(() => job.load(check.slot)) == refusal_of(() => model.load(check))
      }
      :splice(check) => {
        stage(check, model.rows)
        expect refusal_of(() => job.splice(check.slot)) == refusal_of(() => model.splice(check))
      }
      :unload(slot) => {
        model.slots[slot] = ModelSlot {}
        job.unload(slot)
      }
      :roll_call(replies) => expect_roll_call(edit model, replies, () => job.roll_call())
      :change_over(next, replies) => {
        setup = Setup.new(next.rows())
        expect job.preview(setup) == model.preview(next)
        model.change_sheet(next)
        expect_roll_call(edit model, replies, () => job.change_over(setup))
      }
      :approve(slot, part) => {
        expect refusal_of(() => job.approve(slot, part.part_number()))
          == refusal_of(() => model.approve(slot, part.part_number()))
      }
      :withdraw(slot, part) => {
        expect refusal_of(() => job.withdraw(slot, part.part_number()))
          == refusal_of(() => model.withdraw(slot, part.part_number()))
      }
    }

    for row in model.rows { expect job.setup.get(row.slot) == row }

    for slot in 1..=5 {
      expected = model.slots[slot]
      expect job.is_blocked(slot) == not expected.is_running
      expect job.tape(slot) == expected.tape
      if job.release(slot) is some(release) {
        expect release.slot() == slot and release.feeder() == feeder_in(model.rows, slot)
        expect release.reel() == expected.tape.last()
      }
    }

    blocked = model.rows.map(row => row.slot).filter(slot => not model.slots[slot].is_running)
    expect job.blocked_slots() == blocked
    expect job.is_ready() == blocked.is_empty()
  }
}

fn stage(check: Check, rows: [SlotSetup]) {
  FeederHost.is_down = check.feeder_fault == :host_down
  is_misplaced = check.feeder_fault is some(:misplaced | :swapped_and_misplaced)
  FeederHost.identities[check.slot] = Identity {
    feeder: feeder_in(rows, if check.is_swapped() { check.other_slot() } else { check.slot }),
    slot: if is_misplaced { check.other_slot() } else { check.slot },
  }

  if check.feeder_fault == :missing { FeederHost.pull_out(check.slot) }

  label = check.reel().label()
  Scanner.is_down = check.scan_fault == :scanner_down
  match check.scan_fault {
    none | some(:scanner_down) => Scanner.scan_label(label)
    some(:not_scanned) => {}
    some(:too_old) => Scanner.scan_label(label, age: 61s)
    some(:dated_ahead) => Scanner.scan_label(label, age: -61s)
    some(:after_an_old_one) => {
      Scanner.scan(Reel { ..check.reel(), id: "OTHER" }, age: 1h)
      Scanner.scan_label(label)
    }
    some(:misread) => Scanner.scan_label(label.replace("REEL", "RFEL"))
    some(:not_a_label) => Scanner.scan_label("WHO;7;21")
    some(:two_labels) => {
      Scanner.scan_label(label)
      Scanner.scan(Reel { ..check.reel(), id: "OTHER" })
    }
  }
}

// Calls the model's roll, and expects `act` to ask the same questions and give the same report.
fn expect_roll_call(edit model: Model, replies: Replies, act: fn() -> List<BlockedSlot>) {
  (report, asked) = model.roll_call(replies)
  for slot in asked {
    FeederHost.identify.answer_next(reply_about(slot, replies, model.rows))
  }

  expect watch(act) == (report, asked)
}

fn refusal_of<E>(check: fn() fails E) -> E? {
  check() catch refusal { return refusal }
  none
}
