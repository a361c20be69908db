// Runs generated shifts on a job and on a model that's written from the rules alone.

import feeders {
  AlternateError, BlockReason, BlockedSlot, FeederHost, FeederId, Identity, Job, PartNumber,
  Preview, Reel, ReelId, Refusal, Scanner, Setup, Slot, SlotSetup,
}
import ./bench { watch }

with feeders

type Sheet = two_slots | five_slots | reordered | moved
type AnySlot = Int where 1 <= it <= 5

// The sheet with two slots uses 1 and 2, and not 3.
type LowSlot = Int where 1 <= it <= 3

fn row_of(
  slot: Slot,
  feeder: FeederId,
  part: PartNumber,
  alternates: [PartNumber] = [],
) -> SlotSetup {
  SlotSetup { slot, feeder, part, alternates }
}

fn Sheet.rows(self) -> List<SlotSetup> {
  // These share two parts, each of which is one slot's own and the other's alternate.
  one = row_of(1, "F-1", "R10K", ["R10K-B", "R10K-C"])
  two = row_of(2, "F-2", "R10K-B", ["R10K", "C100N"])
  three = row_of(3, "F-3", "R10K")
  four = row_of(4, "F-4", "R10K")
  five = row_of(5, "F-5", "R10K", ["R10K-C", "R10K", "R10K-B", "R10K-C"])
  match self {
    :two_slots => [one, two]
    :five_slots => [one, two, three, four, five]
    :reordered => [five, three, row_of(2, "F-2", "C100N", ["R10K"]), four, row_of(1, "F-1", "R10K")]
    :moved => [one, row_of(2, "F-3", "R10K"), row_of(3, "F-2", "R10K", ["C100N"]), five]
  }
}

fn row_in(rows: [SlotSetup], slot: Slot) -> SlotSetup? { rows.first_where(row => row.slot == slot) }

fn feeder_in(rows: [SlotSetup], slot: Slot) -> FeederId {
  row_in(rows, slot)?.feeder else FeederId("SPARE-{slot}")
}

fn fits(row: SlotSetup, reel: Reel) -> Bool {
  reel.part == row.part or row.alternates.has(reel.part)
}

table Part       | number: Str {
  resistor       | "R10K"
  other_resistor | "R10K-B"
  third_resistor | "R10K-C"
  capacitor      | "C100N"
  lower_case     | "r10k"
}

fn Part.part_number(self) -> PartNumber { PartNumber(copy @number) }

// What can be wrong during a check. Each of the three may go wrong by itself, or with the others.
type FeederFault = missing | swapped | misplaced | swapped_and_misplaced | host_down

type ScanFault =
  | not_scanned
  | scanner_down
  | too_old
  | dated_ahead
  | after_an_old_one
  | misread
  | not_a_label
  | two_labels

data Check {
  slot: AnySlot,
  part: Part,
  reel_number: ReelNumber,
  is_empty: Bool = false,
  feeder_fault: FeederFault? = none,
  scan_fault: ScanFault? = none,
}

type ReelNumber = Int where 1 <= it <= 6

// What the host says in a roll call. A slot that's given none of these hears from its own feeder.
type Reply =
  | empty
  | stranger
  | misplaced
  | feeder_of(AnySlot)
  | late_feeder_of(AnySlot)
  | unreachable
  | garbled
  | malformed
  | timed_out
  | canceled

type Replies = List<(AnySlot, Reply)>

type Step =
  | load(Check)
  | splice(Check)
  | unload(AnySlot)
  | roll_call(Replies)
  | change_over(Sheet, Replies)
  | approve(AnySlot, Part)
  | withdraw(AnySlot, Part)

fn Check.reel(self) -> Reel {
  Reel {
    part: @part.part_number(),
    id: ReelId("REEL-{@reel_number}"),
    quantity: if @is_empty { 0 } else { 100 },
  }
}

fn Check.other_slot(self) -> Int { @slot % 3 + 1 }

fn Check.is_swapped(self) -> Bool { @feeder_fault is some(:swapped | :swapped_and_misplaced) }

fn stage(check: Check, rows: [SlotSetup]) {
  FeederHost.is_down = check.feeder_fault == :host_down
  is_misplaced = check.feeder_fault is some(:misplaced | :swapped_and_misplaced)
  FeederHost.identities[check.slot] = Identity {
    feeder: feeder_in(rows, if check.is_swapped() { check.other_slot() } else { check.slot }),
    slot: if is_misplaced { check.other_slot() } else { check.slot },
  }

  if check.feeder_fault == :missing { FeederHost.pull_out(check.slot) }

  label = check.reel().label()
  Scanner.is_down = check.scan_fault == :scanner_down
  match check.scan_fault {
    none | some(:scanner_down) => Scanner.scan_label(label)
    some(:not_scanned) => {}
    some(:too_old) => Scanner.scan_label(label, age: 61s)
    some(:dated_ahead) => Scanner.scan_label(label, age: -61s)
    some(:after_an_old_one) => {
      Scanner.scan(Reel { ..check.reel(), id: "OTHER" }, age: 1h)
      Scanner.scan_label(label)
    }
    some(:misread) => Scanner.scan_label(label.replace("REEL", "RFEL"))
    some(:not_a_label) => Scanner.scan_label("WHO;7;21")
    some(:two_labels) => {
      Scanner.scan_label(label)
      Scanner.scan(Reel { ..check.reel(), id: "OTHER" })
    }
  }
}

fn reply_about(slot: Slot, replies: Replies, rows: [SlotSetup]) -> FeederHost.identify {
  own = Identity { feeder: feeder_in(rows, slot), slot }
  (_, reply) = replies.first_where(pair => pair.0 == slot) else return :found(own)
  match reply {
    :empty => :empty
    :stranger => :found(Identity { ..own, feeder: "STRANGER" })
    :misplaced => :found(Identity { ..own, slot: slot % 5 + 1 })
    :feeder_of(other) => :found(Identity { ..own, feeder: feeder_in(rows, other) })
    :late_feeder_of(other) => :cut_short(:found(Identity { ..own, feeder: feeder_in(rows, other) }))
    :unreachable => :unreachable("down")
    :garbled => :garbled
    :malformed => :malformed
    :timed_out => :timed_out
    :canceled => :canceled
  }
}

data ModelSlot { is_running: Bool = false, is_waiting: Bool = false, tape: List<Reel> = [] }

data Model {
  // The sheet's rows, with the approvals and withdrawals since it came into use.
  rows: List<SlotSetup>,
  slots: List<ModelSlot>,
  was_scanner_down: Bool = false,
}

fn Model.read_scan(edit self, check: Check) {
  follows_failure = replace(edit @was_scanner_down, check.scan_fault == :scanner_down)
  if check.scan_fault == :scanner_down {
    fail Refusal.scanner_failed(`".": no such file or folder`)
  }

  if follows_failure or check.scan_fault == :not_scanned { fail Refusal.no_scan }
  if check.scan_fault is some(:too_old | :dated_ahead | :after_an_old_one) {
    fail Refusal.scan_too_old
  }

  if check.scan_fault == :two_labels { fail Refusal.several_scans }
  if check.scan_fault == :misread { fail Refusal.bad_label(:wrong_check_digits) }
  if check.scan_fault == :not_a_label { fail Refusal.bad_label(:not_a_label) }
}

fn Model.match_setup(edit self, check: Check) {
  row = row_in(@rows, check.slot) else fail Refusal.unknown_slot
  if check.is_swapped() { @slots[check.other_slot()] = ModelSlot {} }
  if check.feeder_fault is some(fault) {
    fail match fault {
      :missing => Refusal.no_feeder
      :host_down => :host_failed("the host is down")
      :misplaced | :swapped_and_misplaced => :mismatch(:wrong_slot(check.other_slot()))
      :swapped => :mismatch(:wrong_feeder(row.feeder, feeder_in(@rows, check.other_slot())))
    }
  }

  if not fits(row, check.reel()) {
    fail Refusal.mismatch(:wrong_part(row.part, check.reel().part))
  }
}

fn Model.look_on_other_tapes(self, check: Check) {
  for number, slot in @slots {
    if number != check.slot and slot.tape.any(reel => reel.id == check.reel().id) {
      fail Refusal.on_another_tape(number)
    }
  }
}

fn Model.load(edit self, check: Check) {
  @slots[check.slot] = ModelSlot {}
  @read_scan(check)
  @match_setup(check)
  if check.is_empty { fail Refusal.empty_reel }
  @look_on_other_tapes(check)
  @slots[check.slot] = ModelSlot { is_running: true, tape: [check.reel()] }
}

fn Model.splice(edit self, check: Check) {
  @slots[check.slot] = ModelSlot { tape: @slots[check.slot].tape }
  @read_scan(check)

  tape = @slots[check.slot].tape
  if tape.is_empty() { fail Refusal.not_loaded }
  if check.feeder_fault is not (none | some(:host_down)) { @slots[check.slot].tape.clear() }
  @match_setup(check)
  if check.is_empty { fail Refusal.empty_reel }
  if tape.any(reel => reel.id == check.reel().id) { fail Refusal.already_on_tape }
  @look_on_other_tapes(check)
  @slots[check.slot] = ModelSlot { is_running: true, tape: tape + [check.reel()] }
}

// Returns the report, and the slots that were asked about.
fn Model.roll_call(edit self, replies: Replies) -> (List<BlockedSlot>, List<Slot>) {
  rows = @rows.filter(row => not @slots[row.slot].tape.is_empty())
  var causes = List<BlockedSlot>(), unanswered = List<Slot>(), asked = List<Slot>()
  var is_canceled = false
  for row in rows {
    slot = row.slot
    if @slots[slot].tape.is_empty() { continue }

    is_asking = not is_canceled and asked.last_items(3).count(each => unanswered.has(each)) < 3
    if is_asking { asked.push(slot) }
    reply: FeederHost.identify = if is_asking {
      reply_about(slot, replies, @rows)
    } else {
      :canceled
    }

    is_canceled = reply is :canceled

    if reply is :found(identity) | :cut_short(:found(identity)) {
      for other in rows.filter(other => other.slot != slot and other.feeder == identity.feeder) {
        causes.push(BlockedSlot { slot: other.slot, reason: :answered_for(slot) })
      }
    }

    state = @slots[slot]
    was_good = state.is_running or state.is_waiting
    match reply {
      :empty => causes.push(BlockedSlot { slot, reason: :no_feeder })
      :found(identity) if identity.slot != slot =>
        causes.push(BlockedSlot { slot, reason: :mismatch(:wrong_slot(identity.slot)) })
      :found(identity) if identity.feeder != row.feeder => causes.push(BlockedSlot {
        slot,
        reason: :mismatch(:wrong_feeder(row.feeder, identity.feeder)),
      })
      :found(_) => @slots[slot] = ModelSlot { is_running: was_good, tape: state.tape }
      else => {
        unanswered.push(slot)
        @slots[slot] = ModelSlot { is_waiting: was_good, tape: state.tape }
      }
    }

    for cause in causes { @slots[cause.slot] = ModelSlot {} }
  }

  report = rows.filter(row => not @slots[row.slot].is_running).map(row => {
    reason: BlockReason = if unanswered.has(row.slot) { :unanswered } else { :needs_splice_or_load }
    causes.first_where(cause => cause.slot == row.slot) else BlockedSlot { slot: row.slot, reason }
  })

  (report, asked)
}

fn Model.preview(self, next: Sheet) -> Preview {
  var preview = Preview { keep: [], load: [], clear: [] }
  for row in next.rows() {
    state = @slots[row.slot]
    is_kept = (state.is_running or state.is_waiting)
      and feeder_in(@rows, row.slot) == row.feeder
      and state.tape.all(reel => fits(row, reel))

    if is_kept { preview.keep.push(row.slot) } else { preview.load.push(row.slot) }
  }

  for row in @rows {
    if not @slots[row.slot].tape.is_empty() and row_in(next.rows(), row.slot) is none {
      preview.clear.push(row.slot)
    }
  }

  preview
}

fn Model.change_sheet(edit self, next: Sheet) {
  kept = @preview(next).keep
  for slot in 1..=5 {
    if not kept.has(slot) { @slots[slot] = ModelSlot {} }
  }

  @rows = next.rows()
}

fn Model.approve(edit self, slot: Slot, part: PartNumber) {
  at = @rows.find_where(row => row.slot == slot) else fail AlternateError.unknown_slot
  if part != @rows[at].part { @rows[at].alternates.push_unique(part) }
}

fn Model.withdraw(edit self, slot: Slot, part: PartNumber) {
  at = @rows.find_where(row => row.slot == slot) else fail AlternateError.unknown_slot
  if part == @rows[at].part { fail AlternateError.main_part(part) }
  if not @rows[at].alternates.has(part) { fail AlternateError.not_an_alternate(part) }
  while @rows[at].alternates.find(part) is some(i) { _ = @rows[at].alternates.remove(i) }
  if not @slots[slot].tape.all(reel => fits(@rows[at], reel)) { @slots[slot] = ModelSlot {} }
}

// Calls the model's roll, and expects `act` to ask the same questions and give the same report.
fn expect_roll_call(edit model: Model, replies: Replies, act: fn() -> List<BlockedSlot>) {
  (report, asked) = model.roll_call(replies)
  for slot in asked {
    FeederHost.identify.answer_next(reply_about(slot, replies, model.rows))
  }

  expect watch(act) == (report, asked)
}

fn refusal_of<E>(check: fn() fails E) -> E? {
  check() catch refusal { return refusal }
  none
}

fn run_shift(steps: [Step], sheet: Sheet = :two_slots) {
  // The last shift may have ended with a scan that couldn't be read.
  Scanner.waiting.clear()
  var job = Job.new(Setup.new(sheet.rows()))
  var model = Model { rows: sheet.rows(), slots: List.filled(6, ModelSlot {}) }
  for step in steps {
    match step {
      :load(check) => {
        stage(check, model.rows)
        expect refusal_of(() => job.load(check.slot)) == refusal_of(() => model.load(check))
      }
      :splice(check) => {
        stage(check, model.rows)
        expect refusal_of(() => job.splice(check.slot)) == refusal_of(() => model.splice(check))
      }
      :unload(slot) => {
        model.slots[slot] = ModelSlot {}
        job.unload(slot)
      }
      :roll_call(replies) => expect_roll_call(edit model, replies, () => job.roll_call())
      :change_over(next, replies) => {
        setup = Setup.new(next.rows())
        expect job.preview(setup) == model.preview(next)
        model.change_sheet(next)
        expect_roll_call(edit model, replies, () => job.change_over(setup))
      }
      :approve(slot, part) => {
        expect refusal_of(() => job.approve(slot, part.part_number()))
          == refusal_of(() => model.approve(slot, part.part_number()))
      }
      :withdraw(slot, part) => {
        expect refusal_of(() => job.withdraw(slot, part.part_number()))
          == refusal_of(() => model.withdraw(slot, part.part_number()))
      }
    }

    for row in model.rows { expect job.setup.get(row.slot) == row }

    for slot in 1..=5 {
      expected = model.slots[slot]
      expect job.is_blocked(slot) == not expected.is_running
      expect job.tape(slot) == expected.tape
      if job.release(slot) is some(release) {
        expect release.slot() == slot and release.feeder() == feeder_in(model.rows, slot)
        expect release.reel() == expected.tape.last()
      }
    }

    blocked = model.rows.map(row => row.slot).filter(slot => not model.slots[slot].is_running)
    expect job.blocked_slots() == blocked
    expect job.is_ready() == blocked.is_empty()
  }
}

// Few generated checks match, so both slots are loaded first, to give splices something to go on.
fn after_loading(steps: [Step]) -> List<Step> {
  var all: List<Step> = [
    :load(Check { slot: 1, part: :resistor, reel_number: 1 }),
    :load(Check { slot: 2, part: :capacitor, reel_number: 5 }),
  ]

  all.extend(steps)
  all
}

test "a job agrees with the model" (steps: List<Step>) { run_shift(after_loading(steps)) }

test "it agrees over a shift in which only the reels are wrong" (
  reels: List<(LowSlot, Part, ReelNumber)>,
) {
  run_shift(after_loading(reels.map(((slot, part, reel_number)) => {
    Step.splice(Check { slot, part, reel_number })
  })))
}

// The steps that follow would show a scan that was left over, or a tape that wasn't forgotten.
fn run_with_sequels(step: Step) {
  good = Check { slot: 1, part: :other_resistor, reel_number: 3 }
  unscanned = Check { ..good, slot: 2, scan_fault: :not_scanned }
  next = Check { ..good, reel_number: 4 }
  run_shift(after_loading([step, :load(unscanned), :splice(good)]))
  run_shift(after_loading([step, :splice(good), :splice(next)]))
}

test "every mix of faults in a load or a splice is followed as the model says" {
  feeder_fault = each(FeederFault.all.map(fault => some(fault)) + [none])
  scan_fault = each(ScanFault.all.map(fault => some(fault)) + [none])
  for slot in 1..=3 {
    for part in Part.all {
      // These are slot 1's reel, a new one, and slot 2's.
      for reel_number in [1, 2, 5] {
        for is_empty in [false, true] {
          check = Check { slot, part, reel_number, is_empty, feeder_fault, scan_fault }
          run_with_sequels(:load(check))
          run_with_sequels(:splice(check))
        }
      }
    }
  }
}

// Every slot is loaded first, and a roll call at the end shows which were left waiting.
fn run_five_slots(steps: [Step]) {
  var all = after_loading([])
  for slot in 3..=5 {
    all.push(:load(Check { slot, part: :resistor, reel_number: slot - 1 }))
  }

  all.extend(steps)
  all.push(:roll_call([]))
  run_shift(all, :five_slots)
}

test "it agrees over a shift on five slots" (steps: List<Step>) { run_five_slots(steps) }

test "every mix of replies about four slots is followed as the model says" {
  set_time_limit(120s)
  replies: List<Reply> = [
    :empty,
    :misplaced,
    :late_feeder_of(2),
    :garbled,
    :canceled,
    :feeder_of(1),
    :feeder_of(3),
    :feeder_of(4),
  ]
  first = each(replies)
  second = each(replies + [:feeder_of(2)])
  refused = Check { slot: 3, part: :resistor, reel_number: 6, is_empty: true }
  for third in replies {
    for fourth in replies {
      mix: Replies = [(1, first), (2, second), (3, third), (4, fourth)]
      run_five_slots([:splice(refused), :roll_call(mix)])
      run_five_slots([:change_over(:reordered, mix)])
    }
  }
}

test "whatever is done to a slot, running or waiting, any changeover goes as the model says" {
  check = Check { slot: 1, part: :other_resistor, reel_number: 6 }
  feeder_fault = each(FeederFault.all.map(fault => some(fault)) + [none])
  replies = each<Replies>([], [(1, :garbled), (2, :timed_out)])
  for scan_fault in ScanFault.all.map(fault => some(fault)) + [none] {
    faulty = Check { ..check, feeder_fault, scan_fault }
    for step in [Step.load(faulty), :splice(faulty), :unload(1)] {
      run_five_slots([:roll_call(replies), step])
      for next in Sheet.all {
        run_five_slots([:roll_call(replies), step, :change_over(next, [])])
      }
    }
  }
}

// Slot 1 has two parts on its tape, slot 2 runs an alternate, and slot 5 lists one twice.
test "any two changes of a slot's alternates, running or not, go as the model says" {
  slot = each<AnySlot>(1, 2, 5)
  first = each(Part.all)
  refused = Check { slot, part: :resistor, reel_number: 6, is_empty: true }
  before = each<Step>(:roll_call([]), :roll_call([(slot, :garbled)]), :splice(refused))
  spliced = Check { slot: 1, part: :other_resistor, reel_number: 6 }
  for second in Part.all {
    check = Check { slot, part: first, reel_number: 6 }
    for change in [Step.approve(slot, first), :withdraw(slot, first)] {
      for next in [Step.approve(slot, second), :withdraw(slot, second)] {
        run_five_slots([:splice(spliced), before, change, next])
        run_five_slots([before, change, :splice(check), next, :load(check)])
        run_five_slots([before, change, next, :change_over(:five_slots, []), :splice(check)])
      }
    }
  }
}
