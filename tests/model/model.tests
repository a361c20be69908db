// What a job should do, written from the rules alone. It borrows the package's types, to compare
// answers, and none of its logic.

import feeders {
  AlternateError, BlockReason, BlockedSlot, FeederHost, PartNumber, Preview, Reel, Refusal, Slot,
  SlotSetup,
}
import ./steps { Check, Replies, Sheet, feeder_in, reply_about, row_in }

pub data ModelSlot { is_running: Bool = false, is_waiting: Bool = false, tape: List<Reel> = [] }

pub data Model {
  // The sheet's rows, with the approvals and withdrawals since it came into use.
  rows: List<SlotSetup>,
  slots: List<ModelSlot>,
  was_scanner_down: Bool = false,
}

fn fits(row: SlotSetup, reel: Reel) -> Bool {
  reel.part == row.part or row.alternates.has(reel.part)
}

fn Model.read_scan(edit self, check: Check) {
  follows_failure = replace(edit @was_scanner_down, check.scan_fault == :scanner_down)
  if check.scan_fault == :scanner_down {
    fail Refusal.scanner_failed(`".": no such file or folder`)
  }

  if follows_failure or check.scan_fault == :not_scanned { fail Refusal.no_scan }
  if check.scan_fault is some(:too_old | :dated_ahead | :after_an_old_one) {
    fail Refusal.scan_too_old
  }

  if check.scan_fault == :two_labels { fail Refusal.several_scans }
  if check.scan_fault == :misread { fail Refusal.bad_label(:wrong_check_digits) }
  if check.scan_fault == :not_a_label { fail Refusal.bad_label(:not_a_label) }
}

fn Model.match_setup(edit self, check: Check) {
  row = row_in(@rows, check.slot) else fail Refusal.unknown_slot
  if check.is_swapped() { @slots[check.other_slot()] = ModelSlot {} }
  if check.feeder_fault is some(fault) {
    fail match fault {
      :missing => Refusal.no_feeder
      :host_down => :host_failed("the host is down")
      :misplaced | :swapped_and_misplaced => :mismatch(:wrong_slot(check.other_slot()))
      :swapped => :mismatch(:wrong_feeder(row.feeder, feeder_in(@rows, check.other_slot())))
    }
  }

  if not fits(row, check.reel()) {
    fail Refusal.mismatch(:wrong_part(row.part, check.reel().part))
  }
}

fn Model.look_on_other_tapes(self, check: Check) {
  for number, slot in @slots {
    if number != check.slot and slot.tape.any(reel => reel.id == check.reel().id) {
      fail Refusal.on_another_tape(number)
    }
  }
}

pub fn Model.load(edit self, check: Check) {
  @slots[check.slot] = ModelSlot {}
  @read_scan(check)
  @match_setup(check)
  if check.is_empty { fail Refusal.empty_reel }
  @look_on_other_tapes(check)
  @slots[check.slot] = ModelSlot { is_running: true, tape: [check.reel()] }
}

pub fn Model.splice(edit self, check: Check) {
  @slots[check.slot] = ModelSlot { tape: @slots[check.slot].tape }
  @read_scan(check)

  tape = @slots[check.slot].tape
  if tape.is_empty() { fail Refusal.not_loaded }
  if check.feeder_fault is not (none | some(:host_down)) { @slots[check.slot].tape.clear() }
  @match_setup(check)
  if check.is_empty { fail Refusal.empty_reel }
  if tape.any(reel => reel.id == check.reel().id) { fail Refusal.already_on_tape }
  @look_on_other_tapes(check)
  @slots[check.slot] = ModelSlot { is_running: true, tape: tape + [check.reel()] }
}

// Returns the report, and the slots that were asked about.
pub fn Model.roll_call(edit self, replies: Replies) -> (List<BlockedSlot>, List<Slot>) {
  rows = @rows.filter(row => not @slots[row.slot].tape.is_empty())
  var causes = List<BlockedSlot>(), unanswered = List<Slot>(), asked = List<Slot>()
  var is_canceled = false
  for row in rows {
    slot = row.slot
    if @slots[slot].tape.is_empty() { continue }

    is_asking = not is_canceled and asked.last_items(3).count(each => unanswered.has(each)) < 3
    if is_asking { asked.push(slot) }
    reply: FeederHost.identify = if is_asking {
      reply_about(slot, replies, @rows)
    } else {
      :canceled
    }

    is_canceled = reply is :canceled

    if reply is :found(identity) | :cut_short(:found(identity)) {
      for other in rows.filter(other => other.slot != slot and other.feeder == identity.feeder) {
        causes.push(BlockedSlot { slot: other.slot, reason: :answered_for(slot) })
      }
    }

    state = @slots[slot]
    was_good = state.is_running or state.is_waiting
    match reply {
      :empty => causes.push(BlockedSlot { slot, reason: :no_feeder })
      :found(identity) if identity.slot != slot =>
        causes.push(BlockedSlot { slot, reason: :mismatch(:wrong_slot(identity.slot)) })
      :found(identity) if identity.feeder != row.feeder => causes.push(BlockedSlot {
        slot,
        reason: :mismatch(:wrong_feeder(row.feeder, identity.feeder)),
      })
      :found(_) => @slots[slot] = ModelSlot { is_running: was_good, tape: state.tape }
      else => {
        unanswered.push(slot)
        @slots[slot] = ModelSlot { is_waiting: was_good, tape: state.tape }
      }
    }

    for cause in causes { @slots[cause.slot] = ModelSlot {} }
  }

  report = rows.filter(row => not @slots[row.slot].is_running).map(row => {
    reason: BlockReason = if unanswered.has(row.slot) { :unanswered } else { :needs_splice_or_load }
    causes.first_where(cause => cause.slot == row.slot) else BlockedSlot { slot: row.slot, reason }
  })

  (report, asked)
}

pub fn Model.preview(self, next: Sheet) -> Preview {
  var preview = Preview { keep: [], load: [], clear: [] }
  for row in next.rows() {
    state = @slots[row.slot]
    is_kept = (state.is_running or state.is_waiting)
      and feeder_in(@rows, row.slot) == row.feeder
      and state.tape.all(reel => fits(row, reel))

    if is_kept { preview.keep.push(row.slot) } else { preview.load.push(row.slot) }
  }

  for row in @rows {
    if not @slots[row.slot].tape.is_empty() and row_in(next.rows(), row.slot) is none {
      preview.clear.push(row.slot)
    }
  }

  preview
}

pub fn Model.change_sheet(edit self, next: Sheet) {
  kept = @preview(next).keep
  for slot in 1..=5 {
    if not kept.has(slot) { @slots[slot] = ModelSlot {} }
  }

  @rows = next.rows()
}

pub fn Model.approve(edit self, slot: Slot, part: PartNumber) {
  at = @rows.find_where(row => row.slot == slot) else fail AlternateError.unknown_slot
  if part != @rows[at].part { @rows[at].alternates.push_unique(part) }
}

pub fn Model.withdraw(edit self, slot: Slot, part: PartNumber) {
  at = @rows.find_where(row => row.slot == slot) else fail AlternateError.unknown_slot
  if part == @rows[at].part { fail AlternateError.main_part(part) }
  if not @rows[at].alternates.has(part) { fail AlternateError.not_an_alternate(part) }
  while @rows[at].alternates.find(part) is some(i) { _ = @rows[at].alternates.remove(i) }
  if not @slots[slot].tape.all(reel => fits(@rows[at], reel)) { @slots[slot] = ModelSlot {} }
}
