// Asks whether each loaded feeder is still in its slot.

part of feeders

// After this many, the host is taken to be down, since each question could cost 5 seconds.
const max_unanswered_in_a_row = 3

pub data BlockedSlot { slot: Slot, reason: BlockReason }

// Asks the host about each slot that has a tape, and reports those that end up blocked, in the
// sheet's order. A slot that's blocked only for want of an answer is released by a later roll call.
pub fn Job.roll_call(edit self) -> List<BlockedSlot> uses FeederHost {
  loaded = @loaded_slots()

  // Each release has to be earned again, so stopping early leaves the remaining slots blocked.
  @releases.clear()

  var reasons = Map<Slot, BlockReason>(), unanswered_in_a_row = 0
  for slot in loaded {
    // An earlier reply may have named this slot's feeder.
    if @tape(slot).is_empty() { continue }

    reply = FeederHost.identify(slot)
    if @other_slot_named_by(reply, slot) is some(home) {
      @forget(home, :answered_for(slot), edit reasons)
    }

    unanswered_in_a_row = if reply is :found(_) | :empty { 0 } else { unanswered_in_a_row + 1 }
    match reply {
      :found(identity) => @hear(slot, identity, edit reasons)
      :empty => @forget(slot, :no_feeder, edit reasons)
      :unreachable(_) | :garbled | :malformed | :timed_out | :cut_short(_) => {}
      :canceled => break
    }

    if unanswered_in_a_row == max_unanswered_in_a_row { break }
  }

  blocked = loaded.filter(slot => @is_blocked(slot))
  blocked.map(slot => BlockedSlot { slot, reason: reasons.get(slot) else :unanswered })
}

// Returns the slots that have tapes, in the sheet's order.
fn Job.loaded_slots(self) -> List<Slot> {
  @setup.slots().filter(slot => not @tape(slot).is_empty())
}

// Acts on a feeder's answer from this slot.
fn Job.hear(edit self, slot: Slot, identity: Identity, edit reasons: Map<Slot, BlockReason>) {
  proved require not @tape(slot).is_empty()

  tape = @tape(slot)
  release = releases.issue(@setup.row_of(slot), identity, tape[tape.size - 1]) catch mismatch {
    return @forget(slot, :mismatch(mismatch), edit reasons)
  }

  if @accepted.has(slot) {
    @releases[slot] = release
  } else {
    reasons[slot] = :needs_splice_or_load
  }
}

// A tape is only forgotten once, so its slot's reason is the first cause.
fn Job.forget(edit self, slot: Slot, reason: BlockReason, edit reasons: Map<Slot, BlockReason>) {
  if not @tape(slot).is_empty() { reasons[slot] = reason }
  @unload(slot)
}
