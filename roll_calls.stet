// Asks whether each loaded feeder is still in its slot.

part of feeders

// After this many, the host is taken to be down, since each question could cost 5 seconds.
const max_unanswered_in_a_row = 3

pub data BlockedSlot { slot: Slot, reason: BlockReason }

// Asks the host about each slot that has a tape, and reports those that end up blocked, in the
// sheet's order. A slot that's blocked only for want of an answer is released by a later roll call.
pub fn Job.roll_call(edit self) -> List<BlockedSlot> uses FeederHost {
  claim identical(@setup, old @setup) and @has_missed_scans == old @has_missed_scans

  // No slot runs without its feeder's word, after a refused check, or with another tape.
  claim every slot: Slot {
    @is_blocked(slot)
      or (@was_heard(slot)
        and (old self).is_accepted(slot)
        and @tape(slot) == (old self).tape(slot))
  }

  // Only the host's word that a feeder has gone costs a rescan.
  claim every slot: Slot {
    @follows_replies(slot, (old self).tape(slot), (old self).is_accepted(slot))
  }

  claim if was_always_answered() {
    every slot: Slot { @tape(slot).is_empty() or @was_heard(slot) }
  }

  claim every slot: Slot {
    reports(result, slot) == (not (old self).tape(slot).is_empty() and @is_blocked(slot))
  }

  loaded = @loaded_slots()
  rows = @setup.row_list()

  // Each release has to be earned again, so stopping early leaves the remaining slots blocked.
  @take_back_releases()

  var reasons = Map<Slot, BlockReason>(), unanswered_in_a_row = 0
  for at, row in rows {
    invariant identical(@setup, old @setup) and @has_missed_scans == old @has_missed_scans
    invariant every each: Slot {
      @follows_replies(each, (old self).tape(each), (old self).is_accepted(each))
    }

    invariant if was_always_answered() {
      unanswered_in_a_row == 0
        and every i in 0..at { @tape(rows[i].slot).is_empty() or @was_heard(rows[i].slot) }
    }

    // A slot with no tape isn't asked about, even if it had one until an earlier reply.
    slot = row.slot
    reel = copy (@tape(slot).last() else continue)

    reply = FeederHost.identify(slot)
    if @other_slot_named_by(reply, slot) is some(home) {
      @forget(home, :answered_for(slot), edit reasons)
    }

    unanswered_in_a_row = if reply is :found(_) | :empty { 0 } else { unanswered_in_a_row + 1 }
    match reply {
      :found(identity) => @hear(row, identity, reel, edit reasons)
      :empty => @forget(slot, :no_feeder, edit reasons)
      :unreachable(_) | :garbled | :malformed | :timed_out | :cut_short(_) => {}
      :canceled => break
    }

    if unanswered_in_a_row == max_unanswered_in_a_row { break }
  }

  prove every each: Slot {
    @follows_replies(each, (old self).tape(each), (old self).is_accepted(each))
  }

  blocked = loaded.filter(slot => @is_blocked(slot))
  blocked.map(slot => BlockedSlot { slot, reason: reasons.get(slot) else :unanswered })
}

// Makes each released slot wait.
fn Job.take_back_releases(edit self) {
  claim identical(@setup, old @setup) and @has_missed_scans == old @has_missed_scans
  claim every slot: Slot {
    @is_blocked(slot)
      and @tape(slot) == (old self).tape(slot)
      and @is_accepted(slot) == (old self).is_accepted(slot)
  }

  for _, edit loaded in @loaded {
    if loaded.status is :released(_) { loaded.status = :waiting }
  }
}

// Returns the slots that have tapes, in the sheet's order.
fn Job.loaded_slots(self) -> List<Slot> {
  claim every slot: Slot { result.has(slot) == not @tape(slot).is_empty() }

  @setup.slots().filter(slot => not @tape(slot).is_empty())
}

// Acts on a feeder's answer from the row's slot, whose tape ends with this reel.
fn Job.hear(
  edit self,
  row: SlotSetup,
  identity: Identity,
  reel: Reel,
  edit reasons: Map<Slot, BlockReason>,
) {
  proved require @setup.get(row.slot) == row and @tape(row.slot).last() == reel
  claim identical(@setup, old @setup) and @keeps_all_but(row.slot, old self)
  claim if identity.slot == row.slot and identity.feeder == row.feeder {
    @tape(row.slot) == (old self).tape(row.slot)
      and @is_accepted(row.slot) == (old self).is_accepted(row.slot)
      and @is_blocked(row.slot) == not @is_accepted(row.slot)
  } else {
    @tape(row.slot).is_empty()
  }

  slot = row.slot
  release = releases.issue(row, identity, reel) catch mismatch {
    return @forget(slot, :mismatch(mismatch), edit reasons)
  }

  match @loaded[slot].status {
    :released(_) | :waiting => @loaded[slot].status = :released(release)
    :refused => reasons[slot] = :needs_splice_or_load
  }
}

// A tape is only forgotten once, so its slot's reason is the first cause.
fn Job.forget(edit self, slot: Slot, reason: BlockReason, edit reasons: Map<Slot, BlockReason>) {
  claim identical(@setup, old @setup) and @keeps_all_but(slot, old self)
  claim @tape(slot).is_empty()

  if not @tape(slot).is_empty() { reasons[slot] = reason }
  @unload(slot)
}

// The slot came to a roll call with this tape, and was released or waiting if `was_accepted`.
spec fn Job.follows_replies(self, slot: Slot, tape: [Reel], was_accepted: Bool) -> Bool {
  if @was_found_gone(slot) {
    @tape(slot).is_empty() and not @is_accepted(slot) and @is_blocked(slot)
  } else {
    @tape(slot) == tape
      and @is_accepted(slot) == was_accepted
      and @is_blocked(slot) == not (was_accepted and @was_heard(slot))
  }
}

// The host was asked about the slot, and answered in time that the slot's own feeder is in it.
spec fn Job.was_heard(self, slot: Slot) -> Bool {
  @setup.get(slot) is some(row)
    and any FeederHost.identify(asked) returned :found(identity) {
      asked == slot and identity.slot == slot and identity.feeder == row.feeder
    }
}

// The host said that the slot is empty, that its feeder or that feeder's slot is wrong, or that its
// feeder is somewhere else.
spec fn Job.was_found_gone(self, slot: Slot) -> Bool {
  @has_feeder_answered_elsewhere(slot)
    or (@setup.get(slot) is some(row)
      and any FeederHost.identify(asked) returned reply {
        asked == slot
          and (reply is :empty
            or (reply is :found(identity)
              and (identity.slot != slot or identity.feeder != row.feeder)))
      })
}

spec fn was_always_answered() -> Bool {
  every FeederHost.identify returned reply { reply is :found(_) | :empty }
}

spec fn reports(report: [BlockedSlot], slot: Slot) -> Bool {
  any blocked in report { blocked.slot == slot }
}
