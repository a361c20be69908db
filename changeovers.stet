// Moves a job to a new setup sheet, and keeps the slots that needn't change.

part of feeders

pub data Preview {
  // Each of the new sheet's slots is in one of these two, in that sheet's order.
  keep: List<Slot>,
  load: List<Slot>,
  // The slots that have tapes and aren't in the new sheet, in the old sheet's order.
  clear: List<Slot>,
}

// Says what a changeover would do now, before its roll call.
pub fn Job.preview(self, next: Setup) -> Preview uses nothing {
  claim every slot: Slot { result.keep.has(slot) == @is_kept_by(next, slot) }
  claim every slot: Slot {
    result.load.has(slot) == (next.get(slot) is not none and not @is_kept_by(next, slot))
  }

  claim every slot: Slot {
    result.clear.has(slot) == (not @tape(slot).is_empty() and next.get(slot) is none)
  }

  Preview {
    keep: next.slots().filter(slot => @can_keep(slot, next)),
    load: next.slots().filter(slot => not @can_keep(slot, next)),
    clear: @loaded_slots().filter(slot => next.get(slot) is none),
  }
}

// Forgets each tape that can't be kept under the new sheet, and returns the report of a roll call
// of the others.
pub fn Job.change_over(edit self, take next: Setup) -> List<BlockedSlot> uses FeederHost {
  claim identical(@setup, next) and @has_missed_scans == old @has_missed_scans

  // No slot runs without its feeder's word, after a refused check, or with another tape.
  claim every slot: Slot {
    @is_blocked(slot)
      or (@was_heard(slot)
        and (old self).is_accepted(slot)
        and @tape(slot) == (old self).tape(slot))
  }

  claim every slot: Slot {
    if (old self).is_kept_by(next, slot) {
      @follows_replies(slot, (old self).tape(slot), true)
    } else {
      @is_blocked(slot) and @tape(slot).is_empty()
    }
  }

  claim if was_always_answered() {
    every slot: Slot { @tape(slot).is_empty() or @was_heard(slot) }
  }

  claim every slot: Slot {
    reports(result, slot) == ((old self).is_kept_by(next, slot) and @is_blocked(slot))
  }

  @unload_all_but_kept(next)
  @setup = next
  @roll_call()
}

fn Job.unload_all_but_kept(edit self, next: Setup) {
  claim identical(@setup, old @setup) and @has_missed_scans == old @has_missed_scans
  claim every slot: Slot {
    if (old self).is_kept_by(next, slot) {
      @is_accepted(slot) and @tape(slot) == (old self).tape(slot)
    } else {
      @tape(slot).is_empty()
    }
  }

  dropped = @loaded_slots().filter(slot => not @can_keep(slot, next))

  // A slot with no tape needs no unloading, so these are all that have to change.
  prove every slot: Slot {
    dropped.has(slot) == (not @tape(slot).is_empty() and not @is_kept_by(next, slot))
  }

  for at, slot in dropped {
    invariant every each: Slot {
      if dropped[..at].has(each) {
        @tape(each).is_empty()
      } else {
        @tape(each) == (old self).tape(each) and @is_accepted(each) == (old self).is_accepted(each)
      }
    }

    @unload(slot)
  }
}

fn Job.can_keep(self, slot: Slot, next: Setup) -> Bool {
  claim result == @is_kept_by(next, slot)

  // Any reel on the tape might be the one that's running.
  @loaded.get(slot) is some(loaded)
    and loaded.status is not :refused
    and @setup.get(slot) is some(row)
    and next.get(slot) is some(next_row)
    and next_row.feeder == row.feeder
    and loaded.tape.all(reel => next_row.accepts(reel.part))
}

spec fn Job.is_kept_by(self, next: Setup, slot: Slot) -> Bool {
  @is_accepted(slot)
    and next.get(slot) is some(row)
    and @setup.get(slot)?.feeder == row.feeder
    and every reel in @tape(slot) { row.allows(reel.part) }
}
