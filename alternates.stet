// Changes one slot's alternates in the middle of a job.

part of feeders

// Adds the part to the end of the slot's alternates, unless the slot already accepts it.
pub fn Job.approve(edit self, slot: Slot, part: PartNumber) fails AlternateError uses nothing {
  claim succeeds == ((old @setup).get(slot) is not none)
  claim if fails or (old @setup).allows(slot, part) { identical(self, old self) }
  claim if (old @setup).get(slot) is some(row) and not (old @setup).allows(slot, part) {
    @has_alternates(row, row.alternates + [part])
  }

  // No slot is released or blocked, and no other slot takes a new part.
  claim @keeps_state_of(slot, old self) and @keeps_all_but(slot, old self)

  row = @setup.get(slot) else fail :unknown_slot
  if not row.accepts(part) {
    @setup.replace_row(SlotSetup { ..row, alternates: row.alternates + [part] })
  }
}

// Takes the part off the slot's alternates. If a reel of it is on the slot's tape, the slot is
// blocked until it's loaded again.
pub fn Job.withdraw(edit self, slot: Slot, part: PartNumber) fails AlternateError uses nothing {
  claim succeeds
    == ((old @setup).get(slot) is some(row) and part != row.part and row.alternates.has(part))
  claim if fails { identical(self, old self) }
  claim if succeeds and (old @setup).get(slot) is some(row) {
    @has_alternates(row, row.alternates.filter(alternate => alternate != part))
  }

  // The part can't be loaded or spliced there, and none of it is left to run.
  claim if succeeds {
    not @setup.allows(slot, part) and every reel in @tape(slot) { reel.part != part }
  }

  // No slot is released, and only a reel of that part costs a load.
  claim if succeeds and any reel in (old self).tape(slot) { reel.part == part } {
    @is_blocked(slot) and @tape(slot).is_empty()
  } else {
    @keeps_state_of(slot, old self)
  }

  claim @keeps_all_but(slot, old self)

  row = @setup.get(slot) else fail :unknown_slot
  if part == row.part { fail :main_part(part) }
  if not row.alternates.has(part) { fail :not_an_alternate(part) }
  changed = SlotSetup { ..row, alternates: row.alternates.filter(alternate => alternate != part) }

  // Any reel on the tape might be the one that's running.
  if @tape(slot).any(reel => reel.part == part) { @unload(slot) }
  @setup.replace_row(changed)
}

// The row's slot now has these alternates, and the same feeder and main part.
spec fn Job.has_alternates(self, before: SlotSetup, alternates: [PartNumber]) -> Bool {
  @setup.get(before.slot) is some(row)
    and row.feeder == before.feeder
    and row.part == before.part
    and row.alternates == alternates
}
