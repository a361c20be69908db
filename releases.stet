// The release that unblocks a slot. Only this module can make one, and it does so only for a
// feeder and a reel that match the slot's setup.

import ./names { FeederId, PartNumber, Slot }
import ./reels { Reel }
import ./setup { SlotSetup }

// What a feeder says of itself: who it is, and where it sits.
pub data Identity { feeder: FeederId, slot: Slot }

// `to host` lets a station pass a release to a port of its own. No such port can return one.
sealed Sealed to host

type Verified { setup: SlotSetup, identity: Identity, reel: Reel }
  claim @identity.feeder == @setup.feeder and @identity.slot == @setup.slot
  claim @setup.allows(@reel.part)

// It's unique so that a station can't keep a copy for after the slot is blocked again.
pub unique type Release { verified: Sealed<Verified> }

pub fn Release.slot(self) -> Slot { reveal @verified.identity.slot }
pub fn Release.feeder(self) -> FeederId { reveal @verified.identity.feeder }
pub fn Release.reel(self) -> Reel { reveal @verified.reel }

pub type Mismatch =
  | wrong_slot(reported: Slot)
  | wrong_feeder(expected: FeederId, found: FeederId)
  | wrong_part(expected: PartNumber, found: PartNumber)

pub Mismatch is Shown {
  fn text(self) -> Text {
    match self {
      :wrong_slot(reported) => "the feeder says that it's in slot {reported}"
      :wrong_feeder(expected, found) => "the feeder is {found}, and should be {expected}"
      :wrong_part(expected, found) => "{found} is neither {expected} nor one of its alternates"
    }
  }
}

internal fn issue(setup: SlotSetup, identity: Identity, reel: Reel) -> Release fails Mismatch {
  claim succeeds
    == (identity.slot == setup.slot and identity.feeder == setup.feeder and setup.allows(reel.part))
  claim if succeeds {
    result.slot() == setup.slot and result.feeder() == setup.feeder
  }

  claim if succeeds { result.reel() == reel }

  if identity.slot != setup.slot { fail :wrong_slot(identity.slot) }
  if identity.feeder != setup.feeder { fail :wrong_feeder(setup.feeder, identity.feeder) }
  if not setup.accepts(reel.part) { fail :wrong_part(setup.part, reel.part) }
  Release { verified: Sealed(Verified { setup, identity, reel }) }
}
