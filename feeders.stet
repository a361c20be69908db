// Checks each feeder and reel that an operator loads against the job's setup sheet, and keeps a
// slot blocked until they match.

pub module

must only panic explicitly

import ./names
import ./reels
import ./releases
import ./setup

pub type Slot = names.Slot
pub type PartNumber = names.PartNumber
pub type FeederId = names.FeederId
pub type ReelId = names.ReelId

pub type Setup = setup.Setup
pub type SlotSetup = setup.SlotSetup
pub type SetupError = setup.SetupError

pub type Reel = reels.Reel
pub type Quantity = reels.Quantity
pub type LabelError = reels.LabelError

pub type Release = releases.Release
pub type Identity = releases.Identity
pub type Mismatch = releases.Mismatch
