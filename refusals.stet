// Why a slot stays blocked, or its alternates stay as they are, in words for the operator.

import ./names { PartNumber, Slot }
import ./reels { LabelError }
import ./releases { Mismatch }

pub type Refusal =
  | unknown_slot
  | no_scan
  | scan_too_old
  | several_scans
  | bad_label(LabelError)
  | no_feeder
  | mismatch(Mismatch)
  | not_loaded
  | empty_reel
  | already_on_tape
  | on_another_tape(Slot)
  | scanner_failed(Text)
  | host_failed(Text)
  | canceled

pub Refusal is Shown {
  fn text(self) -> Text {
    match self {
      :unknown_slot => "this job doesn't use that slot"
      :no_scan => "scan the reel's label first"
      :scan_too_old => "a scan is too old, so scan again, and if this recurs, check the clocks"
      :several_scans => "different labels were scanned, so scan just this reel's again"
      :bad_label(error) => "{error}"
      :no_feeder => "there's no feeder in the slot"
      :mismatch(mismatch) => "{mismatch}"
      :not_loaded => "the slot has no reel to splice onto, so load it"
      :empty_reel => "the new reel is empty"
      :already_on_tape => "that reel is already on this tape, so scan the new one"
      :on_another_tape(slot) => "that reel is on slot {slot}'s tape, so scan this slot's reel"
      :scanner_failed(reason) => "the scans can't be read: {reason}"
      :host_failed(reason) => "the feeder can't be identified: {reason}"
      :canceled => "the check was canceled"
    }
  }
}

// A feeder that has left its slot may come back with any tape, so nothing can be spliced onto it.
internal fn Refusal.shows_feeder_moved(self) -> Bool {
  self is :no_feeder | :mismatch(:wrong_slot(_) | :wrong_feeder(_, _))
}

// Why a slot is blocked after a roll call. The first three mean that its tape was forgotten.
pub type BlockReason =
  | no_feeder
  | mismatch(Mismatch)
  | answered_for(Slot)
  | unanswered
  | needs_splice_or_load

pub BlockReason is Shown {
  fn text(self) -> Text {
    match self {
      :no_feeder => "{Refusal.no_feeder}"
      :mismatch(mismatch) => "{Refusal.mismatch(mismatch)}"
      :answered_for(slot) => "its feeder answered for slot {slot}"
      :unanswered => "the slot was unanswered, so call the roll again"
      :needs_splice_or_load => "the slot still needs a splice or a load"
    }
  }
}

// Why an approval or a withdrawal is refused.
pub type AlternateError = unknown_slot | main_part(PartNumber) | not_an_alternate(PartNumber)

pub AlternateError is Shown {
  fn text(self) -> Text {
    match self {
      :unknown_slot => "{Refusal.unknown_slot}"
      :main_part(part) => "{part} is the slot's main part, so it can't be withdrawn"
      :not_an_alternate(part) => "{part} isn't one of the slot's alternates"
    }
  }
}
