// Why a slot stays blocked, in words for the operator.

import ./reels { LabelError }
import ./releases { Mismatch }

pub type Refusal =
  | unknown_slot
  | no_scan
  | several_scans
  | bad_label(LabelError)
  | no_feeder
  | mismatch(Mismatch)
  | scanner_failed(Text)
  | host_failed(Text)
  | canceled

pub Refusal is Shown {
  fn text(self) -> Text {
    match self {
      :unknown_slot => "this job doesn't use that slot"
      :no_scan => "scan the reel's label first"
      :several_scans => "different labels were scanned, so scan just this reel's again"
      :bad_label(error) => "{error}"
      :no_feeder => "there's no feeder in the slot"
      :mismatch(mismatch) => "{mismatch}"
      :scanner_failed(reason) => "the scans can't be read: {reason}"
      :host_failed(reason) => "the feeder can't be identified: {reason}"
      :canceled => "the check was canceled"
    }
  }
}
