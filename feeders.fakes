// A feeder host and a scanner for a station's tests, which get both by saying `with feeders`.

import io

with FeederHost = FakeFeederHost {}, Scanner = FakeScanner {}

pub shared type FakeFeederHost {
  // What the feeder in each slot says when it's asked.
  pub identities: Map<Slot, Identity> = Map(),
  pub is_down: Bool = false,
}

pub fn FakeFeederHost.plug_in(edit self, slot: Slot, feeder: FeederId) {
  @identities[slot] = Identity { feeder, slot }
}

pub fn FakeFeederHost.pull_out(edit self, slot: Slot) { _ = @identities.swap_remove(slot) }

pub FakeFeederHost is FeederHost {
  fn identify(self, slot: Slot) -> FeederHost.identify {
    if @is_down { return :unreachable("the host is down") }
    :found(@identities.get(slot) else return :empty)
  }
}

pub shared type FakeScanner { pub waiting: List<Scan> = [], pub is_down: Bool = false }

// `age` dates the scan that long ago, or ahead if it's negative.
pub fn FakeScanner.scan(edit self, reel: Reel, age: Duration = 0s) {
  @scan_label(reel.label(), age)
}

// Scans any text, such as a damaged label.
pub fn FakeScanner.scan_label(edit self, label: [u8], age: Duration = 0s) {
  @waiting.push(Scan { label, time: Clock.now() - age })
}

pub FakeScanner is Scanner {
  fn take_scans(edit self) -> Scanner.take_scans {
    if @is_down { return :failed(io.Error { path: ".", reason: :missing }) }
    :scanned(replace(edit @waiting, []))
  }
}
