import ./check_digits

with Net = grants.FakePeer {}

const reply = "FEEDER;F-100;7;54"
const f_100 = Identity { feeder: "F-100", slot: 7 }

fn ask() -> FeederHost.identify {
  with FeederHost = TcpHost(grants.fake_peer()) { FeederHost.identify(7) }
}

test "it asks about the slot, reads a reply that comes in pieces, and hangs up" {
  Net.stays_open = true
  Net.later_replies = [copy reply.bytes[..9], concat([reply[9..], each("\n", "\r\n")])]
  expect ask() == :found(f_100)
  expect Net.sent == "WHO;7;21\n".bytes
  expect Net.open == 0
}

test "a feeder's id comes off the wire as it was sent" {
  Net.incoming = concat([check_digits.line_of(["FEEDER", "f-007  B", "07"]), "\n"])
  expect ask() == :found(Identity { feeder: "f-007  B", slot: 7 })
}

test "a reply without its line ending isn't believed" {
  Net.incoming = copy reply.bytes
  expect ask() == :unreachable("the host hung up")
}

test "only the first line of a reply counts" {
  Net.incoming = concat([each("", "\r", "OK", "FEEDER;F-101;7;54"), "\n"])
  Net.later_replies = [concat([reply, "\n"])]
  expect ask() == :garbled
}

test "a host that says nothing times out" {
  Net.stays_open = true
  expect ask() == :timed_out
  expect Net.open == 0
}

test "a host that can't be dialed is unreachable" {
  Net.connect.answer_next(:denied)
  expect ask() is :unreachable(_)
}

test "a reply may be 1,024 bytes long, and no longer" {
  size = each(1024, 1025)
  id = "F".repeat(size - "FEEDER;;7;00\n".size)
  Net.incoming = concat([check_digits.line_of(["FEEDER", id, "7"]), "\n"])
  expect if size == 1024 { ask() is :found(_) } else { ask() == :garbled }
}

test "a faulty network never changes who the feeder is" {
  Net.incoming = concat([reply, "\n"])
  answer = simulate(() => ask())

  // The simulation may also break the call of `identify` itself, which gives :malformed.
  match answer {
    :found(identity) | :cut_short(:found(identity)) => expect identity == f_100
    else => expect answer is :unreachable(_) | :cut_short(:unreachable(_)) | :timed_out | :malformed
  }

  expect Net.open == 0
}

test "the host may say that the slot is empty" {
  Net.incoming = concat([check_digits.line_of(["EMPTY"]), "\n"])
  expect ask() == :empty
}
