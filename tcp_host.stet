// Asks a real feeder host, over TCP.

pub module

must only panic explicitly

import grants
import net { Net }
import ./feeders { FeederHost, Identity, Slot }
import ./protocol

pub unique type TcpHost { peer: grants.Peer }

// `peer` is the only host that it can dial.
pub fn TcpHost.new(take peer: grants.Peer) -> TcpHost { TcpHost { peer } }

pub TcpHost is FeederHost {
  // Each question has its own connection, so a late reply can't be taken for the next one's.
  fn identify(self, slot: Slot) -> FeederHost.identify uses network {
    claim before Net.write(_, message) { protocol.asks_about(message, slot) }
    claim if result is :found(identity) { Net.write returned :sent and was_received(identity) }

    // Nothing that has arrived is dropped, so the first line in hand is the first that was sent.
    claim before Net.read(_, in_hand, _) {
      every Net.read(_, earlier, _) returned _ { in_hand.starts_with(earlier) }
    }

    connection = @peer.connect() catch error {
      return if error is :canceled | :timed_out { :canceled } else { :unreachable("{error}") }
    }

    answer = ask_about(slot, connection)
    Net.close(connection)
    answer
  }
}

fn ask_about(slot: Slot, connection: net.Conn) -> FeederHost.identify {
  match Net.write(connection, protocol.request(slot)) {
    :sent => read_reply(connection)
    :closed | :malformed => :unreachable("the host hung up")
    :timed_out | :canceled => :canceled
  }
}

fn read_reply(connection: net.Conn) -> FeederHost.identify {
  claim if result is :found(identity) { was_received(identity) }

  var received = List<u8>()
  while received.size < protocol.max_message_bytes {
    match Net.read(connection, edit received, protocol.max_message_bytes - received.size) {
      :ok(_) => {}
      :closed | :malformed => return :unreachable("the host hung up")
      :timed_out | :canceled => return :canceled
    }

    if received.find('\n') is some(end) {
      line = received[..end]
      return protocol.parse_reply(line.strip_suffix("\r") else line)
    }
  }

  :garbled
}

// The first line that came over the connection spells this identity.
spec fn was_received(identity: Identity) -> Bool {
  any Net.read(_, received, _) returned :ok(_) {
    received.find('\n') is some(end)
      and protocol.identifies(received[..end].strip_suffix("\r") else received[..end], identity)
  }
}
