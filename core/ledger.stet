// The work messages that one node has sent and received in one job. The messages from one node to
// another are numbered from 0, so that the receiver can tell a repeat from new work.
import ./messages { NodeId, Serial }

// The serials that have come from one peer: all those under `below`, and those in `ahead`. So it
// only takes memory for messages that have overtaken one that's still on its way.
type Serials { below: Serial = 0, ahead: Set<Serial> = Set() }

fn Serials.has(self, serial: Serial) -> Bool { serial < @below or @ahead.has(serial) }

fn Serials.add(edit self, serial: Serial) {
  claim every other: Serial { @has(other) == (other == serial or (old self).has(other)) }
  claim terminates

  @ahead.add(serial)
  while @ahead.has(@below) {
    decreases @ahead.size

    @ahead.swap_remove(@below)
    @below += 1
  }
}

pub type Ledger { sent: Map<NodeId, Serial> = Map(), received: Map<NodeId, Serials> = Map() }
  claim every _, count in @sent { count > 0 }

pub fn Ledger.new() -> Ledger { Ledger {} }

pub fn Ledger.sent_to(self, peer: NodeId) -> Serial { @sent.get(peer) else 0 }

pub fn Ledger.has_sent(self, to: NodeId, serial: Serial) -> Bool { serial < @sent_to(to) }

pub fn Ledger.recipients(self) -> List<NodeId> {
  claim every peer: NodeId { result.has(peer) == @has_sent(peer, 0) }

  @sent.keys()
}

// Returns the new message's serial.
pub fn Ledger.send(edit self, to: NodeId) -> Serial {
  claim result == (old self).sent_to(to)
  claim every peer: NodeId { @sent_to(peer) == (old self).sent_to(peer) + Int(peer == to) }
  claim identical(@received, old @received)

  serial = @sent_to(to)
  @sent.get_or_insert(to, 0) += 1
  serial
}

pub fn Ledger.has_received(self, from: NodeId, serial: Serial) -> Bool {
  @received.get(from) is some(serials) and serials.has(serial)
}

// Whether work has gone to this peer, or come from it.
pub spec fn Ledger.knows(self, peer: NodeId) -> Bool { @sent.has(peer) or @received.has(peer) }

pub fn Ledger.peers(self) -> List<NodeId> {
  claim every peer: NodeId { result.has(peer) == @knows(peer) }

  @sent.keys() + @received.keys().filter(peer => not @sent.has(peer))
}

pub fn Ledger.receive(edit self, from: NodeId, serial: Serial) {
  // The ledger knows this message from now on, and mistakes no other for it.
  claim every peer: NodeId {
    every other: Serial {
      @has_received(peer, other)
        == ((peer == from and other == serial) or (old self).has_received(peer, other))
    }
  }

  claim identical(@sent, old @sent)

  @received.get_or_insert(from, Serials {}).add(serial)
}
