// One node's place in a tree of unpaid acknowledgments (Dijkstra and Scholten, 1980).
//
// Every work message is acknowledged, and most are acknowledged at once. But the one that brings a
// node into the tree stays unpaid until that node is idle and all of its own work has been paid
// for. So while any work remains, a chain of debts leads from it to the root.
import ./ledger { Ledger }
import ./messages { NodeId, Refusal, Serial }

// Names one work message, by the node at its other end and its serial.
pub data Debt { peer: NodeId, serial: Serial }

// A child holds the debt that it owes to its parent.
pub type Place = root | child(Debt) | outside

pub type Tree { pub readonly place: Place, pub readonly unpaid: Set<Debt> }

pub fn Tree.new(is_root: Bool) -> Tree {
  Tree { place: if is_root { :root } else { :outside }, unpaid: Set() }
}

pub fn Tree.send_work(edit self, debt: Debt) { @unpaid.add(debt) }

// Returns whether the debt is to be paid at once.
pub fn Tree.receive_work(edit self, debt: Debt) -> Bool {
  if @place is not :outside { return true }
  @place = :child(debt)
  false
}

// Whether this is the debt that keeps the node in the tree. It has paid for all other work that it
// has accepted.
pub fn Tree.holds_back(self, debt: Debt) -> Bool { @place == :child(debt) }

// An acknowledgment that pays no debt is a repeat, unless its work was never sent.
pub fn Tree.receive_ack(edit self, debt: Debt, ledger: Ledger) fails Refusal {
  was_unpaid = @unpaid.swap_remove(debt)
  if not was_unpaid and not ledger.has_sent(debt.peer, debt.serial) { fail :impossible_message }
}

// A finish notice follows the work, and only comes once every debt has been paid.
pub fn Tree.allows_finish_notice(self, from: NodeId, ledger: Ledger) -> Bool {
  @place is not :child(_) and @unpaid.is_empty() and ledger.has_received(from, 0)
}

pub type Move = wait | pay(Debt) | finish

// Decides what the node does when it's idle.
pub fn Tree.settle(edit self) -> Move {
  if not @unpaid.is_empty() { return :wait }
  match @place {
    :root => :finish
    :outside => :wait
    :child(debt) => {
      @place = :outside
      :pay(debt)
    }
  }
}
