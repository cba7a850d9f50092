// What a node can see of a job that hasn't ended there.
import printf

import ./messages { Job, NodeId }
import ./tracker { Tracker }
import ./tree { Tree }

pub data Outstanding { job: Job, is_active: Bool, awaits_start: Bool, counts: Counts }

pub type Counts = tree(TreeCounts) | ring(RingCounts)

pub data TreeCounts {
  // The node that this one owes an acknowledgment, which it pays when it's idle and is owed none.
  parent: NodeId?,
  // How many acknowledgments each node owes this one. A node that owes none is left out.
  owed_by: Map<NodeId, Int>,
}

pub data RingCounts {
  // The work that this node has sent, less the work that it has received. The balances of all the
  // nodes add up to the work in transit.
  balance: Int,
  holds_token: Bool,
  // The number of times that the token has left this node.
  rounds: Int,
}

pub fn of(tracker: Tracker) -> Outstanding {
  proved require tracker.ending() is none

  counts: Counts = match tracker.detector {
    :tree(tree) => :tree(tree_counts(tree))
    :ring(ring) => :ring(RingCounts {
      balance: ring.balance,
      holds_token: ring.token is not none,
      rounds: ring.rounds,
    })
    :ended(_) => never
  }

  Outstanding {
    job: tracker.job,
    is_active: tracker.is_active,
    awaits_start: tracker.awaits_start(),
    counts,
  }
}

fn tree_counts(tree: Tree) -> TreeCounts {
  var owed_by = Map<NodeId, Int>()
  for debt in tree.unpaid { owed_by.increment(debt.peer) }
  TreeCounts { parent: if tree.place is :child(debt) { debt.peer } else { none }, owed_by }
}

Outstanding is Shown {
  fn text(self) -> Text {
    state = if @is_active { "active" } else if @awaits_start { "not started" } else { "idle" }
    var line = "{printf.replace_control_chars(@job.name)}: {state}"
    match @counts {
      :tree(tree) => {
        if tree.parent is some(parent) { line.add(", owes node {parent}") }
        for peer in tree.owed_by.keys().sorted() {
          line.add(", is owed {tree.owed_by[peer]} by node {peer}")
        }
      }
      :ring(ring) => {
        line.add(", balance {ring.balance}")
        if ring.holds_token { line.add(", holds the token") }
      }
    }

    line
  }
}
