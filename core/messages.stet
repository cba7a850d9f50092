// The values that pass between a node, its user and the other nodes.

pub type NodeId = Int where it >= 0

// A job is identified by all of its fields, so two origins may use the same name.
pub data Job { name: Text, origin: NodeId }

// A job that begins at one node, and spreads to whichever nodes are sent its work.
pub fn Job.from_node(name: Str, origin: NodeId) -> Job { Job { name, origin } }

// Travels with one work message. The serial counts the job's earlier work from `from` to `to`.
pub data Stamp { job: Job, from: NodeId, to: NodeId, serial: Int }

// A message between the nodes' detectors. The user only has to carry it to node `to`.
pub data Control { job: Job, from: NodeId, to: NodeId, signal: Signal }

// An acknowledgment has the serial of the work that it pays for.
pub type Signal = ack(Int)

// What the user has to do after a report.
pub type Action = send(Control) | announce(Job)

// Why a report was refused. A report that's refused changes nothing.
pub type Refusal = not_the_origin | already_started | not_started | not_active | wrong_node

Refusal is Shown {
  fn text(self) -> Text {
    match self {
      :not_the_origin => "only the job's origin can start it"
      :already_started => "this node has already started the job"
      :not_started => "work came for a job that its origin hasn't started"
      :not_active => "a node can't send work for a job while it's idle in that job"
      :wrong_node => "the message is addressed to another node"
    }
  }
}
