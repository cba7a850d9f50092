// The values that pass between a node, its user and the other nodes.
import bytes { Bytes }
import json { Json }

pub type NodeId = Int where it >= 0
pub type Serial = Size
pub type NodeCount = Int where it >= 1

// Calling a ring off takes a notice for each of its nodes, and a damaged message may name any size.
pub const max_ring_size = 1_000_000

// A job is identified by all of its fields, so two origins may use the same name.
pub data Job { name: Text, origin: Origin }
pub Job is Json, Bytes

pub type Origin = node(NodeId) | everywhere(NodeCount)

// A job that begins at one node, and spreads to whichever nodes are sent its work.
pub fn Job.from_node(name: Str, origin: NodeId) -> Job { Job { name, origin: :node(origin) } }

// A job that begins at each of the nodes 0 to node_count - 1, and stays among them. Nodes refuse
// one that has more than a million.
pub fn Job.everywhere(name: Str, node_count: NodeCount) -> Job {
  Job { name, origin: :everywhere(node_count) }
}

// Whether this node has to start the job.
pub fn Job.starts_at(self, node: NodeId) -> Bool {
  match @origin {
    :node(origin) => node == origin
    :everywhere(node_count) => node < node_count
  }
}

// The one node that announces the job.
pub fn Job.announcer(self) -> NodeId {
  match @origin {
    :node(origin) => origin
    :everywhere(_) => 0
  }
}

// Whether this node may take part in the job.
pub fn Job.includes(self, node: NodeId) -> Bool {
  match @origin {
    :node(_) => true
    :everywhere(node_count) => node < node_count
  }
}

// Travels with one work message. The serial counts the job's earlier work from `from` to `to`.
pub data Stamp { job: Job, from: NodeId, to: NodeId, serial: Serial }
pub Stamp is Json, Bytes

// A message between the nodes' detectors. The user only has to carry it to node `to`.
pub data Control { job: Job, from: NodeId, to: NodeId, signal: Signal }
pub Control is Json, Bytes

// An acknowledgment has the serial of the work that it pays for. `finished` follows the
// announcement, and lets the other nodes drop their counts. `called_off` tells a node to stop.
pub type Signal = ack(Serial) | token(Token) | finished | called_off

// What the nodes that the token has left in this round have to say. Rounds count from 1.
pub data Token { round: Int, balance: Int, is_quiet: Bool }

// What the user has to do after a report. To stop a job is to drop its queued work.
pub type Action = send(Control) | announce(Job) | stop(Job)

// Work that's accepted is to be done. A repeat has been accepted before, and is to be dropped. So
// is work whose job has been called off. In each case, the actions are to be done.
pub type Arrival = accepted(List<Action>) | repeat(List<Action>) | called_off(List<Action>)

// Why a report was refused. A report that's refused changes nothing.
pub type Refusal =
  | not_an_origin
  | already_started
  | not_started
  | not_active
  | not_finished
  | not_a_member
  | wrong_node
  | impossible_message
  | called_off
  | ring_too_large

Refusal is Shown {
  fn text(self) -> Text {
    match self {
      :not_an_origin => "the job doesn't start at this node"
      :already_started => "this node has already started the job"
      :not_started => "work came for a job that its origin hasn't started"
      :not_active => "a node can't send work for a job while it's idle in that job"
      :not_finished => "this node hasn't heard that the job has finished"
      :not_a_member => "the job doesn't include that node"
      :wrong_node => "the message is addressed to another node"
      :impossible_message => "no node of this job could have sent the message"
      :called_off => "the job has been called off"
      :ring_too_large =>
        "a job that starts everywhere has at most {max_ring_size.with_commas()} nodes"
    }
  }
}
