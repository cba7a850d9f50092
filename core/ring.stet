// One node's place in a ring that a counting token goes round (Safra, 1987).
//
// In each round the token goes from the highest node down to node 0, and leaves a node only when
// that node is idle. It adds up the work that each has sent, less the work that it has received. A
// total of 0 isn't enough, since the nodes are counted at different times, and a receipt may be
// counted without its send. So the round also has to be quiet: no node may have received work since
// the token last left it.
import ./messages { Job, NodeCount, NodeId, Refusal, Token, max_ring_size }

// No job lives to send this much work, and it leaves room to add a node's own balance.
pub const max_balance = 1 << 62

pub fn check_ring_size(job: Job) fails Refusal {
  if job.origin is :everywhere(node_count) and node_count > max_ring_size { fail :ring_too_large }
}

pub fn whole_ring(node_count: NodeCount) -> List<NodeId> {
  proved require node_count <= max_ring_size
  claim every id: NodeId { result.has(id) == (id < node_count) }

  List.filled_by(node_count, id => id)
}

// The token and the finish notices both go round in this order.
pub fn next_in_ring(job: Job, node: NodeId) -> NodeId {
  proved require job.origin is :everywhere(_)

  :everywhere(node_count) = job.origin else never
  if node == 0 { node_count - 1 } else { node - 1 }
}

pub type Ring {
  // The work that this node has sent, less the work that it has received.
  pub readonly balance: Int = 0,
  // Whether the node has received no work since the token last left.
  pub readonly is_quiet: Bool = true,
  // The number of times that the token has left.
  pub readonly rounds: Size = 0,
  pub readonly token: Token?,
}

pub fn Ring.new(is_first: Bool) -> Ring {
  Ring { token: if is_first { blank_token(1) } else { none } }
}

// A token that hasn't counted any node yet.
fn blank_token(round: Int) -> Token { Token { round, balance: 0, is_quiet: true } }

pub fn Ring.send_work(edit self) { @balance += 1 }

pub fn Ring.receive_work(edit self) {
  @balance -= 1
  @is_quiet = false
}

// Whether a real run could have sent this token here. Every round visits every node, so none can
// be skipped. The first node makes the first round's token itself, and is sent each later one
// blank.
fn Ring.could_receive(self, token: Token, is_first: Bool) -> Bool {
  if is_first and (token.round == 1 or token != blank_token(token.round)) { return false }
  if @token is some(held) and held.round == token.round and held != token { return false }
  1 <= token.round <= @rounds + 1 and -max_balance <= token.balance <= max_balance
}

// A token that has been here before is a repeat, and is dropped.
pub fn Ring.receive_token(edit self, token: Token, job: Job, from: NodeId, to: NodeId)
    fails Refusal {
  proved require job.origin is :everywhere(_)

  if next_in_ring(job, from) != to { fail :impossible_message }
  if not @could_receive(token, is_first: from == 0) { fail :impossible_message }
  if token.round > @rounds and @token is none { @token = token }
}

// Whether the token has left this node, and no work has come since.
pub fn Ring.is_counted(self) -> Bool { @rounds > 0 and @is_quiet }

// A finish notice follows the token, and only comes once that has counted all of this node's work.
pub fn Ring.allows_finish_notice(self, job: Job, from: NodeId, to: NodeId) -> Bool {
  proved require job.origin is :everywhere(_)

  @is_counted() and next_in_ring(job, from) == to
}

pub type Move = wait | pass(Token) | finish

// Decides what the node does when it's idle.
pub fn Ring.settle(edit self, is_last: Bool) -> Move {
  held = @token else return :wait
  counted = Token {
    round: held.round,
    balance: held.balance.checked_add(@balance) else panic("a node has sent 2^62 messages"),
    is_quiet: held.is_quiet and @is_quiet,
  }

  @token = none
  @is_quiet = true
  @rounds += 1
  if not is_last { return :pass(counted) }
  if counted.is_quiet and counted.balance == 0 { return :finish }
  :pass(blank_token(@rounds + 1))
}
