// How a job is called off at one node, and whom that node tells.
part of tracker

// Any other node may be down, so the caller itself tells each node where the job starts.
pub fn Tracker.call_off(edit self) -> List<Action> fails Refusal {
  claim if succeeds { stops_unless_ended(old self, self, none, result) }

  if not @job.includes(@node) { fail :not_a_member }
  check_ring_size(@job)
  if @ending() is not none { return [] }
  match @job.origin {
    :node(origin) => {
      var peers = @ledger.peers()
      peers.push_unique(origin)
      @stop(peers)
    }
    :everywhere(node_count) => @stop(whole_ring(node_count))
  }
}

fn Tracker.receive_call_off_notice(edit self, from: NodeId) -> List<Action> fails Refusal {
  claim if succeeds { stops_unless_ended(old self, self, from, result) }

  if from == @node { fail :impossible_message }
  if @ending() is not none { return [] }

  // A ring's caller has told everyone. A tree has no list of its nodes, so the news follows the
  // work.
  if @detector is :ring(_) { return @stop([]) }
  @stop(@ledger.peers().filter(peer => peer != from))
}

// Drops the counts without paying a debt or passing the token. To the other nodes' detectors, this
// one has only fallen silent, so whatever it left undone holds up the announcement for good.
fn Tracker.stop(edit self, to_tell: [NodeId]) -> List<Action> {
  self = Tracker.ended(@job, @node, :called_off)
  [Action.stop(@job)] + @call_off_notices(to_tell)
}

fn Tracker.call_off_notices(self, peers: [NodeId]) -> List<Action> {
  claim every control: Control {
    result.has(:send(control)) == (is_call_off_from(self, control) and peers.has(control.to))
  }

  peers.filter(peer => peer != @node).map(peer => @send(peer, :called_off))
}
