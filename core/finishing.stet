// How a job finishes at one node: by its announcement, by a finish notice, or by being restored.
part of tracker

fn Tracker.announce(edit self) -> List<Action> {
  proved require not @is_active and not @awaits_start()

  [Action.announce(@job)] + @close()
}

fn Tracker.receive_finish_notice(edit self, from: NodeId) -> List<Action> fails Refusal {
  // Several peers may bring the news, and the job may have been forgotten since the first did.
  if @ending() is not none or @is_blank() { return [] }
  if @is_active or @awaits_start() or not @allows_finish_notice(from) { fail :impossible_message }
  @close()
}

// Whether the job could have been announced, and this peer be passing the news on. Believing a
// false notice would drop counts that other nodes are waiting for.
fn Tracker.allows_finish_notice(self, peer: NodeId) -> Bool {
  if @node == peer or @node == @job.announcer() { return false }
  match @detector {
    :tree(tree) => tree.allows_finish_notice(peer, @ledger)
    :ring(ring) => ring.allows_finish_notice(@job, from: peer, to: @node)
    :ended(_) => true
  }
}

// A restart has lost the ledger, so only a ring's node still knows whom to pass the news on to.
pub fn Tracker.restore_finish(edit self) -> List<Action> fails Refusal {
  if not @job.includes(@node) { fail :not_a_member }
  check_ring_size(@job)
  if @is_finished() { return [] }
  if @is_called_off() { fail :called_off }
  if not @is_blank() { fail :not_finished }
  @has_started = @job.starts_at(@node)  // The job couldn't have finished otherwise.
  @close()
}

// Drops the counts of a finished job, and passes the news on. A tree has no list of its nodes, but
// each was sent work by another, so the news reaches them all by following the work.
fn Tracker.close(edit self) -> List<Action> {
  proved require not @is_active and not @awaits_start()
  claim spreads_the_finish(old self, result)

  peers: List<NodeId> = if @detector is :ring(_) {
    [next_in_ring(@job, @node)]
  } else {
    @ledger.recipients()
  }

  self = Tracker.ended(@job, @node, :finished)
  peers
    .filter(peer => peer != @node and peer != @job.announcer())
    .map(peer => @send(peer, :finished))
}
