// Why the call-off notices reach the nodes that they have to.
part of cluster

// The node has learned of one ending or the other.
pub spec fn StoppableCluster.has_learned(self, id: NodeId) -> Bool {
  @stopped.has(id) or (id < @cluster.members.size and has_heard(@cluster.members[id]))
}

// Every call-off notice for this node has been delivered, as it will be unless the node is down.
pub spec fn StoppableCluster.has_its_call_off_notices(self, id: NodeId) -> Bool {
  every notice in @undelivered_call_offs { notice.to != id }
}

spec fn StoppableCluster.has_told(self, from: NodeId, to: NodeId) -> Bool {
  @has_learned(to)
    or @undelivered_call_offs.has(Control { job: @cluster.job, from, to, signal: :called_off })
}

// The node stopped with its ledger whole, which it wouldn't after a restart or a finish.
pub spec fn StoppableCluster.knew_its_peers(self, id: NodeId) -> Bool {
  @stopped.has(id)
    and not @restarted.has(id)
    and id < @cluster.members.size
    and not has_heard(@cluster.members[id])
}

// Every stop goes back to a caller, which has told each node where the job starts.
spec fn StoppableCluster.origins_are_told(self) -> Bool {
  if @caller is some(caller) {
    every id: NodeId {
      if @cluster.job.starts_at(id) { @has_told(caller, id) }
    }
  } else {
    @stopped.is_empty() and @call_off_notices.is_empty()
  }
}

// In a tree, the news follows each piece of work both ways.
spec fn StoppableCluster.peers_are_told(self) -> Bool {
  every stamp: Stamp {
    if @cluster.job.origin is :node(_) and @cluster.sent.has(stamp) {
      (if @knew_its_peers(stamp.from) { @has_told(stamp.from, stamp.to) })
        and if @knew_its_peers(stamp.to) and not @cluster.in_transit.has(stamp) {
          @has_told(stamp.to, stamp.from)
        }
    }
  }
}

spec fn StoppableCluster.call_off_is_on_its_way(self) -> Bool {
  @origins_are_told()
    and @peers_are_told()
    and (every stamp in @dropped_work { @has_told(stamp.to, stamp.from) })
    and every control in @dropped_controls { @has_told(control.to, control.from) }
}

// Until it hears of the finish, a node knows whom it has sent work and whose work it has accepted.
proof fn ledger_knows_its_peers(cluster: Cluster, id: NodeId) {
  require cluster.is_sound(), id < cluster.members.size
  claim every stamp: Stamp {
    if cluster.sent.has(stamp) and not has_heard(cluster.members[id]) {
      (if stamp.from == id { cluster.members[id].tracker.ledger.knows(stamp.to) })
        and if stamp.to == id and not cluster.in_transit.has(stamp) {
          cluster.members[id].tracker.ledger.knows(stamp.from)
        }
    }
  }
}

// No node is down. A control message stays undelivered_call_offs in `cluster` if it came to a node
// that had stopped.
pub spec fn StoppableCluster.is_all_delivered(self) -> Bool {
  (every notice in @undelivered_call_offs { notice.to >= @cluster.members.size })
    and every control in @cluster.undelivered_controls { @stopped.has(control.to) }
}

// Whichever ending a node learns, it passes on to those that it recruited.
pub proof fn everyone_learns(state: StoppableCluster) {
  require state.is_sound(),
    state.restarted.is_empty(),
    not state.stopped.is_empty(),
    state.is_all_delivered()
  claim every id in 0..state.cluster.members.size {
    if state.cluster.took_part(id) { state.has_learned(id) }
  }

  if state.cluster.job.origin is :node(_) {
    prove every id in 0..state.cluster.members.size {
      if state.cluster.is_recruited(id) { state.has_learned(id) }
    } by {
      recruit_learns(state, id)
    }
  }
}

proof fn recruit_learns(state: StoppableCluster, id: NodeId) {
  require state.is_sound(),
    state.restarted.is_empty(),
    not state.stopped.is_empty(),
    state.is_all_delivered()
  require state.cluster.job.origin is :node(_), state.cluster.is_recruited(id)
  claim state.has_learned(id)
  decreases state.cluster.members[id].hops

  if state.cluster.members[id].recruiter is some(from) {
    recruit_learns(state, from)
    ending_follows_work(state, Stamp { job: state.cluster.job, from, to: id, serial: 0 })
  }
}

proof fn ending_follows_work(state: StoppableCluster, stamp: Stamp) {
  require state.is_sound(),
    state.restarted.is_empty(),
    state.is_all_delivered(),
    state.cluster.job.origin is :node(_)
  require state.cluster.sent.has(stamp), stamp.serial == 0, state.has_learned(stamp.from)
  claim state.has_learned(stamp.to)

  Stamp { job, from, to, .. } = stamp
  prove state.stopped.has(to)
    or not state.cluster.undelivered_controls.has(Control { job, from, to, signal: :finished })
}
