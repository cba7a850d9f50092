// Why a retry of work makes up for a lost acknowledgment.
part of cluster

pub fn ack_of(stamp: Stamp) -> Control {
  Control { job: stamp.job, from: stamp.to, to: stamp.from, signal: :ack(stamp.serial) }
}

// In a tree, all work that has arrived has been acknowledged, unless it holds its node in the tree.
spec fn Cluster.acks_are_sent(self) -> Bool {
  every stamp: Stamp {
    if @job.origin is :node(_) and @sent.has(stamp) and not @in_transit.has(stamp) {
      stamp.to < @members.size
        and (@controls.has(ack_of(stamp))
          or place_of(@members[stamp.to])
            == :child(Debt { peer: stamp.from, serial: stamp.serial }))
    }
  }
}

spec fn keeps_paying(before: Cluster, after: Cluster) -> Bool {
  if before.acks_are_sent() { after.acks_are_sent() }
}
