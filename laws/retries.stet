// Why a retry of work makes up for a lost acknowledgment.
part of cluster

pub fn ack_of(stamp: Stamp) -> Control {
  Control { job: stamp.job, from: stamp.to, to: stamp.from, signal: :ack(stamp.serial) }
}

// In a tree, all work that has arrived has been acknowledged, unless it holds its node in the tree.
spec fn Cluster.acks_are_sent(self) -> Bool {
  every stamp: Stamp {
    if @job.origin is :node(_) and @sent.has(stamp) and not @in_transit.has(stamp) {
      stamp.to < @members.size
        and (@controls.has(ack_of(stamp))
          or place_of(@members[stamp.to])
            == :child(Debt { peer: stamp.from, serial: stamp.serial }))
    }
  }
}

spec fn keeps_paying(before: Cluster, after: Cluster) -> Bool {
  if before.acks_are_sent() { after.acks_are_sent() }
}

// The work comes again, and the acknowledgment that answers it, if any, is delivered.
pub fn Cluster.retry(edit self, stamp: Stamp) fails Refusal {
  proved require @is_sound() and @has_ended() and @announcements == 0 and @sent.has(stamp)
  claim succeeds, @is_sound(), @job == old @job
  claim every work in old @sent { @sent.has(work) }

  // A retry is sure to bring an acknowledgment that was lost.
  claim comes_nearer(old self, self, Int((old @undelivered_controls).has(ack_of(stamp))))
  claim if not (old @controls).has(ack_of(stamp)) { identical(self, old self) }

  :repeat(actions) = @deliver_work(stamp) else never
  if actions is [:send(ack)] { @step(:deliver_control(ack)) }
}

// Once a tree's work has ended, all that holds up the announcement is acknowledgments of its work
// that have been sent, and haven't arrived.
pub proof fn an_ack_is_missing(cluster: Cluster) {
  require cluster.is_sound(), cluster.job.origin is :node(_)
  require cluster.has_ended(), cluster.announcements == 0
  claim any stamp in cluster.sent { cluster.undelivered_controls.has(ack_of(stamp)) }

  never_stalls(cluster)
  control = cluster.undelivered_controls.key_at(0)
  if control.signal is :ack(serial) {
    stamp = Stamp { job: cluster.job, from: control.to, to: control.from, serial }
    prove cluster.sent.has(stamp) and ack_of(stamp) == control
  }
}

// The sender has yet to get an acknowledgment of this work.
pub fn Cluster.awaits_ack(self, stamp: Stamp) -> Bool {
  not @controls.has(ack_of(stamp)) or @undelivered_controls.has(ack_of(stamp))
}
