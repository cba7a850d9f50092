// Why the finish notices reach every node that took part.
//
// A notice is on its way along each link from a node that has heard to one that hasn't. In a ring
// the links lead round from node 0. In a tree they lead from each node to those that it recruited.
part of cluster

// Whether the node had to start the job, or was sent some of its work.
pub spec fn Cluster.took_part(self, id: NodeId) -> Bool {
  @job.starts_at(id) or any stamp: Stamp { @sent.has(stamp) and stamp.to == id }
}

// The node keeps nothing of the job.
pub spec fn is_untouched(member: Member, job: Job, id: NodeId) -> Bool {
  identical(member.tracker, Tracker.new(job, id))
}

spec fn Cluster.is_recruited(self, id: NodeId) -> Bool {
  id < @members.size and (@job.starts_at(id) or @members[id].recruiter is not none)
}

// Each node was recruited by one that's fewer hops from the start, or else is untouched by the job.
spec fn Cluster.recruits_trace_back(self) -> Bool {
  every id, member in @members {
    member.hops >= 0
      and if member.recruiter is some(from) {
        @is_recruited(from)
          and @members[from].hops < member.hops
          and @sent.has(Stamp { job: @job, from, to: id, serial: 0 })
      } else {
        @job.starts_at(id) or is_untouched(member, @job, id)
      }
  }
}

spec fn Cluster.work_recruits(self) -> Bool {
  every stamp: Stamp {
    if @sent.has(stamp) {
      @is_recruited(stamp.from) and (@in_transit.has(stamp) or @is_recruited(stamp.to))
    }
  }
}

spec fn Cluster.has_a_history(self) -> Bool { @recruits_trace_back() and @work_recruits() }

// No work has moved, and only one node has changed.
spec fn changes_one_node(before: Cluster, after: Cluster, id: NodeId) -> Bool {
  id < before.members.size
    and after.members.size == before.members.size
    and after.job == before.job
    and identical(after.sent, before.sent)
    and identical(after.in_transit, before.in_transit)
    and identical(after.members, before.members.with_item_at(id, after.members[id]))
    and after.members[id].recruiter == before.members[id].recruiter
    and after.members[id].hops == before.members[id].hops
}

// So no control message disturbs a node that took no part.
proof fn controls_go_to_recruits(cluster: Cluster, control: Control) {
  require cluster.is_sound(), cluster.controls.has(control)
  claim cluster.is_recruited(control.to)

  if control.signal is :ack(serial) {
    prove cluster.sent.has(Stamp { job: cluster.job, from: control.to, to: control.from, serial })
      or has_heard(cluster.members[control.to])
  }
}

// Once every notice has been delivered, the nodes that took part have heard, and the rest have
// nothing to drop.
pub proof fn everyone_hears(cluster: Cluster) {
  require cluster.is_sound(), cluster.announcements > 0, cluster.undelivered_controls.is_empty()
  claim every id, member in cluster.members {
    if cluster.took_part(id) { has_heard(member) } else { is_untouched(member, cluster.job, id) }
  }

  prove every id in 0..cluster.members.size {
    if cluster.is_recruited(id) { has_heard(cluster.members[id]) }
  } by {
    if cluster.job.origin is :node(_) {
      news_reaches_recruit(cluster, id)
    } else {
      news_goes_round(cluster, id)
    }
  }
}

proof fn news_reaches_recruit(cluster: Cluster, id: NodeId) {
  require cluster.job.origin is :node(_),
    cluster.recruits_trace_back(),
    cluster.news_is_on_its_way()
  require cluster.undelivered_controls.is_empty(), cluster.is_recruited(id)
  claim has_heard(cluster.members[id])
  decreases cluster.members[id].hops

  if cluster.members[id].recruiter is some(from) {
    news_reaches_recruit(cluster, from)
    prove not cluster.undelivered_controls.has(Control {
      job: cluster.job,
      from,
      to: id,
      signal: :finished,
    })
  }
}

proof fn news_goes_round(cluster: Cluster, id: NodeId) {
  require cluster.job.origin is :everywhere(_), cluster.news_is_on_its_way()
  require cluster.undelivered_controls.is_empty(), id < cluster.members.size
  claim has_heard(cluster.members[id])
  decreases cluster.members.size - id

  from = cluster.node_before(id)
  if from > 0 { news_goes_round(cluster, from) }
  prove not cluster.undelivered_controls.has(Control {
    job: cluster.job,
    from,
    to: id,
    signal: :finished,
  })
}
