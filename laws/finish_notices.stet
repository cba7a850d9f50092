// What happens after the announcement, while the finish notices spread.
part of cluster

pub spec fn has_heard(member: Member) -> Bool {
  member.tracker.is_finished() or member.has_forgotten
}

// Whether the news is to travel from one node to the other.
spec fn Cluster.is_link(self, from: NodeId, to: NodeId) -> Bool {
  from < @members.size
    and to < @members.size
    and from != to
    and to != @job.announcer()
    and if @job.origin is :node(_) {
      @sent.has(Stamp { job: @job, from, to, serial: 0 })
    } else {
      from == @node_before(to)
    }
}

pub spec fn Cluster.is_finish_notice(self, control: Control) -> Bool {
  control.job == @job and control.signal is :finished and @is_link(control.from, control.to)
}

// Until it hears, a node stays as the announcement found it, with nothing left to do. Once it has
// forgotten the job, it stays blank.
spec fn Cluster.others_are_at_rest(self) -> Bool {
  every id, member in @members {
    if member.has_forgotten { is_untouched(member, @job, id) } else { is_at_rest(member.tracker) }
  }
}

spec fn is_at_rest(tracker: Tracker) -> Bool {
  match tracker.detector {
    :tree(tree) => tree.place is :outside and tree.unpaid.is_empty()
    :ring(ring) => ring.token is none and ring.is_counted()
    :ended(_) => true
  }
}

// The ledgers that remain still know just what was sent, and that all of it arrived.
spec fn Cluster.ledgers_are_complete(self) -> Bool {
  (every stamp: Stamp {
    if @sent.has(stamp) {
      @is_addressed(stamp) and (has_heard(@members[stamp.to]) or @was_received(stamp))
    }
  })
    and every stamp: Stamp {
      if stamp.from < @members.size and not has_heard(@members[stamp.from]) {
        @sent.has(stamp) == @was_numbered(stamp)
      }
    }
}

// The message was properly sent, and a node that still keeps its counts has dealt with it if it's a
// token.
spec fn Cluster.is_explained(self, control: Control) -> Bool {
  Control { job, from, to, signal } = control
  job == @job and from < @members.size and to < @members.size and match signal {
    :ack(serial) => job.origin is :node(_) and @sent.has(Stamp { job, from: to, to: from, serial })
    :token(token) => job.origin is :everywhere(_)
      and from == @node_before(to)
      and is_well_formed(token, from)
      and (has_heard(@members[to]) or token.round <= ring_of(@members[to]).rounds)
    :finished => @is_link(from, to) and has_heard(@members[from])
    :called_off => false
  }
}

// Every other control message has arrived, and a repeat of one will be recognized.
spec fn Cluster.only_finish_notices_remain(self) -> Bool {
  every control: Control {
    (if @undelivered_controls.has(control) {
      @controls.has(control) and control.signal is :finished
    }) and if @controls.has(control) { @is_explained(control) }
  }
}

// The announcer knows, and no link from a node that knows is left without its notice.
spec fn Cluster.news_is_on_its_way(self) -> Bool {
  @job.announcer() < @members.size
    and has_heard(@members[@job.announcer()])
    and every control: Control {
      if @is_finish_notice(control) and has_heard(@members[control.from]) {
        has_heard(@members[control.to]) or @undelivered_controls.has(control)
      }
    }
}

// After the announcement, nothing can wake a node, and only the news has yet to spread.
spec fn Cluster.is_over(self) -> Bool {
  @announcements == 1
    and @is_wired()
    and @has_ended()
    and @news_is_on_its_way()
    and @others_are_at_rest()
    and @ledgers_are_complete()
    and @only_finish_notices_remain()
}

// The node has just learned that the job is over, perhaps by a message that arrived, and has sent
// a notice along each of its links. Nothing else has changed.
spec fn finishes(before: Cluster, after: Cluster, id: NodeId, arrived: Control?) -> Bool {
  if id >= before.members.size or after.members.size != before.members.size { return false }
  member = Member { ..before.members[id], tracker: after.members[id].tracker, is_busy: false }
  after.job == before.job
    and identical(after.members, before.members.with_item_at(id, member))
    and identical(after.sent, before.sent)
    and identical(after.in_transit, before.in_transit)
    and member.tracker.is_finished()
    and (every control: Control {
      after.controls.has(control)
        == (before.controls.has(control)
          or (control.from == id and before.is_finish_notice(control)))
    })
    and every control: Control {
      after.undelivered_controls.has(control)
        == ((before.undelivered_controls.has(control) and arrived != control)
          or (control.from == id and before.is_finish_notice(control)))
    }
}

// A node's own ledger tells it just which links lead from it.
proof fn finish_notices_follow_links(cluster: Cluster, id: NodeId, actions: [Action]) {
  require cluster.is_wired(), cluster.books_agree() or cluster.ledgers_are_complete()
  require id < cluster.members.size, not has_heard(cluster.members[id])
  require spreads_the_finish(cluster.members[id].tracker, actions)
  claim every control: Control {
    actions.has(:send(control)) == (control.from == id and cluster.is_finish_notice(control))
  }

  prove every to: NodeId {
    stamp = Stamp { job: cluster.job, from: id, to, serial: 0 }
    cluster.members[id].tracker.ledger.has_sent(to, 0)
      == (cluster.sent.has(stamp) and to < cluster.members.size)
  }
}

proof fn announcement_ends_it(before: Cluster, after: Cluster, arrived: Control?) {
  require before.is_running(), finishes(before, after, before.job.announcer(), arrived)
  require after.announcements == 1, after.is_wired(), after.has_ended(), after.others_are_at_rest()
  require if before.job.origin is :everywhere(_) { before.token_at == 0 }
  require every control: Control {
    if before.undelivered_controls.has(control) { arrived == control }
  }

  claim after.is_over()

  prove after.ledgers_are_complete()
  prove if before.job.origin is :everywhere(_) { after.only_finish_notices_remain() }
}

proof fn news_moves_on(before: Cluster, after: Cluster, notice: Control) {
  require before.is_over(), finishes(before, after, notice.to, notice)
  require after.announcements == 1, after.is_wired(), not has_heard(before.members[notice.to])
  claim after.is_over(), resends_nothing(before, after)
}

pub spec fn Cluster.has_arrived(self, control: Control) -> Bool {
  @controls.has(control) and not @undelivered_controls.has(control)
}

// No more work is sent, and no control message is sent again once it has arrived.
pub spec fn resends_nothing(before: Cluster, after: Cluster) -> Bool {
  after.job == before.job
    and after.members.size == before.members.size
    and identical(after.sent, before.sent)
    and every control: Control {
      if before.has_arrived(control) { after.has_arrived(control) }
    }
}

// A tree has no more links than work messages, and a ring has one to each node but node 0.
pub proof fn finish_notices_are_few(cluster: Cluster, notices: Set<Control>) {
  require cluster.is_sound(), every notice in notices { cluster.is_finish_notice(notice) }
  claim notices.size <= match cluster.job.origin {
    :node(_) => cluster.sent.size
    :everywhere(node_count) => node_count - 1
  }

  if cluster.job.origin is :node(_) {
    pigeonhole(
      notices.keys(),
      notice => Stamp { job: notice.job, from: notice.from, to: notice.to, serial: 0 },
      cluster.sent.keys(),
    )
  } else {
    pigeonhole_in_range(notices.keys(), notice => notice.to, 1, cluster.members.size)
  }
}
