// Why a tree of unpaid acknowledgments is announced neither too early nor too late.
part of cluster

spec fn place_of(member: Member) -> Place {
  if member.tracker.detector is :tree(tree) { tree.place } else { :outside }
}

spec fn is_owed(member: Member, debt: Debt) -> Bool {
  member.tracker.detector is :tree(tree) and tree.unpaid.has(debt)
}

spec fn is_owed_any(member: Member) -> Bool {
  member.tracker.detector is :tree(tree) and not tree.unpaid.is_empty()
}

// The origin is the root, and a node that's outside the tree has nothing to do with the job.
spec fn Cluster.has_one_root(self) -> Bool {
  every id, member in @members {
    member.tracker.detector is :tree(_)
      and (place_of(member) is :root) == (id == @job.announcer())
      and (if place_of(member) is :outside { not member.is_busy and not is_owed_any(member) })
      and (if member.must_start { not member.is_busy and not is_owed_any(member) })
  }
}

// Nothing happens until the origin starts.
spec fn Cluster.begins_at_the_root(self) -> Bool {
  if @members[@job.announcer()].must_start {
    (every member in @members { not member.is_busy })
      and every stamp: Stamp { not @sent.has(stamp) }
  }
}

spec fn Cluster.transit_is_unpaid(self) -> Bool {
  every stamp: Stamp {
    if @in_transit.has(stamp) {
      stamp.from < @members.size
        and is_owed(@members[stamp.from], Debt { peer: stamp.to, serial: stamp.serial })
    }
  }
}

// A child's parent is still owed its debt, and joined the tree before it did.
spec fn Cluster.children_are_unpaid(self) -> Bool {
  every id, member in @members {
    0 <= member.joined_at <= @arrivals
      and if place_of(member) is :child(debt) {
        debt.peer < @members.size
          and is_owed(@members[debt.peer], Debt { peer: id, serial: debt.serial })
          and member.tracker.ledger.has_received(debt.peer, debt.serial)
          and @members[debt.peer].joined_at < member.joined_at
      }
  }
}

// An acknowledgment only exists for work that has arrived, and that holds no node in the tree. Its
// debt stands until it's delivered.
spec fn Cluster.acks_are_earned(self) -> Bool {
  every control: Control {
    if @controls.has(control) {
      control.job == @job
        and control.from < @members.size
        and control.to < @members.size
        and control.signal is :ack(serial)
        and @members[control.from].tracker.ledger.has_received(control.to, serial)
        and place_of(@members[control.from]) != :child(Debt { peer: control.to, serial })
        and if @undelivered_controls.has(control) {
          is_owed(@members[control.to], Debt { peer: control.from, serial })
        }
    }
  }
}

// Each debt is on its way with the work, is held by a child, or is on its way back.
spec fn Cluster.is_accounted_for(self, creditor: NodeId, debt: Debt) -> Bool {
  Debt { peer, serial } = debt
  @in_transit.has(Stamp { job: @job, from: creditor, to: peer, serial })
    or place_of(@members[peer]) == :child(Debt { peer: creditor, serial })
    or @undelivered_controls.has(Control {
      job: @job,
      from: peer,
      to: creditor,
      signal: :ack(serial),
    })
}

spec fn Cluster.no_debt_is_lost(self) -> Bool {
  every id, member in @members {
    every debt: Debt {
      if is_owed(member, debt) { debt.peer < @members.size and @is_accounted_for(id, debt) }
    }
  }
}

// No node stays in the tree without a reason.
spec fn Cluster.no_node_lingers(self) -> Bool {
  every member in @members {
    place_of(member) is :outside or member.must_start or member.is_busy or is_owed_any(member)
  }
}

spec fn Cluster.is_a_tree(self) -> Bool {
  @has_one_root()
    and @begins_at_the_root()
    and @transit_is_unpaid()
    and @children_are_unpaid()
    and @acks_are_earned()
    and @no_debt_is_lost()
    and @no_node_lingers()
}

// Following a child's parents leads to a child of the root.
proof fn reaches_the_root(cluster: Cluster, id: Int) {
  require cluster.has_one_root(), cluster.children_are_unpaid()
  require 0 <= id < cluster.members.size, place_of(cluster.members[id]) is :child(_)
  claim any member in cluster.members {
    place_of(member) is :child(debt) and debt.peer == cluster.job.announcer()
  }

  decreases cluster.members[id].joined_at

  if place_of(cluster.members[id]) is :child(debt) and debt.peer != cluster.job.announcer() {
    reaches_the_root(cluster, debt.peer)
  }
}

// If no child of the root is left, then all the work that remains is the root's own.
proof fn only_the_root_is_left(cluster: Cluster) {
  require cluster.has_one_root(), cluster.children_are_unpaid()
  claim (any member in cluster.members {
    place_of(member) is :child(debt) and debt.peer == cluster.job.announcer()
  }) or every member in cluster.members { place_of(member) is not :child(_) }

  if cluster.members.find_where(member => place_of(member) is :child(_)) is some(id) {
    reaches_the_root(cluster, id)
  }
}

// Once the work has ended, following a node's children leads to an acknowledgment in the network.
proof fn reaches_an_ack(cluster: Cluster, id: Int) {
  require cluster.has_ended(), cluster.children_are_unpaid()
  require cluster.no_debt_is_lost(), cluster.no_node_lingers()
  require 0 <= id < cluster.members.size, place_of(cluster.members[id]) is not :outside
  claim not cluster.undelivered_controls.is_empty()
  decreases cluster.arrivals - cluster.members[id].joined_at

  if cluster.members[id].tracker.detector is :tree(tree) {
    debt = tree.unpaid.key_at(0)
    if place_of(cluster.members[debt.peer]) == :child(Debt { peer: id, serial: debt.serial }) {
      reaches_an_ack(cluster, debt.peer)
    }
  }
}
