// A whole cluster that runs one job, which any of its nodes may call off.
//
// A node that has stopped sends nothing but call-off notices. So to the others' detectors it looks
// like a node to which nothing more ever happens, and a Cluster already allows for that. Such a
// node stays in `cluster` as it was just before it stopped, and its real tracker goes on in
// `stopped`.
part of cluster

pub data StoppableCluster {
  cluster: Cluster,
  // Each node that has ever been told to stop, even if it has forgotten the job since.
  stopped: Map<NodeId, Tracker> = Map(),
  call_off_notices: Set<Control> = Set(),
  // The call-off notices that haven't arrived since they were last sent.
  undelivered_call_offs: Set<Control> = Set(),
  // Whether a node was busy or had yet to start when it stopped, or has dropped work that it had
  // never accepted.
  is_cut_short: Bool = false,
  // The work that has come to a node that had stopped, whether or not it was a repeat.
  dropped_work: Set<Stamp> = Set(),
  // The acknowledgments and tokens that have come to such a node.
  dropped_controls: Set<Control> = Set(),
  restarted: Set<NodeId> = Set(),
  // The latest node that stopped by its own call.
  caller: NodeId? = none,
}

// Before it does anything else, a node that restarts calls the job off, or restores a finish that
// it had saved, as README.md says.
pub type Incident =
  | event(Event)
  | call_off(NodeId)
  | restart(NodeId)
  | restart_finished(NodeId)
  | deliver_call_off_notice(Control)

// A node that has stopped keeps only that fact, or nothing if it has forgotten.
spec fn StoppableCluster.stopped_keep_no_counts(self) -> Bool {
  every id, tracker in @stopped {
    id < @cluster.members.size
      and (identical(tracker, Tracker.ended(@cluster.job, id, :called_off))
        or identical(tracker, Tracker.new(@cluster.job, id)))
  }
}

spec fn Cluster.is_call_off_notice(self, control: Control) -> Bool {
  control.job == @job
    and control.signal is :called_off
    and control.from < @members.size
    and control.from != control.to
}

// What a node left undone when it stopped is still there in `cluster`, and always will be.
spec fn StoppableCluster.is_stuck(self) -> Bool {
  (any id, member in @cluster.members {
    @stopped.has(id) and (member.is_busy or member.must_start)
  }) or any stamp: Stamp { @cluster.in_transit.has(stamp) and @stopped.has(stamp.to) }
}

pub spec fn StoppableCluster.is_sound(self) -> Bool {
  @cluster.is_sound()
    and @stopped_keep_no_counts()
    and (every notice in @call_off_notices {
      @cluster.is_call_off_notice(notice) and @stopped.has(notice.from)
    })
    and @call_off_is_on_its_way()
    and if @is_cut_short { @is_stuck() }
}

// Makes the incident happen, unless it's impossible.
pub fn StoppableCluster.step(edit self, incident: Incident) fails Refusal {
  proved require @is_sound()
  claim succeeds, carries_on(old self, self)

  size = @cluster.members.size
  match incident {
    :event(event) => if @stopped.has(event.node()) {
      @after_stop(event)
    } else {
      @before_stop(event)
    }
    :call_off(id) => if id < size { @call_off(id) }
    :restart(id) => if id < size { @restart(id) }
    :restart_finished(id) => if id < size and @tracker_of(id).is_finished() {
      @restart_finished(id)
    }
    :deliver_call_off_notice(notice) => if @call_off_notices.has(notice) and notice.to < size {
      @deliver_call_off_notice(notice)
    }
  }
}

pub spec fn carries_on(before: StoppableCluster, after: StoppableCluster) -> Bool {
  after.is_sound()
    and after.cluster.job == before.cluster.job
    and after.cluster.members.size == before.cluster.members.size
    and every id, _ in before.stopped { after.stopped.has(id) }
}

fn StoppableCluster.before_stop(edit self, event: Event) fails Refusal {
  proved require @is_sound() and not @stopped.has(event.node())
  claim succeeds, carries_on(old self, self)

  @cluster.step(event)
}

// Once such a node has forgotten the job, only finish notices and call-off notices come to it.
fn StoppableCluster.after_stop(edit self, event: Event) fails Refusal {
  proved require @is_sound() and @stopped.has(event.node())
  claim succeeds, carries_on(old self, self)

  var tracker = @stopped[event.node()]
  match event {
    :start(_) | :send_work(_, _) => {}  // Its user has been told to stop.
    :deliver_work(stamp) => if @cluster.sent.has(stamp) and tracker.is_called_off() {
      :called_off(actions) = tracker.receive_work(stamp) else never
      if @cluster.in_transit.has(stamp) { @is_cut_short = true }
      @dropped_work.add(stamp)
      @post(actions)
    }
    :go_idle(_) => @post(tracker.go_idle())
    :deliver_control(control) => if @cluster.controls.has(control)
        and (tracker.is_called_off() or control.signal is :finished) {
      if control.signal is :ack(_) | :token(_) { @dropped_controls.add(control) }
      @post(tracker.receive_control(control))
    }
    :forget(_) => forget_job(edit tracker)
  }

  @stopped[event.node()] = tracker
}

fn StoppableCluster.call_off(edit self, id: NodeId) fails Refusal {
  proved require @is_sound() and id < @cluster.members.size
  claim succeeds, carries_on(old self, self)

  var tracker = @tracker_of(id)
  actions = tracker.call_off()
  if not actions.is_empty() { @caller = id }
  @obey(id, tracker, actions)

  // Whoever had been told still has, and so have the nodes that this one must tell.
  proof ledger_knows_its_peers(@cluster, id)
  prove every from: NodeId {
    every to: NodeId {
      if (old self).has_told(from, to) { @has_told(from, to) }
    }
  }

  prove every peer: NodeId {
    if not actions.is_empty() and @cluster.job.starts_at(peer) { @has_told(id, peer) }
  }

  prove every peer: NodeId {
    if @cluster.job.origin is :node(_)
        and not (old self).has_learned(id)
        and @cluster.members[id].tracker.ledger.knows(peer) {
      @has_told(id, peer)
    }
  }

  prove @origins_are_told()
  prove @peers_are_told()
}

fn StoppableCluster.restart(edit self, id: NodeId) fails Refusal {
  proved require @is_sound() and id < @cluster.members.size
  claim succeeds, carries_on(old self, self)

  var tracker = Tracker.new(@cluster.job, id)
  actions = tracker.call_off()
  @restarted.add(id)
  @caller = id
  @obey(id, tracker, actions)
}

fn StoppableCluster.restart_finished(edit self, id: NodeId) fails Refusal {
  proved require @is_sound() and id < @cluster.members.size and @tracker_of(id).is_finished()
  claim succeeds, carries_on(old self, self)

  @cluster.restore_finish(id)
}

fn Cluster.restore_finish(edit self, id: NodeId) fails Refusal {
  proved require @is_sound() and id < @members.size and @members[id].tracker.is_finished()
  claim succeeds, @is_sound(), happens_at(id, old self, self)

  var tracker = Tracker.new(@job, id)
  actions = tracker.restore_finish()
  @members[id].tracker = tracker
  @perform(actions)
}

fn StoppableCluster.deliver_call_off_notice(edit self, notice: Control) fails Refusal {
  proved require @is_sound() and @call_off_notices.has(notice) and notice.to < @cluster.members.size
  claim succeeds, carries_on(old self, self)

  // The call-off notices run out. One leads to others only in a tree, when a node first stops.
  claim every other in @undelivered_call_offs {
    other != notice
      and ((old @undelivered_call_offs).has(other)
        or (@cluster.job.origin is :node(_)
          and @stopped.has(notice.to)
          and not (old @stopped).has(notice.to)))
  }

  var tracker = @tracker_of(notice.to)
  actions = tracker.receive_control(notice)
  @undelivered_call_offs.swap_remove(notice)
  @obey(notice.to, tracker, actions)

  // The notice has done its job, and this node has told its own peers.
  proof ledger_knows_its_peers(@cluster, notice.to)
  prove @stopped_keep_no_counts()
  prove if @is_cut_short { @is_stuck() }
  prove every other in @call_off_notices {
    @cluster.is_call_off_notice(other) and @stopped.has(other.from)
  }

  prove @has_learned(notice.to)
  prove every from: NodeId {
    every to: NodeId {
      if (old self).has_told(from, to) { @has_told(from, to) }
    }
  }

  prove every peer: NodeId {
    if @cluster.job.origin is :node(_)
        and not (old self).has_learned(notice.to)
        and @cluster.members[notice.to].tracker.ledger.knows(peer) {
      @has_told(notice.to, peer)
    }
  }

  prove @origins_are_told()
  prove @peers_are_told()
}

fn StoppableCluster.tracker_of(self, id: NodeId) -> Tracker {
  proved require id < @cluster.members.size

  @stopped.get(id) else @cluster.members[id].tracker
}

// Acts on a node's answer to a call-off. Unless the node is told to stop, its tracker is as it was.
fn StoppableCluster.obey(edit self, id: NodeId, take tracker: Tracker, actions: [Action]) {
  proved require id < @cluster.members.size and @cluster.only_calls_off(actions)
  proved require actions.has(:stop(@cluster.job)) or identical(tracker, @tracker_of(id))

  if actions.has(:stop(@cluster.job)) {
    member = @cluster.members[id]
    if member.is_busy or member.must_start { @is_cut_short = true }
    @stopped[id] = tracker
  }

  @post(actions)
}

spec fn Cluster.only_calls_off(self, actions: [Action]) -> Bool {
  every action in actions {
    action is :stop(_) or (action is :send(control) and @is_call_off_notice(control))
  }
}

fn StoppableCluster.post(edit self, actions: [Action]) {
  // So no acknowledgment, token or announcement is kept from `cluster`.
  proved require @cluster.only_calls_off(actions)
  claim identical(self, StoppableCluster {
    ..old self,
    call_off_notices: @call_off_notices,
    undelivered_call_offs: @undelivered_call_offs,
  })

  claim if actions.is_empty() { identical(self, old self) }
  claim every notice: Control {
    @call_off_notices.has(notice)
      == ((old @call_off_notices).has(notice) or actions.has(:send(notice)))
  }

  claim every notice: Control {
    @undelivered_call_offs.has(notice)
      == ((old @undelivered_call_offs).has(notice) or actions.has(:send(notice)))
  }

  for action in actions {
    if action is :send(notice) {
      @call_off_notices.add(notice)
      @undelivered_call_offs.add(notice)
    }
  }
}
