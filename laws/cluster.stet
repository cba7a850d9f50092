// A whole cluster that runs one job, made of the real trackers, a network and an observer.
//
// The network may deliver any message that was ever sent, at any time and any number of times. The
// observer notes what's really going on from the events alone, whatever the trackers believe.
part books

import ../core/messages { Action, Control, Job, NodeId, Refusal, Stamp }
import ../core/tracker { Tracker }

pub data Member { tracker: Tracker, must_start: Bool, is_busy: Bool = false }

pub data Cluster {
  job: Job,
  members: List<Member>,
  sent: Set<Stamp> = Set(),
  // The work that has been sent, and has never arrived.
  in_transit: Set<Stamp> = Set(),
  controls: Set<Control> = Set(),
  // The control messages that have been sent, and have never arrived.
  undelivered: Set<Control> = Set(),
  announcements: Int = 0,
}

// Every node that has to start has started, none is busy, and no work is in transit.
pub spec fn Cluster.has_ended(self) -> Bool {
  (every member in @members { not member.must_start and not member.is_busy })
    and every stamp: Stamp { not @in_transit.has(stamp) }
}

// A job with one origin may have any nodes beside it.
pub fn fits(job: Job, size: Int) -> Bool {
  match job.origin {
    :node(origin) => origin < size
    :everywhere(node_count) => node_count == size and size <= 1 << 30
  }
}

pub fn Cluster.new(job: Job, size: Size) -> Cluster {
  require fits(job, size)
  claim result.job == job and result.members.size == size and result.announcements == 0
  claim result.is_wired(), result.books_agree()

  var members = List<Member>()
  for id in 0..size {
    invariant members.size == id
    invariant every i, member in members { is_new(member, job, i) }

    must_start = if job.origin is :node(origin) { id == origin } else { true }
    members.push(Member { tracker: Tracker.new(job, id), must_start })
  }

  Cluster { job, members }
}

spec fn is_new(member: Member, job: Job, id: NodeId) -> Bool {
  identical(member.tracker, Tracker.new(job, id))
    and not member.is_busy
    and member.must_start == job.starts_at(id)
}

fn Cluster.start(edit self, id: NodeId) fails Refusal {
  proved require @is_wired() and @books_agree() and id < @members.size and @members[id].must_start
  claim succeeds, @is_wired(), @books_agree()

  edit member = @members[id]
  member.tracker.start()
  member.must_start = false
  member.is_busy = true
}

fn Cluster.send_work(edit self, from: NodeId, to: NodeId) fails Refusal {
  proved require @is_wired()
    and @books_agree()
    and from < @members.size
    and to < @members.size
    and @members[from].is_busy
  claim succeeds, @is_wired(), @books_agree()

  stamp = @members[from].tracker.send_work(to)
  @sent.add(stamp)
  @in_transit.add(stamp)
}

fn Cluster.deliver_work(edit self, stamp: Stamp) fails Refusal {
  proved require @is_wired() and @books_agree() and @sent.has(stamp)
  claim if succeeds { @is_wired() }
  claim if succeeds { @books_agree() }

  arrival = @members[stamp.to].tracker.receive_work(stamp)
  if @in_transit.swap_remove(stamp) { @members[stamp.to].is_busy = true }
  if arrival is :accepted(actions) { @perform(actions) }
}

fn Cluster.go_idle(edit self, id: NodeId) {
  proved require @is_wired() and @books_agree() and id < @members.size
  claim @is_wired()
  claim @announcements > old @announcements or @books_agree()

  @members[id].is_busy = false
  actions = @members[id].tracker.go_idle()
  @perform(actions)
}

fn Cluster.deliver_control(edit self, control: Control) fails Refusal {
  proved require @is_wired()
    and @books_agree()
    and control.to < @members.size
    and control.signal is not :finished
  claim @is_wired()
  claim @announcements > old @announcements or @books_agree()

  actions = @members[control.to].tracker.receive_control(control)
  @undelivered.swap_remove(control)
  @perform(actions)
}

fn Cluster.perform(edit self, actions: [Action]) {
  claim identical(self, Cluster {
    ..old self,
    controls: @controls,
    undelivered: @undelivered,
    announcements: @announcements,
  })

  claim @announcements == old @announcements + actions.count(action => action is :announce(_))
  claim every control: Control {
    @controls.has(control) == ((old @controls).has(control) or actions.has(:send(control)))
  }

  claim every control: Control {
    @undelivered.has(control) == ((old @undelivered).has(control) or actions.has(:send(control)))
  }

  for action in actions {
    match action {
      :send(control) => {
        @controls.add(control)
        @undelivered.add(control)
      }
      :announce(_) => @announcements += 1
    }
  }
}
