// The package's main rules, proved of a whole cluster. Users can't import this file.
import ./core/messages { Control, Job }
import ./laws/cluster {
  Cluster, Event, Incident, StoppableCluster, ack_of, an_ack_is_missing, everyone_hears,
  everyone_learns, fits, has_heard, is_untouched, never_stalls, finish_notices_are_few,
}

// The cluster after any events whatever, including nodes that forget the job, so long as nobody
// calls it off. Since every beginning of a run is a run too, these claims hold at each moment.
pub fn run(job: Job, size: Size, events: [Event]) -> Cluster {
  require fits(job, size)
  claim result.is_sound() and result.job == job and result.members.size == size

  // The job is never announced while a node is busy or has yet to start, or work is in transit.
  claim if result.announcements > 0 { result.has_ended() }

  // It's never announced twice.
  claim result.announcements <= 1

  // It has been announced if its work has ended and its control messages have all been delivered.
  claim if result.has_ended() and result.undelivered_controls.is_empty() {
    result.announcements == 1
  }

  // No node believes that the job has finished before it's announced.
  claim every member in result.members {
    if has_heard(member) { result.announcements == 1 }
  }

  // Once the finish notices have been delivered too, each node that took part has heard, and the
  // others keep nothing.
  claim if result.has_ended() and result.undelivered_controls.is_empty() {
    every id, member in result.members {
      if result.took_part(id) { has_heard(member) } else { is_untouched(member, result.job, id) }
    }
  }

  // Nothing that may still arrive brings the job back at a node that has forgotten it.
  claim every id, member in result.members {
    if member.has_forgotten { is_untouched(member, result.job, id) }
  }

  var cluster = Cluster.new(job, size)
  for event in events {
    // The job is either running, with its detector's invariants intact, or over for good.
    invariant cluster.is_sound() and cluster.job == job and cluster.members.size == size

    cluster.step(event) catch _ { never }  // No true report is refused.
  }

  proof if cluster.has_ended() and cluster.announcements == 0 { never_stalls(cluster) }
  proof if cluster.announcements > 0 and cluster.undelivered_controls.is_empty() {
    everyone_hears(cluster)
  }

  cluster
}

// Carries on a run whose work has ended, and counts the control messages that arrive for the first
// time before the announcement, in whatever order and among whatever repeats.
pub fn wind_down(edit cluster: Cluster, events: [Event]) -> Int {
  proved require cluster.is_sound() and cluster.has_ended()

  // A tree needs the acknowledgments that are on their way, and at most one more for each node. A
  // ring needs at most three rounds.
  claim result <= match cluster.job.origin {
    :node(_) => old cluster.undelivered_controls.size + old cluster.members.size
    :everywhere(node_count) => 3 * node_count
  }

  var deliveries = 0
  for event in events {
    invariant cluster.is_sound() and cluster.has_ended() and cluster.job == old cluster.job
    invariant cluster.announcements > 0
      or deliveries + cluster.deliveries_left() <= (old cluster).deliveries_left()

    if cluster.announcements > 0 { break }
    if cluster.is_first_delivery(event) { deliveries += 1 }
    cluster.step(event) catch _ { never }
  }

  deliveries
}

// Carries on a run of a job with one origin, whose work has ended. Every acknowledgment is lost,
// now and later, unless it answers a retry. In each round, the senders retry all the work that they
// have no acknowledgment of. A retry that's lost, or whose answer is, leaves the cluster as it was.
pub fn retry_lost_acks(edit cluster: Cluster) {
  proved require cluster.is_sound() and cluster.has_ended() and cluster.job.origin is :node(_)
  claim cluster.announcements == 1

  rounds = cluster.undelivered_controls.size + cluster.members.size
  for round in 0..rounds {
    invariant cluster.is_sound() and cluster.has_ended() and cluster.job == old cluster.job
    invariant cluster.announcements > 0 or cluster.deliveries_left() <= rounds - round

    if cluster.announcements == 0 { retry_all(edit cluster) }
  }

  proof if cluster.announcements == 0 { never_stalls(cluster) }
}

fn retry_all(edit cluster: Cluster) {
  proved require cluster.is_sound() and cluster.has_ended() and cluster.job.origin is :node(_)
  proved require cluster.announcements == 0
  claim cluster.is_sound() and cluster.has_ended() and cluster.job == old cluster.job
  claim cluster.announcements > 0 or cluster.deliveries_left() < (old cluster).deliveries_left()

  proof an_ack_is_missing(cluster)
  work = cluster.sent.keys()
  for at, stamp in work {
    invariant every sent in work { cluster.sent.has(sent) }

    // Nothing changes until a retry brings an acknowledgment that was lost.
    invariant cluster.announcements > 0
      or cluster.deliveries_left() < (old cluster).deliveries_left()
      or (identical(cluster, old cluster)
        and every tried in work[..at] { not cluster.undelivered_controls.has(ack_of(tried)) })

    if cluster.announcements > 0 { break }
    if cluster.awaits_ack(stamp) {
      cluster.retry(stamp) catch _ { never }
    }
  }
}

// Carries on a run whose job has been announced, and counts the control messages that arrive for
// the first time, in whatever order and among whatever repeats.
pub fn spread_the_finish(edit cluster: Cluster, events: [Event]) -> Int {
  proved require cluster.is_sound() and cluster.announcements > 0

  // A tree needs at most one finish notice for each work message, and a ring one for each other
  // node.
  claim result <= match cluster.job.origin {
    :node(_) => old cluster.sent.size
    :everywhere(node_count) => node_count - 1
  }

  var deliveries = 0, arrived = Set<Control>()
  for event in events {
    invariant cluster.is_sound() and cluster.announcements > 0
    invariant deliveries == arrived.size
    invariant every control: Control {
      if arrived.has(control) {
        cluster.is_finish_notice(control) and cluster.has_arrived(control)
      }
    }

    if event is :deliver_control(control) and cluster.undelivered_controls.has(control) {
      deliveries += 1
      arrived.add(control)
    }

    cluster.step(event) catch _ { never }
  }

  proof finish_notices_are_few(cluster, arrived)
  deliveries
}

// Like `run`, but any node may also call the job off, or restart and either call it off or restore
// its finish. A node that's down is one to which nothing more happens.
pub fn run_with_call_offs(job: Job, size: Size, incidents: [Incident]) -> StoppableCluster {
  require fits(job, size)
  claim result.cluster.job == job and result.cluster.members.size == size

  // Calling off never makes a job look done.
  claim if result.is_cut_short { result.cluster.announcements == 0 }

  // It's still never announced early or twice, or taken for finished before it's announced.
  claim if result.cluster.announcements > 0 { result.cluster.has_ended() }
  claim result.cluster.announcements <= 1
  claim every member in result.cluster.members {
    if has_heard(member) { result.cluster.announcements == 1 }
  }

  claim every _, tracker in result.stopped { not tracker.is_finished() }

  // Whichever other nodes are down, each node of a ring hears, and so does a tree's origin.
  claim every id in 0..size {
    if not result.stopped.is_empty() and job.starts_at(id) and result.has_its_call_off_notices(id) {
      result.has_learned(id)
    }
  }

  // In a tree, so does each node to which a stopped one sent work, or whose work it accepted.
  claim every stamp in result.cluster.sent {
    if job.origin is :node(_)
        and result.knew_its_peers(stamp.from)
        and result.has_its_call_off_notices(stamp.to) {
      result.has_learned(stamp.to)
    }
  }

  claim every stamp in result.cluster.sent {
    if job.origin is :node(_)
        and result.knew_its_peers(stamp.to)
        and result.has_its_call_off_notices(stamp.from) {
      result.has_learned(stamp.from) or result.cluster.in_transit.has(stamp)
    }
  }

  // So does each node whose work has come to a stopped one, even one that has restarted.
  claim every stamp in result.dropped_work {
    if result.has_its_call_off_notices(stamp.from) { result.has_learned(stamp.from) }
  }

  // And so does each node whose acknowledgment or token has.
  claim every control in result.dropped_controls {
    if result.has_its_call_off_notices(control.from) { result.has_learned(control.from) }
  }

  // If no node is down or has restarted, all that took part learn an ending, even in a close
  // finish.
  claim if not result.stopped.is_empty()
      and result.restarted.is_empty()
      and result.is_all_delivered() {
    every id in 0..size {
      if result.cluster.took_part(id) { result.has_learned(id) }
    }
  }

  var state = StoppableCluster { cluster: Cluster.new(job, size) }
  for incident in incidents {
    // The nodes that haven't stopped keep their detector's invariants.
    invariant state.is_sound() and state.cluster.job == job and state.cluster.members.size == size

    state.step(incident) catch _ { never }  // No true report is refused.
  }

  proof if not state.stopped.is_empty()
      and state.restarted.is_empty()
      and state.is_all_delivered() {
    everyone_learns(state)
  }

  state
}
