// Detects that a job spread across many nodes has finished.
//
// Each node keeps one Node, and reports to it when it sends work, receives work and runs out of
// things to do. The reports return the control messages to send and the jobs to announce. Any
// node may also call a job off. The package itself never touches a network or a clock.

pub module

must only panic explicitly

part laws/one_job, laws/stopping, laws/restoring, laws/ring_size

import ./core/ledger
import ./core/messages
import ./core/outstanding
import ./core/ring
import ./core/tracker { Ending, Tracker }
import ./laws/common { forget_job, is_misaddressed, is_too_large }

pub type NodeId = messages.NodeId
pub type NodeCount = messages.NodeCount
pub type Serial = messages.Serial
pub type Job = messages.Job
pub type Origin = messages.Origin
pub type Stamp = messages.Stamp
pub type Control = messages.Control
pub type Signal = messages.Signal
pub type Token = messages.Token
pub type Action = messages.Action
pub type Arrival = messages.Arrival
pub type Refusal = messages.Refusal
pub type Outstanding = outstanding.Outstanding
pub type Counts = outstanding.Counts
pub type TreeCounts = outstanding.TreeCounts
pub type RingCounts = outstanding.RingCounts

// One node's detector, for any number of jobs. A job has a tracker only until it ends here.
//
// It can't be copied, since two copies would give different work the same stamp.
pub unique type Node {
  pub readonly id: NodeId,
  trackers: Map<Job, Tracker>,
  endings: Map<Job, Ending>,
}
  claim every job, tracker in @trackers {
    tracker.job == job and tracker.node == @id and tracker.ending() is none
  }

  claim every job, _ in @endings { not @trackers.has(job) }

pub fn Node.new(id: NodeId) -> Node {
  claim result.id == id and result.trackers.is_empty() and result.endings.is_empty()

  Node { id, trackers: Map(), endings: Map() }
}

// Reports that the job begins here. The node is then active in it. A job that starts everywhere
// can't finish until each of its nodes has started it, even one that has nothing to do.
pub fn Node.start(edit self, job: Job) fails Refusal {
  claim changes_only(job, old self, self)
  claim if fails { identical(self, old self) }

  @track(job, (edit tracker) => tracker.start())
}

// Reports that the node is about to send work, and returns the stamp to send with it. The node has
// to be active in the job.
pub fn Node.send_work(edit self, job: Job, to: NodeId) -> Stamp fails Refusal {
  claim changes_only(job, old self, self)
  claim if fails { identical(self, old self) }

  @track(job, (edit tracker) => tracker.send_work(to))
}

// Reports that work has arrived. Unless it's a repeat, the node is then active in its job.
pub fn Node.receive_work(edit self, stamp: Stamp) -> Arrival fails Refusal {
  claim changes_only(stamp.job, old self, self)
  claim if fails or result is :repeat(_) { identical(self, old self) }

  @track(stamp.job, (edit tracker) => tracker.receive_work(stamp))
}

// Reports that the node has done all the work that it has received for the job. It does no harm if
// the node is idle already.
pub fn Node.go_idle(edit self, job: Job) -> List<Action> {
  claim changes_only(job, old self, self)

  @track(job, (edit tracker) => tracker.go_idle())
}

// Reports that a control message has arrived.
pub fn Node.receive_control(edit self, control: Control) -> List<Action> fails Refusal {
  claim changes_only(control.job, old self, self)
  claim if fails { identical(self, old self) }

  @track(control.job, (edit tracker) => tracker.receive_control(control))
}

// Calls the job off, even if this node has never met it. It does nothing if the job has already
// finished or been called off here.
pub fn Node.call_off(edit self, job: Job) -> List<Action> fails Refusal {
  claim changes_only(job, old self, self)
  claim if fails { identical(self, old self) }
  claim never panics

  @track(job, (edit tracker) => tracker.call_off())
}

// Reports, after a restart, that the job had finished at this node. The node then treats it as it
// did before, and doesn't announce it again. It does nothing if the job has finished here already,
// and is refused if it's under way or has been called off.
pub fn Node.restore_finish(edit self, job: Job) -> List<Action> fails Refusal {
  claim changes_only(job, old self, self)
  claim if fails { identical(self, old self) }
  claim never panics

  @track(job, (edit tracker) => tracker.restore_finish())
}

// What's outstanding here, for each job that this node has met and doesn't know to have finished or
// been called off. The jobs come in no set order.
pub fn Node.outstanding(self) -> List<Outstanding> {
  // Every tracker that it visits is one that it lists, so jobs that have ended cost it no time.
  claim result.size == @trackers.size

  @trackers.map((_, tracker) => outstanding.of(tracker))
}

// Whether this node has announced the job, has heard that it was announced, or has restored that.
pub fn Node.is_finished(self, job: Job) -> Bool { @endings.get(job) is some(:finished) }

// Whether this node has been told to stop the job. Such a job doesn't count as finished.
pub fn Node.is_called_off(self, job: Job) -> Bool { @endings.get(job) is some(:called_off) }

// A node keeps a small record of each job that has finished or been called off, by which it knows
// the job's late messages. This drops that record, so call it only when none can still arrive.
pub fn Node.forget(edit self, job: Job) fails Refusal {
  claim changes_only(job, old self, self)
  claim if fails { identical(self, old self) } else { not @keeps(job) }

  if @trackers.get(job) is some(tracker) { tracker.check_can_forget() }
  @trackers.swap_remove(job)
  @endings.swap_remove(job)
}

// Makes a report to the job's tracker. A stray report leaves no tracker behind.
fn Node.track<R, E>(edit self, job: Job, report: fn(edit Tracker) -> R fails E) -> R fails E {
  if edit @trackers.get(job) is some(known) {
    answer = report(edit known)
    if known.ending() is some(ending) {
      @trackers.swap_remove(job)
      @endings[job] = ending
    }

    return answer
  }

  if @endings.get(job) is some(ending) {
    var ended = Tracker.ended(job, @id, ending)
    return report(edit ended)
  }

  var fresh = Tracker.new(job, @id)
  answer = report(edit fresh)
  if fresh.ending() is some(ending) {
    @endings[job] = ending
  } else if not fresh.is_blank() {
    @trackers[job] = fresh
  }

  answer
}

spec fn Node.keeps(self, job: Job) -> Bool { @trackers.has(job) or @endings.has(job) }

// Every other job is just as it was.
spec fn changes_only(job: Job, before: Node, after: Node) -> Bool {
  after.id == before.id and every other: Job {
    other == job
      or (identical(after.trackers.get(other), before.trackers.get(other))
        and after.endings.get(other) == before.endings.get(other))
  }
}
