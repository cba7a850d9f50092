// What several of the laws share. Its limits come from README.md, and nothing in core/ uses it, so
// that one slip can't change both the code and its laws.
import ../core/messages { Job, NodeId, Refusal }
import ../core/tracker { Tracker }

pub fn is_too_large(job: Job) -> Bool {
  job.origin is :everywhere(node_count) and node_count > 1_000_000
}

pub spec fn is_outside_ring(job: Job, node: NodeId) -> Bool {
  job.origin is :everywhere(node_count) and node >= node_count
}

pub spec fn is_misaddressed(tracker: Tracker, from: NodeId, to: NodeId) -> Bool {
  to != tracker.node or is_outside_ring(tracker.job, from) or is_outside_ring(tracker.job, to)
}

// A Node forgets a job by dropping its tracker, and makes a blank one for the next report. This
// does the same to a lone tracker, as laws/one_job.stet shows.
pub fn forget_job(edit tracker: Tracker) fails Refusal {
  tracker.check_can_forget()
  tracker = Tracker.new(tracker.job, tracker.node)
}
