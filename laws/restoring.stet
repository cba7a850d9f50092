// What one node does when it restores a finish, and afterward, for any report whatever.
// laws/one_job.stet shows that a Node answers as its Tracker does.
part of termination

fn restores_the_finish(edit tracker: Tracker) -> List<Action> fails Refusal {
  // A Node keeps just this of any job that has finished there, restored or not.
  claim if succeeds and not (old tracker).is_finished() {
    identical(tracker, Tracker.ended(old tracker.job, old tracker.node, :finished))
  }

  claim if succeeds {
    if not (old tracker).is_finished() and next_to_hear(tracker.job, tracker.node) is some(to) {
      result == [:send(Control { job: tracker.job, from: tracker.node, to, signal: :finished })]
    } else {
      result.is_empty()
    }
  }

  tracker.restore_finish()
}

// In a ring, the news goes from node 0 to the highest node, and then down to node 1.
spec fn next_to_hear(job: Job, node: NodeId) -> NodeId? {
  :everywhere(node_count) = job.origin else return none
  to = if node == 0 { node_count - 1 } else { node - 1 }
  if to > 0 { to } else { none }
}

// Nothing gets a finished job announced again, stopped or worked on.
fn stays_finished(edit tracker: Tracker, report: Report) -> Answer fails Refusal {
  require tracker.is_finished()
  claim tracker.is_finished() or report is :forget(_)
  claim if succeeds {
    actions_of(result).is_empty() and result is not :stamp(_) | :arrival(:accepted(_))
  }

  ask_tracker(edit tracker, report)
}
