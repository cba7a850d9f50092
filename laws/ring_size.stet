// No job does harm by the size of its ring, which a damaged message may make anything.
// laws/one_job.stet shows that a Node answers as its Tracker does, and keeps none that's blank.
part of termination

fn panics_only_on_overflow(edit node: Node, report: Report) -> Answer fails Refusal {
  // These only panic when a count of messages overflows.
  claim never panics except [
    ledger.Ledger.send,
    ledger.Serials.add,
    ring.Ring.send_work,
    ring.Ring.receive_work,
    ring.Ring.settle,
  ]

  ask_node(edit node, report)
}

fn keeps_no_oversized_ring(edit tracker: Tracker, report: Report) -> Answer fails Refusal {
  require report.job() == tracker.job

  // A node keeps nothing of a ring that's too large, and has nothing to do for it.
  claim if is_too_large(tracker.job) and (old tracker).is_blank() {
    tracker.is_blank() and match report {
      :go_idle(_) => succeeds and result == :actions([])
      :is_finished(_) | :is_called_off(_) | :forget(_) => succeeds
      else => fails
    }
  }

  ask_tracker(edit tracker, report)
}
