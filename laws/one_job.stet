// A Node treats each job just as a lone Tracker does. So what proved.stet shows of a cluster of
// trackers holds for each job in a cluster of nodes, whatever other jobs they run.
part of termination

type Report =
  | start(Job)
  | send_work(Job, NodeId)
  | receive_work(Stamp)
  | go_idle(Job)
  | receive_control(Control)
  | call_off(Job)
  | restore_finish(Job)
  | is_finished(Job)
  | is_called_off(Job)
  | forget(Job)

type Answer =
  | done
  | is_finished(Bool)
  | is_called_off(Bool)
  | stamp(Stamp)
  | arrival(Arrival)
  | actions(List<Action>)
  | refused(Refusal)

fn Report.job(self) -> Job {
  match self {
    :start(job) | :send_work(job, _) | :go_idle(job) | :call_off(job) | :forget(job) => job
    :restore_finish(job) | :is_finished(job) | :is_called_off(job) => job
    :receive_work(stamp) => stamp.job
    :receive_control(control) => control.job
  }
}

fn Node.tracker_of(self, job: Job) -> Tracker {
  if @endings.get(job) is some(ending) { return Tracker.ended(job, @id, ending) }
  @trackers.get(job) else Tracker.new(job, @id)
}

fn node_matches_tracker(edit node: Node, report: Report) -> ProofOnly<Bool> {
  // The node gives the tracker's answer, and is left with the same tracker.
  claim result

  // A job that the node has forgotten, or never met, takes no memory while its tracker is blank.
  claim if not (old node).keeps(report.job()) and node.tracker_of(report.job()).is_blank() {
    not node.keeps(report.job())
  }

  proof maps_go_by_entries()
  var alone = node.tracker_of(report.job())
  expected = ask_tracker(edit alone, report) catch refusal { :refused(refusal) }
  answer = ask_node(edit node, report) catch refusal { :refused(refusal) }
  proof_only(answer == expected and identical(node.tracker_of(report.job()), alone))
}

fn ask_node(edit node: Node, report: Report) -> Answer fails Refusal {
  match report {
    :start(job) => {
      node.start(job)
      :done
    }
    :send_work(job, to) => :stamp(node.send_work(job, to))
    :receive_work(stamp) => :arrival(node.receive_work(stamp))
    :go_idle(job) => :actions(node.go_idle(job))
    :receive_control(control) => :actions(node.receive_control(control))
    :call_off(job) => :actions(node.call_off(job))
    :restore_finish(job) => :actions(node.restore_finish(job))
    :is_finished(job) => :is_finished(node.is_finished(job))
    :is_called_off(job) => :is_called_off(node.is_called_off(job))
    :forget(job) => {
      node.forget(job)
      :done
    }
  }
}

fn ask_tracker(edit alone: Tracker, report: Report) -> Answer fails Refusal {
  match report {
    :start(_) => {
      alone.start()
      :done
    }
    :send_work(_, to) => :stamp(alone.send_work(to))
    :receive_work(stamp) => :arrival(alone.receive_work(stamp))
    :go_idle(_) => :actions(alone.go_idle())
    :receive_control(control) => :actions(alone.receive_control(control))
    :call_off(_) => :actions(alone.call_off())
    :restore_finish(_) => :actions(alone.restore_finish())
    :is_finished(_) => :is_finished(alone.is_finished())
    :is_called_off(_) => :is_called_off(alone.is_called_off())
    :forget(_) => {
      forget_job(edit alone)
      :done
    }
  }
}
