// When one node stops a job, and what it does afterward, for any report whatever. laws/one_job.stet
// shows that a Node answers as its Tracker does.
part of termination

spec fn actions_of(answer: Answer) -> [Action] {
  match answer {
    :actions(actions) => actions
    :arrival(:accepted(actions) | :repeat(actions) | :called_off(actions)) => actions
    else => []
  }
}

spec fn calls_off(report: Report) -> Bool {
  report is :call_off(_) or (report is :receive_control(control) and control.signal is :called_off)
}

fn stops_once(edit tracker: Tracker, report: Report) -> Answer fails Refusal {
  spec had_ended = (old tracker).is_finished() or (old tracker).is_called_off()
  spec must_stop = calls_off(report) and not had_ended

  // Until it forgets the job, a node keeps the ending that it learned first. A tracker has room
  // for only one.
  claim if had_ended and report is not :forget(_) { identical(tracker, old tracker) }

  // A call or a call-off notice stops a job that hasn't ended, and nothing else does. The user is
  // told then, and at no other time.
  claim if not had_ended { tracker.is_called_off() == (succeeds and must_stop) }
  claim if report is :forget(_) { not tracker.is_called_off() }
  claim if succeeds {
    actions_of(result).count(action => action is :stop(_)) == Int(must_stop)
      and if must_stop { actions_of(result).has(:stop(tracker.job)) }
  }

  ask_tracker(edit tracker, report)
}

fn stays_silent(edit tracker: Tracker, report: Report) -> Answer fails Refusal {
  require tracker.is_called_off(), report.job() == tracker.job
  require not is_too_large(tracker.job)  // No node ever stops such a job.
  claim match report {
    :start(_) | :send_work(_, _) => fails :called_off
    :receive_work(stamp) => if is_misaddressed(tracker, stamp.from, stamp.to) {
      fails
    } else {
      succeeds and result is :arrival(:called_off(actions)) and tells(tracker, stamp.from, actions)
    }
    :receive_control(control) => if is_misaddressed(tracker, control.from, control.to)
        or (control.signal is :called_off and control.from == control.to) {
      fails
    } else {
      succeeds and result is :actions(actions) and match control.signal {
        :ack(_) | :token(_) => tells(tracker, control.from, actions)
        :finished | :called_off => actions.is_empty()
      }
    }
    :go_idle(_) => succeeds and result == :actions([])
    :call_off(_) => if succeeds { result == :actions([]) }
    :restore_finish(_) => fails
    :is_finished(_) => succeeds and result == :is_finished(false)
    :is_called_off(_) => succeeds and result == :is_called_off(true)
    :forget(_) => succeeds and tracker.is_blank()
  }

  ask_tracker(edit tracker, report)
}

spec fn tells(tracker: Tracker, sender: NodeId, actions: [Action]) -> Bool {
  notice = Control { job: tracker.job, from: tracker.node, to: sender, signal: :called_off }
  if sender == tracker.node { actions.is_empty() } else { actions == [:send(notice)] }
}
