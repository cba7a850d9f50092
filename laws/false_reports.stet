// The false reports that a node is sure to refuse. They're listed here from README.md, apart from
// the code that refuses them. laws/one_job.stet shows that a Node answers as its Tracker does.
import ../core/messages { Action, Arrival, Control, Job, NodeId, Refusal, Stamp, Token }
import ../core/ring { Ring }
import ../core/tracker { Tracker }
import ../core/tree { Debt }
import ./common { forget_job, is_misaddressed, is_outside_ring, is_too_large }

spec fn comes_round(job: Job, from: NodeId, to: NodeId) -> Bool {
  job.origin is :everywhere(node_count) and (to == from - 1 or (from == 0 and to == node_count - 1))
}

spec fn is_false_token(ring: Ring, token: Token, from: NodeId) -> Bool {
  token.round < 1
    or token.round > ring.rounds + 1
    or (from == 0 and (token.round == 1 or token.balance != 0 or not token.is_quiet))
    or (ring.token is some(held) and held.round == token.round and held != token)
}

// A node that keeps nothing of the job may have forgotten it, and so can't judge a finish notice.
spec fn is_false_finish_notice(tracker: Tracker, from: NodeId) -> Bool {
  if tracker.is_blank() { return false }
  tracker.is_active
    or tracker.awaits_start()
    or tracker.node == tracker.job.announcer()
    or tracker.node == from
    or match tracker.detector {
      :tree(tree) => tree.place is :child(_)
        or not tree.unpaid.is_empty()
        or not tracker.ledger.has_received(from, 0)
      :ring(ring) =>
        ring.rounds == 0 or not ring.is_quiet or not comes_round(tracker.job, from, tracker.node)
      :ended(_) => false
    }
}

// A node that has finished or stopped has no counts left to judge by.
spec fn is_false_control(tracker: Tracker, control: Control) -> Bool {
  Control { job, from, to, signal } = control
  if is_misaddressed(tracker, from, to) or is_too_large(tracker.job) { return true }
  if tracker.detector is :ended(_) and signal is not :called_off { return false }
  match signal {
    :ack(serial) => job.origin is :everywhere(_) or serial >= tracker.ledger.sent_to(from)
    :token(token) => not comes_round(job, from, to)
      or (tracker.detector is :ring(ring) and is_false_token(ring, token, from))
    :finished => is_false_finish_notice(tracker, from)
    :called_off => from == to
  }
}

spec fn is_false_work(tracker: Tracker, stamp: Stamp) -> Bool {
  if is_misaddressed(tracker, stamp.from, stamp.to) or is_too_large(tracker.job) { return true }
  if tracker.job.origin == :node(tracker.node) and not tracker.has_started { return true }
  stamp.from == stamp.to
    and tracker.detector is not :ended(_)
    and not tracker.ledger.has_received(stamp.from, stamp.serial)
    and stamp.serial >= tracker.ledger.sent_to(stamp.to)
}

spec fn is_owed(tracker: Tracker, debt: Debt) -> Bool {
  tracker.detector is :tree(tree) and tree.unpaid.has(debt)
}

spec fn owes(tracker: Tracker, debt: Debt) -> Bool {
  tracker.detector is :tree(tree) and tree.place == :child(debt)
}

spec fn is_stopped_by(tracker: Tracker, control: Control) -> Bool {
  control.signal is :called_off and tracker.is_called_off()
}

pub fn judges_control(edit tracker: Tracker, control: Control) -> List<Action> fails Refusal {
  require control.job == tracker.job
  claim if is_false_control(old tracker, control) { fails }
  claim if control.signal is :called_off { fails == is_false_control(old tracker, control) }

  // Whatever comes, a debt goes only by its own acknowledgment, unless the node is told to stop.
  claim every debt: Debt {
    if is_owed(old tracker, debt) and not is_owed(tracker, debt) {
      (control.from == debt.peer and control.signal == :ack(debt.serial))
        or is_stopped_by(tracker, control)
    }
  }

  claim every debt: Debt {
    if owes(old tracker, debt) and not owes(tracker, debt) and not is_stopped_by(tracker, control) {
      succeeds
        and result == [
          :send(Control {
            job: tracker.job,
            from: tracker.node,
            to: debt.peer,
            signal: :ack(debt.serial),
          }),
        ]
    }
  }

  tracker.receive_control(control)
}

pub fn judges_work(edit tracker: Tracker, stamp: Stamp) -> Arrival fails Refusal {
  claim fails == is_false_work(old tracker, stamp)

  tracker.receive_work(stamp)
}

pub fn judges_start(edit tracker: Tracker) fails Refusal {
  claim fails
    == (old tracker.has_started or is_too_large(tracker.job) or match tracker.job.origin {
      :node(origin) => tracker.node != origin
      :everywhere(node_count) => tracker.node >= node_count
    })

  tracker.start()
}

pub fn judges_send(edit tracker: Tracker, to: NodeId) -> Stamp fails Refusal {
  claim fails == (not old tracker.is_active or is_outside_ring(tracker.job, to))

  tracker.send_work(to)
}

pub fn judges_call_off(edit tracker: Tracker) -> List<Action> fails Refusal {
  claim fails == (is_too_large(tracker.job) or is_outside_ring(tracker.job, tracker.node))

  tracker.call_off()
}

pub fn judges_restore(edit tracker: Tracker) -> List<Action> fails Refusal {
  claim fails
    == (is_too_large(tracker.job)
      or is_outside_ring(tracker.job, tracker.node)
      or not ((old tracker).is_blank() or (old tracker).is_finished()))

  tracker.restore_finish()
}

pub fn judges_forget(edit tracker: Tracker) fails Refusal {
  claim fails == ((old tracker).detector is not :ended(_) and not (old tracker).is_blank())

  forget_job(edit tracker)
}
