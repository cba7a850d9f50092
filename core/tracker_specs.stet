// The terms in which the tracker's claims are stated. None of this runs.
part of tracker

// The books stay as they were until the job finishes. It then stays finished, and is announced at
// that moment if this is its announcer, and at no other.
spec fn only_winds_down(before: Tracker, after: Tracker, actions: [Action]) -> Bool {
  has_just_finished = after.is_finished() and not before.is_finished()
  after.job == before.job
    and after.node == before.node
    and after.has_started == before.has_started
    and (after.is_finished()
      or (not before.is_finished() and identical(after.ledger, before.ledger)))
    and (if has_just_finished { spreads_the_finish(before, actions) })
    and (every action in actions { is_about(after.job, action) and action is not :stop(_) })
    and actions.count(action => action is :announce(_))
      == Int(has_just_finished and after.node == after.job.announcer())
}

// The only messages are finish notices: one to the next node of a ring, or to each that a tree's
// node sent work.
pub spec fn spreads_the_finish(before: Tracker, actions: [Action]) -> Bool {
  opaque

  every control: Control {
    actions.has(:send(control))
      == (control.job == before.job
        and control.from == before.node
        and control.signal is :finished
        and control.to != before.node
        and control.to != before.job.announcer()
        and if before.detector is :ring(_) {
          control.to == next_in_ring(before.job, before.node)
        } else {
          before.ledger.has_sent(control.to, 0)
        })
  }
}

// `told_by` is none at the caller.
spec fn stops_unless_ended(
  before: Tracker,
  after: Tracker,
  told_by: NodeId?,
  actions: [Action],
) -> Bool {
  if before.ending() is not none { return identical(after, before) and actions.is_empty() }
  identical(after, Tracker.ended(before.job, before.node, :called_off))
    and actions.has(:stop(before.job))
    and (every action in actions { action is not :announce(_) })
    and spreads_the_call_off(before, told_by, actions)
}

// The only messages are call-off notices. A caller tells each node where the job starts, and a
// tree's node tells its peers, except the one that told it.
spec fn spreads_the_call_off(before: Tracker, told_by: NodeId?, actions: [Action]) -> Bool {
  opaque

  every control: Control {
    actions.has(:send(control))
      == (is_call_off_from(before, control)
        and ((told_by is none and before.job.starts_at(control.to))
          or (before.detector is :tree(_)
            and before.ledger.knows(control.to)
            and told_by != control.to)))
  }
}

spec fn is_call_off_from(tracker: Tracker, control: Control) -> Bool {
  control.job == tracker.job
    and control.from == tracker.node
    and control.to != tracker.node
    and control.signal is :called_off
}

spec fn is_about(job: Job, action: Action) -> Bool {
  match action {
    :send(control) => control.job == job
    :announce(announced) => announced == job
    :stop(stopped) => stopped == job
  }
}
