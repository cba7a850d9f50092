// The claims would also hold of a model that ignored its events, so this sees that it doesn't.

fn Cluster.take_steps(edit self, events: [Event]) {
  for event in events { @step(event) }
}

test "the model runs a job to its end, and lets nodes forget it before its finish has spread" {
  job = each(Job.from_node("crawl", 0), Job.everywhere("sweep", 3))
  var cluster = Cluster.new(job, 3)
  cluster.take_steps([:start(0), :start(1), :start(2), :send_work(0, 1)])
  cluster.take_steps([:deliver_work(Stamp { job, from: 0, to: 1, serial: 0 }), :send_work(1, 2)])
  cluster.take_steps([:go_idle(0), :go_idle(1), :go_idle(2), :forget(0)])
  expect cluster.in_transit.size == 1 and cluster.announcements == 0

  cluster.take_steps([:deliver_work(cluster.in_transit.key_at(0)), :go_idle(2)])
  var was_forgotten_early = false
  while not cluster.undelivered_controls.is_empty() {
    cluster.take_steps([
      :deliver_control(cluster.undelivered_controls.key_at(0)),
      :forget(0),
      :forget(1),
      :forget(2),
    ])
    if cluster.has_forgotten(0) and not cluster.undelivered_controls.is_empty() {
      was_forgotten_early = true
    }
  }

  expect cluster.announcements == 1 and was_forgotten_early
  expect cluster.members.all(member => member.has_forgotten and member.tracker.is_blank())
}

test "the model's retries bring back lost acknowledgments, from the leaves up" {
  job = Job.from_node("crawl", 0)
  upper = Stamp { job, from: 0, to: 1, serial: 0 }
  lower = Stamp { job, from: 1, to: 2, serial: 0 }
  var cluster = Cluster.new(job, 3)
  cluster.take_steps([:start(0), :send_work(0, 1), :deliver_work(upper), :send_work(1, 2)])
  cluster.take_steps([:deliver_work(lower), :go_idle(0), :go_idle(1), :go_idle(2)])

  cluster.retry(upper)
  expect cluster.awaits_ack(upper) and cluster.awaits_ack(lower)
  cluster.retry(lower)
  expect cluster.awaits_ack(upper) and not cluster.awaits_ack(lower) and cluster.announcements == 0
  cluster.retry(upper)
  expect not cluster.awaits_ack(upper) and cluster.announcements == 1
}

test "the model stops every node after a call-off or a restart, and lets them forget" {
  job = each(Job.from_node("crawl", 0), Job.everywhere("sweep", 3))
  var state = StoppableCluster { cluster: Cluster.new(job, 3) }
  stamp = Stamp { job, from: 0, to: 1, serial: 0 }
  events: List<Event> = [:start(0), :send_work(0, 1), :deliver_work(stamp), :send_work(1, 2)]
  for event in events { state.step(:event(event)) }

  state.step(each(Incident.call_off(2), Incident.restart(2)))
  state.step(:event(:deliver_work(Stamp { ..stamp, from: 1, to: 2 })))
  expect state.stopped.size == 1 and state.is_cut_short and state.undelivered_call_offs.size == 2

  while not state.undelivered_call_offs.is_empty() {
    state.step(:deliver_call_off_notice(state.undelivered_call_offs.key_at(0)))
  }

  expect state.stopped.count((_, tracker) => tracker.is_called_off()) == 3

  for id in 0..3 { state.step(:event(:forget(id))) }
  expect state.stopped.all((_, tracker) => tracker.is_blank())
}

test "the model lets a node restore a finish, but only one that it had" {
  var state = StoppableCluster { cluster: Cluster.new(Job.everywhere("sweep", 2), 2) }
  events: List<Event> = [:start(0), :start(1), :go_idle(0), :go_idle(1)]
  for event in events { state.step(:event(event)) }
  state.step(:restart_finished(0))
  expect not state.cluster.members[0].tracker.is_finished()

  while not state.cluster.undelivered_controls.is_empty() {
    state.step(:event(:deliver_control(state.cluster.undelivered_controls.key_at(0))))
  }

  state.step(:restart_finished(0))
  expect state.cluster.undelivered_controls.size == 1 and state.cluster.announcements == 1
  expect state.cluster.members.all(member => member.tracker.is_finished())
}
