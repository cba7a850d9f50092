// How the news that a job is called off spreads.
import termination { Action, Job, Node }

import ./helpers {
  all_go_idle, call_off_notice, cluster, crawl, deliver, has_stopped, only_control, spread_call_off,
  started, sweep, view_lines,
}

test "a crawl stops at every node that took part" {
  var nodes = started(crawl, 4, work: [(0, 1), (1, 2), (1, 3)])
  expect nodes[0].go_idle(crawl) == [] and nodes[1].go_idle(crawl) == []
  expect spread_call_off(edit nodes, crawl, caller: 2) == [0, 1, 2, 3]
  expect nodes[3].go_idle(crawl) == []
  for edit node in nodes {
    expect has_stopped(node, crawl)
    expect node.forget(crawl) succeeds
  }
}

test "a node that never met a crawl stops it through the origin" {
  var nodes = started(crawl, 5, work: [(0, 1), (1, 2)])
  expect spread_call_off(edit nodes, crawl, caller: 4) == [0, 1, 2, 4]
}

test "a notice may overtake the work" {
  var nodes = started(crawl, 2)
  stamp = nodes[0].send_work(crawl, 1)
  expect nodes[0].call_off(crawl) == [:stop(crawl), :send(call_off_notice(crawl, 0, 1))]
  expect nodes[1].receive_control(call_off_notice(crawl, 0, 1)) == [:stop(crawl)]
  expect nodes[1].receive_work(stamp) == :called_off([:send(call_off_notice(crawl, 1, 0))])
  expect nodes[0].receive_control(call_off_notice(crawl, 1, 0)) == []
  expect nodes[1].outstanding() == []
  expect nodes[0].send_work(crawl, 1) fails :called_off
  expect nodes[0].start(crawl) fails :called_off
}

test "the origin hears even if a node between it and the caller is down" {
  var nodes = started(crawl, 4, work: [(0, 1), (1, 2), (2, 3)])
  expect spread_call_off(edit nodes, crawl, caller: 3, down: 1) == [0, 2, 3]
}

test "nodes that a crash has cut off need their own call" {
  var nodes = started(crawl, 4, work: [(0, 1), (1, 2), (2, 3)])
  expect spread_call_off(edit nodes, crawl, caller: 0, down: 1) == [0]
  expect spread_call_off(edit nodes, crawl, caller: 2, down: 1) == [2, 3]
}

test "work still links two nodes after it has been acknowledged" {
  var nodes = started(crawl, 4, work: [(0, 1), (1, 2), (2, 3)])
  ack = only_control(nodes[3].go_idle(crawl))
  expect nodes[2].receive_control(ack) == []
  expect spread_call_off(edit nodes, crawl, caller: each(2, 3), down: 1) == [0, 2, 3]
}

test "a ring stops at every node that's up, and another job goes on" {
  var nodes = cluster(6)
  job = Job.everywhere("sweep", 5)
  other = Job.everywhere("sweep", 4)
  for id in [0, 1, 3] { nodes[id].start(job) }
  for id in 0..4 { nodes[id].start(other) }
  stamp = nodes[3].send_work(other, 2)

  expect spread_call_off(edit nodes, job, caller: 3, down: 4) == [0, 1, 2, 3]
  expect nodes[2].start(job) fails :called_off
  expect nodes[5].call_off(job) fails :not_a_member

  expect nodes[2].receive_work(stamp) == :accepted([])
  var actions = List<Action>()
  for id in 0..4 { actions.append(nodes[id].go_idle(other)) }
  expect deliver(edit nodes, actions) == [:announce(other)]
}

test "a node whose notice never left hears when its token arrives" {
  var nodes = started(sweep, 3)
  expect nodes[0].call_off(sweep).has(:send(call_off_notice(sweep, 0, 1)))
  expect nodes[1].receive_control(call_off_notice(sweep, 0, 1)) == [:stop(sweep)]

  token = only_control(nodes[2].go_idle(sweep))
  expect nodes[1].receive_control(token) == [:send(call_off_notice(sweep, 1, 2))]
  expect nodes[2].receive_control(call_off_notice(sweep, 1, 2)) == [:stop(sweep)]
  expect has_stopped(nodes[2], sweep)
}

test "in a close finish, the origin keeps the ending that it learns first" {
  var nodes = started(crawl, 2, work: [(0, 1)])
  expect nodes[0].go_idle(crawl) == []
  ack = nodes[1].go_idle(crawl)
  stop = nodes[1].call_off(crawl)
  if each(true, false) {
    expect deliver(edit nodes, ack + stop) == [:stop(crawl), :announce(crawl)]
    expect nodes[0].is_finished(crawl) and not nodes[0].is_called_off(crawl)
  } else {
    expect deliver(edit nodes, stop + ack) == [:stop(crawl), :stop(crawl)]
    expect has_stopped(nodes[0], crawl)
  }

  expect has_stopped(nodes[1], crawl)
}

test "in a close finish, a node that the finish notice doesn't reach is told to stop" {
  job = each(crawl, sweep)

  // In either job, node 1 would hear of the finish from node 2.
  var nodes = started(job, 3, work: [(0, 2), (2, 1)])
  var actions = all_go_idle(edit nodes, job)
  while not actions.has(:announce(job)) { actions = deliver(edit nodes, actions, limit: 1) }

  actions.append(nodes[2].call_off(job))
  expect deliver(edit nodes, actions) == [:announce(job), :stop(job), :stop(job)]
  expect nodes[0].is_finished(job) and has_stopped(nodes[1], job) and has_stopped(nodes[2], job)
}

test "a false call-off notice is refused, even after the job has ended" {
  var nodes = started(sweep, 3)
  actions = all_go_idle(edit nodes, sweep)
  if each(false, true) { _ = deliver(edit nodes, actions) }
  if each(false, true) { _ = nodes[1].call_off(sweep) }
  expect nodes[1].receive_control(call_off_notice(sweep, 0, 2)) fails :wrong_node
  expect nodes[1].receive_control(call_off_notice(sweep, 3, 1)) fails :not_a_member
  expect nodes[1].receive_control(call_off_notice(sweep, 1, 1)) fails :impossible_message
  expect nodes[1].receive_control(call_off_notice(crawl, 1, 1)) fails :impossible_message

  var outsider = Node.new(3)
  expect outsider.receive_control(call_off_notice(sweep, 0, 3)) fails :not_a_member
}

test "work that never arrives holds its job up until it's called off" {
  var nodes = started(crawl, 3)
  _ = nodes[0].send_work(crawl, 1)
  work = nodes[0].send_work(crawl, 2)
  expect nodes[0].go_idle(crawl) == []
  expect nodes[2].receive_work(work) == :accepted([])
  expect nodes[0].receive_control(only_control(nodes[2].go_idle(crawl))) == []

  expect view_lines(nodes[0]) == ["crawl: idle, is owed 1 by node 1"]
  expect nodes[0].call_off(crawl)
    == [:stop(crawl), :send(call_off_notice(crawl, 0, 1)), :send(call_off_notice(crawl, 0, 2))]
}
