// When a node may forget a job, and what late messages do afterward.
import termination { Node }

import ./helpers {
  after_running, all_go_idle, call_off_notice, crawl, deliver, finish_notice, only_control,
  pass_work, spread_call_off, started, sweep,
}
import ./retries { retry }
import ./stopped { stopped_node }

test "a job can be forgotten once it has finished, but not while it's under way" {
  job = each(crawl, sweep)
  var busy = Node.new(0)
  busy.start(job)
  expect busy.forget(job) fails :not_finished

  var nodes = after_running(job)
  nodes[1].forget(job)
  expect not nodes[1].is_finished(job)
  expect nodes[1].receive_control(finish_notice(job, 2, 1)) == []
  expect nodes[1].forget(job) succeeds
}

test "a job that was called off can be forgotten" {
  job = each(crawl, sweep)
  var node = stopped_node(job)
  node.forget(job)
  expect not node.is_called_off(job) and not node.is_finished(job) and node.outstanding() == []
}

test "nodes may forget a job while its finish notices are on their way, even to them" {
  var nodes = started(crawl, 3)
  acks = pass_work(edit nodes, crawl, [(0, 1), (0, 2), (1, 2)])
  actions = acks + all_go_idle(edit nodes, crawl)
  [:announce(_), :send(to_1), :send(to_2)] =
    deliver(edit nodes, actions, limit: 3) else panic("not announced")
  nodes[0].forget(crawl)
  expect nodes[2].receive_control(to_2) == []
  nodes[2].forget(crawl)

  second_to_2 = only_control(nodes[1].receive_control(to_1))
  nodes[1].forget(crawl)
  expect nodes[2].receive_control(second_to_2) == []
  expect nodes.all(node => node.outstanding() == [] and not node.is_finished(crawl))
}

test "a retry's acknowledgment is refused at a sender that has forgotten the job" {
  var nodes = started(crawl, 2)
  work = nodes[0].send_work(crawl, 1)
  expect nodes[1].receive_work(work) == :accepted([])
  expect nodes[0].go_idle(crawl) == []
  expect nodes[0].receive_control(only_control(nodes[1].go_idle(crawl))).has(:announce(crawl))
  nodes[0].forget(crawl)

  late = only_control(retry(edit nodes, work))
  expect nodes[0].receive_control(late) fails :impossible_message
  expect nodes[0].outstanding() == []
}

test "after forget, a late call-off notice stops the node again, and goes no further" {
  job = each(crawl, sweep)
  var nodes = started(crawl, 3, work: [(0, 1), (1, 2)])
  expect spread_call_off(edit nodes, job, caller: 2) == [0, 1, 2]
  nodes[1].forget(job)
  expect nodes[1].receive_control(call_off_notice(job, 2, 1)) == [:stop(job)]
}

test "after forget, late work is taken for new, except at the origin" {
  var nodes = started(crawl, 2, work: [(0, 1)])
  outward = nodes[0].send_work(crawl, 1)
  homeward = nodes[1].send_work(crawl, 0)
  expect spread_call_off(edit nodes, crawl, caller: 0) == [0, 1]
  for edit node in nodes { node.forget(crawl) }

  expect nodes[0].receive_work(homeward) fails :not_started
  expect nodes[1].receive_work(outward) == :accepted([])
  ack = only_control(nodes[1].go_idle(crawl))
  expect nodes[0].receive_control(ack) fails :impossible_message
  expect nodes[1].outstanding().size == 1
  expect spread_call_off(edit nodes, crawl, caller: 1) == [0, 1]
}
