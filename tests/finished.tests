import termination { Job, Node, Stamp }

import ./helpers {
  all_go_idle, crawl, deliver, finish_notice, only_control, pass_work, started, sweep,
}

// Work goes round three nodes, and then the job ends.
fn after_running(job: Job) -> List<Node> {
  var nodes = started(job, 3)
  for from in 0..3 {
    acks = pass_work(edit nodes, job, [(from, (from + 1) % 3)])
    _ = deliver(edit nodes, acks)
  }

  idle = all_go_idle(edit nodes, job)
  expect deliver(edit nodes, idle) == [:announce(job)]
  nodes
}

test "every node that took part hears that the job has finished" {
  job = each(crawl, sweep)
  expect after_running(job).all(node => node.is_finished(job))
}

test "a finished job can't be started again, or woken by late repeats" {
  job = each(crawl, sweep)
  var nodes = after_running(job)
  expect nodes[0].start(job) fails :already_started
  expect nodes[1].receive_work(Stamp { job, from: 0, to: 1, serial: 0 }) == :repeat([])
  expect nodes[1].receive_control(finish_notice(job, 0, 1)) == []
}

test "only a finished job can be forgotten" {
  job = each(crawl, sweep)
  var busy = Node.new(0)
  busy.start(job)
  expect busy.forget(job) fails :not_finished

  var nodes = after_running(job)
  nodes[1].forget(job)
  expect not nodes[1].is_finished(job)
  expect nodes[1].receive_control(finish_notice(job, 2, 1)) == []
  expect nodes[1].forget(job) succeeds
}

test "a node doesn't believe that a job has finished while it knows better" {
  var nodes = started(crawl, 2, work: [(0, 1)])
  _ = nodes[0].go_idle(crawl)
  to = each(0, 1)
  notice = finish_notice(crawl, 1 - to, to)
  expect nodes[to].receive_control(notice) fails :impossible_message
}

test "nodes may forget a job while its notices are on their way, even to them" {
  var nodes = started(crawl, 3)
  acks = pass_work(edit nodes, crawl, [(0, 1), (0, 2), (1, 2)])
  actions = acks + all_go_idle(edit nodes, crawl)
  [:announce(_), :send(to_1), :send(to_2)] =
    deliver(edit nodes, actions, limit: 3) else panic("not announced")
  nodes[0].forget(crawl)
  expect nodes[2].receive_control(to_2) == []
  nodes[2].forget(crawl)

  second_to_2 = only_control(nodes[1].receive_control(to_1))
  nodes[1].forget(crawl)
  expect nodes[2].receive_control(second_to_2) == []
  expect nodes.all(node => node.outstanding() == [] and not node.is_finished(crawl))
}
