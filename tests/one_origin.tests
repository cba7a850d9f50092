import termination { Job, Node }

import ./helpers { cluster, crawl, finish_notice, only_control, started }

test "a job that sends no work ends when its origin goes idle" {
  var origin = Node.new(0)
  expect origin.go_idle(crawl) == []
  origin.start(crawl)
  expect origin.go_idle(crawl) == [:announce(crawl)]
  expect origin.go_idle(crawl) == []
}

test "work in transit holds the announcement back, though every node is idle" {
  var nodes = started(crawl, 2)
  work = nodes[0].send_work(crawl, 1)
  expect nodes[0].go_idle(crawl) == []
  expect nodes[1].go_idle(crawl) == []

  expect nodes[1].receive_work(work) == :accepted([])
  ack = only_control(nodes[1].go_idle(crawl))
  expect nodes[0].receive_control(ack) == [:announce(crawl), :send(finish_notice(crawl, 0, 1))]
}

test "a node pays its parent only after its own work is paid for" {
  var nodes = started(crawl, 3, work: [(0, 1), (1, 2)])
  expect nodes[0].go_idle(crawl) == []
  expect nodes[1].go_idle(crawl) == []

  from_leaf = only_control(nodes[2].go_idle(crawl))
  from_middle = only_control(nodes[1].receive_control(from_leaf))
  expect nodes[0].receive_control(from_middle)
    == [:announce(crawl), :send(finish_notice(crawl, 0, 1))]
}

test "work that comes back to the origin is paid at once, and keeps the origin busy" {
  var nodes = started(crawl, 2, work: [(0, 1)])
  _ = nodes[0].go_idle(crawl)
  :accepted(actions) = nodes[0].receive_work(nodes[1].send_work(crawl, 0)) else panic("a repeat")
  expect nodes[1].receive_control(only_control(actions)) == []
  expect nodes[0].receive_control(only_control(nodes[1].go_idle(crawl))) == []
  expect nodes[0].go_idle(crawl) == [:announce(crawl), :send(finish_notice(crawl, 0, 1))]
}

test "a node that has left the tree is woken again, and its old acknowledgment doesn't pay twice" {
  var nodes = started(crawl, 2)
  early = nodes[0].send_work(crawl, 1)
  late = nodes[0].send_work(crawl, 1)
  _ = nodes[0].go_idle(crawl)
  _ = nodes[1].receive_work(early)
  ack = only_control(nodes[1].go_idle(crawl))
  expect nodes[0].receive_control(ack) == []
  expect nodes[0].receive_control(ack) == []

  expect nodes[1].receive_work(late) == :accepted([])
  last_ack = only_control(nodes[1].go_idle(crawl))
  expect nodes[0].receive_control(last_ack) == [:announce(crawl), :send(finish_notice(crawl, 0, 1))]
  expect nodes[0].receive_control(last_ack) == []
}

test "repeated work isn't done again, and isn't acknowledged before its time" {
  var nodes = started(crawl, 2)
  work = nodes[0].send_work(crawl, 1)
  _ = nodes[0].go_idle(crawl)
  expect nodes[1].receive_work(work) == :accepted([])
  expect nodes[1].receive_work(work) == :repeat([])

  ack = only_control(nodes[1].go_idle(crawl))
  expect nodes[1].receive_work(work) == :repeat([:send(ack)])
  expect nodes[1].send_work(crawl, 0) fails :not_active
  expect nodes[0].receive_control(ack) == [:announce(crawl), :send(finish_notice(crawl, 0, 1))]
}

test "two origins may use the same name" {
  var nodes = cluster(2)
  other = Job.from_node("crawl", 1)
  nodes[0].start(crawl)
  nodes[1].start(other)
  _ = nodes[1].receive_work(nodes[0].send_work(crawl, 1))
  expect nodes[1].go_idle(other) == [:announce(other)]
  expect nodes[0].go_idle(crawl) == []
}

test "reports that can't be true are refused" {
  var nodes = cluster(3)
  expect nodes[1].start(crawl) fails :not_an_origin
  expect nodes[0].send_work(crawl, 1) fails :not_active
  nodes[0].start(crawl)
  expect nodes[0].start(crawl) fails :already_started

  work = nodes[0].send_work(crawl, 1)
  expect nodes[2].receive_work(work) fails :wrong_node
  _ = nodes[1].receive_work(work)
  var restarted = Node.new(0)
  expect restarted.receive_work(nodes[1].send_work(crawl, 0)) fails :not_started

  _ = nodes[0].go_idle(crawl)
  expect nodes[0].send_work(crawl, 1) fails :not_active
}
