import termination { Control, Job, Node, Token }

import ./helpers {
  all_go_idle, cluster, crawl, deliver, finish_notice, only_control, started, sweep,
}

test "a job that sends no work ends after one round" {
  var nodes = started(sweep, 3)
  expect nodes[0].go_idle(sweep) == []
  expect nodes[1].go_idle(sweep) == []
  token = nodes[2].go_idle(sweep)
  notice = finish_notice(sweep, 0, 2)
  expect deliver(edit nodes, token, limit: 2) == [:announce(sweep), :send(notice)]
}

test "a ring may have just one node, which may send itself work" {
  var nodes = cluster(1)
  alone = Job.everywhere("alone", 1)
  nodes[0].start(alone)
  work = nodes[0].send_work(alone, 0)
  token = only_control(nodes[0].go_idle(alone))
  _ = nodes[0].receive_work(work)
  expect nodes[0].receive_control(token) == []
  next_token = nodes[0].go_idle(alone)
  expect deliver(edit nodes, next_token) == [:announce(alone)]
}

test "the token keeps going round while work is in transit" {
  var nodes = started(sweep, 3)
  work = nodes[0].send_work(sweep, 1)
  _ = nodes[0].go_idle(sweep)
  _ = nodes[1].go_idle(sweep)
  first = nodes[2].go_idle(sweep)
  token = only_control(deliver(edit nodes, first))

  _ = nodes[1].receive_work(work)
  expect deliver(edit nodes, [:send(token)]) == []
  released = nodes[1].go_idle(sweep)
  expect deliver(edit nodes, released) == [:announce(sweep)]
}

// The token counts node 1's send and its receipt, which cancel out, and misses both of node 2's.
test "a total of 0 isn't believed when a node was woken behind the token" {
  var nodes = started(sweep, 3)
  _ = nodes[0].go_idle(sweep)
  expect nodes[1].receive_control(only_control(nodes[2].go_idle(sweep))) == []
  _ = nodes[2].receive_work(nodes[1].send_work(sweep, 2))
  _ = nodes[1].receive_work(nodes[2].send_work(sweep, 1))
  first = nodes[1].go_idle(sweep)
  expect deliver(edit nodes, first) == []

  second = nodes[2].go_idle(sweep)
  expect deliver(edit nodes, second) == [:announce(sweep)]
}

test "work and the token may reach a node before it starts, and the token waits" {
  var nodes = cluster(3)
  nodes[0].start(sweep)
  nodes[2].start(sweep)
  _ = nodes[1].receive_work(nodes[2].send_work(sweep, 1))
  _ = nodes[0].go_idle(sweep)
  first = nodes[2].go_idle(sweep)
  expect deliver(edit nodes, first) == []
  expect nodes[1].go_idle(sweep) == []

  nodes[1].start(sweep)
  released = nodes[1].go_idle(sweep)
  expect deliver(edit nodes, released) == [:announce(sweep)]
}

test "a repeated token doesn't become a second token" {
  var nodes = started(sweep, 3)
  token = only_control(nodes[2].go_idle(sweep))
  expect nodes[1].receive_control(token) == []
  expect nodes[1].receive_control(token) == []
  passed = only_control(nodes[1].go_idle(sweep))
  expect nodes[1].receive_control(token) == []

  _ = nodes[0].go_idle(sweep)
  expect deliver(edit nodes, [:send(passed), :send(passed)]) == [:announce(sweep)]
}

test "repeated work doesn't stand in for work that's still in transit" {
  var nodes = started(sweep, 3)
  arrives_twice = nodes[0].send_work(sweep, 1)
  _ = nodes[0].send_work(sweep, 1)
  expect nodes[1].receive_work(arrives_twice) == :accepted([])
  expect nodes[1].receive_work(arrives_twice) == :repeat([])

  idle = all_go_idle(edit nodes, sweep)
  expect not deliver(edit nodes, idle).has(:announce(sweep))
}

test "nodes that disagree about the ring's size never announce" {
  var nodes = cluster(3)
  smaller = Job.everywhere("sweep", 2)
  nodes[0].start(smaller)
  nodes[1].start(sweep)
  nodes[2].start(sweep)
  idle = nodes[0].go_idle(smaller) + nodes[1].go_idle(sweep) + nodes[2].go_idle(sweep)
  expect deliver(edit nodes, idle) == []
}

test "a job stays inside its ring" {
  var nodes = started(sweep, 3), outsider = Node.new(3)
  expect outsider.start(sweep) fails :not_an_origin
  expect nodes[0].send_work(sweep, 3) fails :not_a_member
}

test "a control message that no node could have sent is refused" {
  var nodes = started(sweep, 3)
  real = only_control(nodes[2].go_idle(sweep))
  early = Token { round: 2, balance: 0, is_quiet: true }
  expect nodes[1].receive_control(Control {
    ..real,
    signal: :token(early),
  }) fails :impossible_message

  expect nodes[1].receive_control(Control { ..real, signal: :ack(0) }) fails :impossible_message
  expect nodes[1].receive_control(Control { ..real, from: 3 }) fails :not_a_member
  expect nodes[0].receive_control(real) fails :wrong_node

  expect nodes[1].receive_control(Control { ..real, job: crawl }) fails :impossible_message
}

test "a token with an absurd count is refused before it can overflow" {
  var nodes = started(sweep, 3)
  real = only_control(nodes[2].go_idle(sweep))
  absurd = Token { round: 1, balance: each(Int.min_value(), Int.max_value()), is_quiet: true }
  expect nodes[1].receive_control(Control {
    ..real,
    signal: :token(absurd),
  }) fails :impossible_message
}
