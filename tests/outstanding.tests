import termination { Job, Node, Outstanding, RingCounts, TreeCounts }

import ./helpers { cluster, deliver }

fn lines(node: Node) -> List<Text> { node.outstanding().map(each_job => "{each_job}") }

test "a tree's view says who owes whom" {
  var nodes = cluster(4)
  job = Job.from_node("crawl", 0)
  nodes[0].start(job)
  _ = nodes[1].receive_work(nodes[0].send_work(job, 1))
  for to in [3, 2, 3] { _ = nodes[1].send_work(job, to) }
  _ = nodes[1].go_idle(job)

  counts = TreeCounts { parent: 0, owed_by: Map.of_pairs([(2, 1), (3, 2)]) }
  expect nodes[1].outstanding()
    == [Outstanding { job, is_active: false, awaits_start: false, counts: :tree(counts) }]
  expect lines(nodes[0]) == ["crawl: active, is owed 1 by node 1"]
  expect lines(nodes[1]) == ["crawl: idle, owes node 0, is owed 1 by node 2, is owed 2 by node 3"]
  expect lines(nodes[2]) == []
}

test "a ring's view shows the node that the token is waiting for" {
  var nodes = cluster(2)
  job = Job.everywhere("search", 2)
  nodes[1].start(job)
  _ = nodes[1].send_work(job, 0)
  expect lines(nodes[1]) == ["search: active, balance 1, holds the token"]

  token = nodes[1].go_idle(job)
  _ = deliver(edit nodes, token)
  expect nodes[1].outstanding()[0].counts
    == :ring(RingCounts { balance: 1, holds_token: false, rounds: 1 })
  expect lines(nodes[0]) == ["search: not started, balance 0, holds the token"]
}

test "a finished job leaves the view, and the others stay" {
  var node = Node.new(0)
  for name in ["first", "second", "third"] { node.start(Job.from_node(name, 0)) }
  _ = node.go_idle(Job.from_node("second", 0))
  expect lines(node) == ["first: active", "third: active"]
}

// A name may come from outside, as a search's query does.
test "a job prints as one line, whatever its name holds" {
  var node = Node.new(0)
  control_char = each("\n", "\r", "\u{1b}", "\u{2028}")
  node.start(Job.from_node("C:\\café: idle{control_char}search", 0))
  expect lines(node) == ["C:\\café: idle\u{fffd}search: active"]
}
