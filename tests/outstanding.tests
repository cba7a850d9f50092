import termination { Job, Node, Outstanding, RingCounts, TreeCounts }

import ./helpers { cluster, deliver, only_control, view_lines }

test "a tree's view says who owes whom" {
  var nodes = cluster(4)
  job = Job.from_node("crawl", 0)
  nodes[0].start(job)
  _ = nodes[1].receive_work(nodes[0].send_work(job, 1))
  for to in [3, 2, 3] { _ = nodes[1].send_work(job, to) }
  _ = nodes[1].go_idle(job)

  counts = TreeCounts { parent: 0, owed_by: Map.of_pairs([(2, 1), (3, 2)]) }
  expect nodes[1].outstanding()
    == [Outstanding { job, is_active: false, awaits_start: false, counts: :tree(counts) }]
  expect view_lines(nodes[0]) == ["crawl: active, is owed 1 by node 1"]
  expect view_lines(nodes[1])
    == ["crawl: idle, owes node 0, is owed 1 by node 2, is owed 2 by node 3"]
  expect view_lines(nodes[2]) == []
}

test "a ring's view shows the node that the token is waiting for" {
  var nodes = cluster(2)
  job = Job.everywhere("sweep", 2)
  nodes[1].start(job)
  _ = nodes[1].send_work(job, 0)
  expect view_lines(nodes[1]) == ["sweep: active, balance 1, holds the token"]

  token = nodes[1].go_idle(job)
  _ = deliver(edit nodes, token)
  expect nodes[1].outstanding()[0].counts
    == :ring(RingCounts { balance: 1, holds_token: false, rounds: 1 })
  expect view_lines(nodes[0]) == ["sweep: not started, balance 0, holds the token"]
}

test "a finished job leaves the view, and the others stay" {
  var node = Node.new(0)
  for name in ["first", "second", "third"] { node.start(Job.from_node(name, 0)) }
  _ = node.go_idle(Job.from_node("second", 0))
  expect view_lines(node) == ["first: active", "third: active"]
}

// A name may come from outside, as a sweep's query does.
test "a job prints as one line, whatever its name holds" {
  var node = Node.new(0)
  control_char = each("\n", "\r", "\u{1b}", "\u{2028}")
  node.start(Job.from_node("C:\\café: idle{control_char}sweep", 0))
  expect view_lines(node) == ["C:\\café: idle\u{fffd}sweep: active"]
}

test "a direction mark in a name is replaced in the view, but not in a stamp" {
  var node = Node.new(0)
  job = Job.from_node("a\u{202e}b", 0)
  node.start(job)
  expect view_lines(node) == ["a\u{fffd}b: active"]
  expect node.send_work(job, 1).job.name == "a\u{202e}b"
}

test "rings that differ only in size each have a line, which doesn't give the size" {
  var nodes = cluster(2)
  (of_three, of_two) = (Job.everywhere("s", 3), Job.everywhere("s", 2))
  nodes[0].start(of_three)
  nodes[1].start(of_two)
  expect nodes[0].go_idle(of_three) == []
  expect nodes[0].receive_control(only_control(nodes[1].go_idle(of_two))) == []

  both: List<Text> = ["s: idle, balance 0", "s: not started, balance 0, holds the token"]
  expect view_lines(nodes[0]) == both
  expect nodes[0].restore_finish(of_two) fails :not_finished
  expect view_lines(nodes[0]) == both
}
