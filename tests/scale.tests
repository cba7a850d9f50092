import termination { Action, Job, Node }

import ./helpers { cluster, deliver }

const size = 10_000

test "work that passes along ten thousand nodes is announced once" {
  job = each(Job.from_node("crawl", 0), Job.everywhere("sweep", size))
  var nodes = cluster(size), actions = List<Action>()
  for edit node in nodes {
    if job.starts_at(node.id) { node.start(job) }
  }

  for id in 1..size { _ = nodes[id].receive_work(nodes[id - 1].send_work(job, id)) }
  for edit node in nodes { actions.append(node.go_idle(job)) }
  expect deliver(edit nodes, actions, limit: 3 * size) == [:announce(job)]
  expect nodes.all(node => node.is_finished(job))
}

test "one node keeps ten thousand jobs apart" {
  var node = Node.new(0)
  jobs = List.filled_by(size, number => Job.from_node("job {number}", 0))
  for job in jobs { node.start(job) }
  expect node.outstanding().size == size
  for job in jobs { expect node.go_idle(job) == [:announce(job)] }
  expect node.outstanding() == []
}

// A node that can't rule out late repeats never forgets a job.
test "the view doesn't slow down as finished jobs pile up" {
  var node = Node.new(0)
  for number in 0..200_000 {
    job = Job.from_node("job {number}", 0)
    node.start(job)
    expect node.outstanding().size == 1
    expect node.go_idle(job) == [:announce(job)]
  }
}

test "a call-off reaches ten thousand nodes with about one notice each" {
  job = each(Job.from_node("crawl", 0), Job.everywhere("sweep", size))
  var nodes = cluster(size)
  nodes[0].start(job)
  for id in 1..size { _ = nodes[id].receive_work(nodes[id - 1].send_work(job, id)) }

  var actions = nodes[size / 2].call_off(job), notices = 0
  while actions.pop() is some(action) {
    :send(control) = action else continue
    notices += 1
    actions.append(nodes[control.to].receive_control(control))
  }

  // In the tree, the caller's notice to the origin makes a loop, where two notices cross.
  expect notices == if job.origin is :node(_) { size + 1 } else { size - 1 }
  expect nodes.all(node => node.is_called_off(job))
}
