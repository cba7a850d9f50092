import termination { Job, Node }

import ./helpers { all_go_idle, cluster, deliver, pass_work, started }

const size = 10_000

fn chain() -> List<(Size, Size)> { List.filled_by(size - 1, id => (id, id + 1)) }

test "work that passes along ten thousand nodes is announced once" {
  job = each(Job.from_node("crawl", 0), Job.everywhere("sweep", size))
  var nodes = started(job, size, work: chain())
  actions = all_go_idle(edit nodes, job)
  expect deliver(edit nodes, actions, limit: 3 * size) == [:announce(job)]
  expect nodes.all(node => node.is_finished(job))
}

test "one node keeps ten thousand jobs apart" {
  var node = Node.new(0)
  jobs = List.filled_by(size, number => Job.from_node("job {number}", 0))
  for job in jobs { node.start(job) }
  expect node.outstanding().size == size
  for job in jobs { expect node.go_idle(job) == [:announce(job)] }
  expect node.outstanding() == []
}

// A node that can't rule out late repeats never forgets a job.
test "the view doesn't slow down as finished jobs pile up" {
  var node = Node.new(0)
  for number in 0..200_000 {
    job = Job.from_node("job {number}", 0)
    node.start(job)
    expect node.outstanding().size == 1
    expect node.go_idle(job) == [:announce(job)]
  }
}

test "a call-off reaches ten thousand nodes with about one notice each" {
  job = each(Job.from_node("crawl", 0), Job.everywhere("sweep", size))
  var nodes = cluster(size)
  nodes[0].start(job)
  _ = pass_work(edit nodes, job, chain())

  var actions = nodes[size / 2].call_off(job), notices = 0
  while actions.pop() is some(action) {
    :send(control) = action else continue
    notices += 1
    actions.append(nodes[control.to].receive_control(control))
  }

  // In the tree, the caller's notice to the origin makes a loop, where two notices cross.
  expect notices == if job.origin is :node(_) { size + 1 } else { size - 1 }
  expect nodes.all(node => node.is_called_off(job))
}
