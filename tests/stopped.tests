// What one node does when a job is called off, and afterward.
import termination { Control, Job, Node, Signal, Stamp, Token }

import ./helpers { call_off_notice, crawl, sweep }

type Progress = unmet | has_work | active | idle

fn node_at(progress: Progress, job: Job, id: Size) -> Node {
  var node = Node.new(id)
  if progress is :unmet { return node }

  // Only in a ring can work come to a node that has yet to start.
  if job.starts_at(id) and (progress is not :has_work or job == crawl) { node.start(job) }
  _ = node.receive_work(Stamp { job, from: 1, to: id, serial: 0 })
  if progress is :active | :idle { _ = node.send_work(job, 1) }
  if progress is :idle { _ = node.go_idle(job) }
  node
}

// Each way in which a node may have stopped.
pub fn stopped_node(job: Job) -> Node {
  var node = node_at(each(Progress.all), job, each(0, 2))
  _ = node.call_off(job)
  node
}

test "a node may call a job off however far it has got, and is told to stop once" {
  job = each(crawl, sweep)
  var node = node_at(each(Progress.all), job, each(0, 2))
  expect not node.is_called_off(job)
  expect node.call_off(job).filter(action => action is not :send(_)) == [:stop(job)]
  expect node.call_off(job) == []
  expect node.is_called_off(job) and not node.is_finished(job) and node.outstanding() == []
}

test "a node outside the ring can't call the job off" {
  var node = Node.new(3)
  expect node.call_off(sweep) fails :not_a_member
  expect not node.is_called_off(sweep)
}

test "a job that has finished isn't called off" {
  var node = Node.new(0)
  first = Job.everywhere("first", 1)
  node.start(first)
  expect node.go_idle(first) == [:announce(first)]
  expect node.call_off(first) == []
  expect node.is_finished(first) and not node.is_called_off(first)

  second = Job.everywhere("second", 1)
  node.start(second)
  expect node.call_off(second) == [:stop(second)]
  expect node.call_off(second) == []
}

test "a node that has stopped can't start the job or send its work" {
  job = each(crawl, sweep)
  var node = stopped_node(job)
  expect node.start(job) fails :called_off
  expect node.send_work(job, each(0..4)) fails :called_off
}

test "a node that has stopped does nothing when it goes idle or gets a notice" {
  job = each(crawl, sweep)
  var node = stopped_node(job)
  signal = each(Signal.finished, Signal.called_off)
  expect node.go_idle(job) == []
  expect node.receive_control(Control { job, from: 1, to: node.id, signal }) == []
  expect node.is_called_off(job) and not node.is_finished(job) and node.outstanding() == []
}

test "a node that has stopped answers an acknowledgment or a token with a notice for its sender" {
  job = each(crawl, sweep)
  var node = stopped_node(job)
  token = Token { round: 1, balance: 0, is_quiet: true }
  control = Control { job, from: 1, to: node.id, signal: each(Signal.ack(0), Signal.token(token)) }
  notice = call_off_notice(job, node.id, 1)
  expect node.receive_control(control) == [:send(notice)]
  expect node.receive_control(Control { ..control, from: node.id }) == []
  expect node.receive_control(Control { ..control, to: 1 }) fails :wrong_node
  expect node.receive_control(Control { ..control, job: sweep, from: 3 }) fails :not_a_member
  expect node.is_called_off(job) and not node.is_finished(job) and node.outstanding() == []
}

test "a node that has stopped drops its own work" {
  job = each(crawl, sweep)
  var node = Node.new(0)
  node.start(job)
  stamp = node.send_work(job, 0)
  _ = node.call_off(job)
  expect node.receive_work(stamp) == :called_off([])
  expect node.receive_work(Stamp { ..stamp, to: 1 }) fails :wrong_node
}
