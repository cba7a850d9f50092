// A ring has at most a million nodes.
import termination { Control, Job, Node, Refusal, Signal, Stamp, Token }

import ./helpers { call_off_notice }

test "a ring that's too large is refused, and leaves nothing behind" {
  job = Job.everywhere("sweep", each(1_000_001, (1 << 56) + 1, 1 << 40, Int.max_value()))
  var node = Node.new(0)
  expect node.start(job) fails :ring_too_large
  expect node.call_off(job) fails :ring_too_large
  expect node.restore_finish(job) fails :ring_too_large
  expect node.receive_work(Stamp { job, from: 1, to: 0, serial: 0 }) fails :ring_too_large

  token = Token { round: 1, balance: 0, is_quiet: true }
  signal = each(Signal.token(token), Signal.called_off, Signal.finished, Signal.ack(0))
  expect node.receive_control(Control { job, from: 1, to: 0, signal }) fails :ring_too_large
  expect node.go_idle(job) == []
  expect node.outstanding() == [] and not node.is_called_off(job) and not node.is_finished(job)
}

test "a report of a ring that's too large is refused for any other fault first" {
  job = Job.everywhere("sweep", 1_000_001)
  var node = Node.new(0), outsider = Node.new(1_000_001)
  expect node.start(job) fails :ring_too_large
  expect "{Refusal.ring_too_large}" == "a job that starts everywhere has at most 1,000,000 nodes"
  expect node.receive_work(Stamp { job, from: 1, to: 2, serial: 0 }) fails :wrong_node
  expect node.receive_work(Stamp { job, from: 1_000_001, to: 0, serial: 0 }) fails :not_a_member
  expect node.send_work(job, 1) fails :not_active
  expect node.forget(job) succeeds

  expect outsider.start(job) fails :not_an_origin
  expect outsider.call_off(job) fails :not_a_member
  expect outsider.restore_finish(job) fails :not_a_member
}

test "the largest ring can be called off" {
  job = Job.everywhere("sweep", 1_000_000)
  var node = Node.new(0)
  actions = node.call_off(job)
  expect actions.size == 1 + 999_999 and actions[0] == :stop(job)
  for to in 1..actions.size { expect actions[to] == :send(call_off_notice(job, 0, to)) }
}

test "a tree's ids have no such limit" {
  (origin, helper) = (Int.max_value(), 1_000_001)
  job = Job.from_node("crawl", origin)
  var home = Node.new(origin), other = Node.new(helper)
  home.start(job)
  expect other.receive_work(home.send_work(job, helper)) == :accepted([])
  [:stop(_), :send(notice)] = other.call_off(job) else panic("the origin has to hear")
  expect home.receive_control(notice) == [:stop(job)]
}
