// Messages that contradict what their receiver knows. Each could end a job early, or leave it
// unannounced, if it were believed.
import termination { Control, Node, Refusal, Signal, Stamp, Token }

import ./helpers { all_go_idle, crawl, deliver, finish_notice, only_control, started, sweep }

const first_token = Token { round: 1, balance: 0, is_quiet: true }

fn expect_refused(edit nodes: List<Node>, control: Control) {
  before = nodes[control.to].outstanding()
  expect nodes[control.to].receive_control(control) fails :impossible_message
  expect nodes[control.to].outstanding() == before
}

test "a token can't skip an active node" {
  var nodes = started(sweep, 3)
  _ = nodes[0].go_idle(sweep)
  real = only_control(nodes[2].go_idle(sweep))
  expect_refused(edit nodes, Control { ..real, to: 0 })

  expect nodes[1].receive_control(real) == []
  released = nodes[1].go_idle(sweep)
  expect deliver(edit nodes, released) == [:announce(sweep)]
}

test "a token only comes from the node before this one" {
  var nodes = started(sweep, 3)
  (from, to) = each((0, 0), (2, 0), (0, 1), (1, 1), (1, 2), (2, 2))
  _ = nodes[to].go_idle(sweep)
  expect_refused(edit nodes, Control { job: sweep, from, to, signal: :token(first_token) })
}

test "rounds count from 1" {
  var nodes = started(sweep, 3)
  token = Token { ..first_token, round: each(0, -1, Int.min_value()) }
  expect_refused(edit nodes, Control { job: sweep, from: 2, to: 1, signal: :token(token) })
}

test "node 0 only sends a token that has counted nothing, and never the first round's" {
  var nodes = started(sweep, 3)
  _ = nodes[2].go_idle(sweep)
  second = Token { ..first_token, round: 2 }
  token = each(first_token, Token { ..second, balance: -1 }, Token { ..second, is_quiet: false })
  expect_refused(edit nodes, Control { job: sweep, from: 0, to: 2, signal: :token(token) })
}

test "a node that holds a round's token refuses a different one" {
  var nodes = started(sweep, 3)
  real = only_control(nodes[2].go_idle(sweep))
  expect nodes[1].receive_control(real) == []
  other = each(Token { ..first_token, balance: 1 }, Token { ..first_token, is_quiet: false })
  expect_refused(edit nodes, Control { ..real, signal: :token(other) })
}

test "a finish notice doesn't cancel a node's debts" {
  var nodes = started(crawl, 3, work: [(0, 1), (1, 2)])
  _ = nodes[0].go_idle(crawl)
  _ = nodes[1].go_idle(crawl)
  expect "{nodes[1].outstanding()[0]}" == "crawl: idle, owes node 0, is owed 1 by node 2"
  expect_refused(edit nodes, finish_notice(crawl, from: 0, to: 1))

  ack = nodes[2].go_idle(crawl)
  expect deliver(edit nodes, ack) == [:announce(crawl)]
}

test "a tree's finish notice only comes from another node that sent this one work" {
  var nodes = started(crawl, 3, work: [(0, 1)])
  :accepted(own_ack) = nodes[1].receive_work(nodes[1].send_work(crawl, 1)) else panic("a repeat")
  actions = own_ack + nodes[1].go_idle(crawl)
  _ = deliver(edit nodes, actions)
  expect "{nodes[1].outstanding()[0]}" == "crawl: idle"
  expect_refused(edit nodes, finish_notice(crawl, from: each(1, 2), to: 1))
}

test "a ring's finish notice can't come before the token has counted the node" {
  var nodes = started(sweep, 3)
  _ = nodes[1].go_idle(sweep)
  expect_refused(edit nodes, finish_notice(sweep, from: 2, to: 1))
}

test "a ring's finish notice can't come to a node that has had work since the token left" {
  var nodes = started(sweep, 3)
  _ = nodes[2].go_idle(sweep)
  _ = nodes[2].receive_work(nodes[1].send_work(sweep, 2))
  _ = nodes[2].go_idle(sweep)
  expect_refused(edit nodes, finish_notice(sweep, from: 0, to: 2))
}

test "a ring's finish notice only comes from the node before this one, and never to node 0" {
  var nodes = started(sweep, 3)
  _ = nodes[0].send_work(sweep, 1)
  idle = all_go_idle(edit nodes, sweep)
  _ = deliver(edit nodes, idle)
  (from, to) = each((0, 1), (1, 1), (1, 2), (2, 2), (1, 0))
  expect_refused(edit nodes, finish_notice(sweep, from, to))
}

test "an acknowledgment has to be of work that was sent to its sender" {
  var nodes = started(crawl, 3)
  work = nodes[0].send_work(crawl, 1)
  _ = nodes[0].go_idle(crawl)
  (from, to, serial) = each((1, 0, 1), (2, 0, 0), (0, 0, 0), (0, 1, 0))
  expect_refused(edit nodes, Control { job: crawl, from, to, signal: :ack(serial) })

  _ = nodes[1].receive_work(work)
  ack = nodes[1].go_idle(crawl)
  expect deliver(edit nodes, ack) == [:announce(crawl)]
}

// In a ring, its receipt would cancel out some real work that's still in transit.
test "work from the node itself has to be work that it sent" {
  job = each(crawl, sweep)
  var nodes = started(job, 3)
  real = nodes[0].send_work(job, 0)
  expect nodes[0].receive_work(Stamp { ..real, serial: 1 }) fails :impossible_message
  expect nodes[0].receive_work(real) is :accepted(_)
}

test "a node that has heard of the finish ignores any message of the job's" {
  job = each(crawl, sweep)
  var nodes = started(job, 3)
  idle = all_go_idle(edit nodes, job)
  expect deliver(edit nodes, idle) == [:announce(job)]

  signal = each(Signal.ack(9), :token(first_token), :finished)
  expect nodes[0].receive_control(Control { job, from: 2, to: 0, signal }) == []
  expect nodes[0].is_finished(job)
}

test "each refusal has words of its own" {
  expect Set.of(Refusal.all.map(refusal => "{refusal}")).size == Refusal.all.size
  expect "{Refusal.impossible_message}" == "no node of this job could have sent the message"
}
