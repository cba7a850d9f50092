// Work that's sent again, in place of an acknowledgment that may have been lost.
import termination { Action, Job, Node, Stamp }

import ./helpers { ack_of, all_go_idle, call_off_notice, crawl, deliver, only_control, started }

// Has the work arrive again, and sees that this changes nothing in its node's view.
pub fn retry(edit nodes: List<Node>, work: Stamp) -> List<Action> {
  view = nodes[work.to].outstanding()
  :repeat(actions) = nodes[work.to].receive_work(work) else panic("not a repeat")
  expect nodes[work.to].outstanding() == view
  actions
}

fn owed_by(node: Node, peer: Size) -> Int? {
  :tree(counts) = node.outstanding()[0].counts else panic("not a tree")
  counts.owed_by.get(peer)
}

test "a retry makes up for a lost acknowledgment, until the node hears of the finish" {
  var nodes = started(crawl, 2)
  work = nodes[0].send_work(crawl, 1)
  expect nodes[1].receive_work(work) == :accepted([])
  expect nodes[0].go_idle(crawl) == []
  lost = nodes[1].go_idle(crawl)

  again = retry(edit nodes, work)
  expect again == lost and again == [:send(ack_of(work))]
  expect not nodes[1].outstanding()[0].is_active
  [:announce(job), :send(notice)] =
    nodes[0].receive_control(only_control(again)) else panic("not announced")
  expect job == crawl

  // Node 1 has yet to hear, and the origin ignores what it sends.
  expect retry(edit nodes, work) == lost
  expect nodes[0].receive_control(only_control(lost)) == []

  expect nodes[1].receive_control(notice) == []
  expect retry(edit nodes, work) == []
}

test "an active node acknowledges a retry of work that it has acknowledged before" {
  var nodes = started(crawl, 2)
  first = nodes[0].send_work(crawl, 1)
  second = nodes[0].send_work(crawl, 1)
  expect nodes[1].receive_work(first) == :accepted([])
  expect nodes[1].receive_work(second) == :accepted([:send(ack_of(second))])

  again = retry(edit nodes, second)
  expect again == [:send(ack_of(second))] and owed_by(nodes[0], 1) == 2
  expect deliver(edit nodes, again) == [] and owed_by(nodes[0], 1) == 1

  idle = all_go_idle(edit nodes, crawl)
  expect deliver(edit nodes, idle) == [:announce(crawl)]
}

test "the origin acknowledges retries, even of its own work" {
  var nodes = started(crawl, 2)
  expect nodes[1].receive_work(nodes[0].send_work(crawl, 1)) == :accepted([])
  returned = nodes[1].send_work(crawl, 0)
  expect nodes[0].receive_work(returned) == :accepted([:send(ack_of(returned))])
  own = nodes[0].send_work(crawl, 0)
  expect nodes[0].receive_work(own) == :accepted([:send(ack_of(own))])
  expect nodes[0].go_idle(crawl) == [] and nodes[1].go_idle(crawl) == []

  for_helper = retry(edit nodes, returned)
  for_itself = retry(edit nodes, own)
  expect for_helper == [:send(ack_of(returned))] and only_control(for_helper).to == 1
  expect for_itself == [:send(ack_of(own))] and only_control(for_itself).to == 0
  expect deliver(edit nodes, for_helper + for_itself) == [:announce(crawl)]
}

test "retries do no harm if the acknowledgment was only slow" {
  var nodes = started(crawl, 2)
  work = nodes[0].send_work(crawl, 1)
  expect nodes[1].receive_work(work) == :accepted([])
  var acks = nodes[1].go_idle(crawl)
  for _ in 0..3 { acks.append(retry(edit nodes, work)) }

  expect acks == List.filled(4, Action.send(ack_of(work)))
  for action in acks {
    expect nodes[0].receive_control(only_control([action])) == []
  }

  idle = nodes[0].go_idle(crawl)
  expect deliver(edit nodes, idle) == [:announce(crawl)]
}

test "a retry gets no acknowledgment in a job that starts everywhere" {
  job = Job.everywhere("sweep", 2)
  var nodes = started(job, 2)
  work = nodes[0].send_work(job, 1)
  expect nodes[1].receive_work(work) == :accepted([])

  expect retry(edit nodes, work) == []
  expect nodes[1].outstanding()[0].counts is :ring(ring) and ring.balance == -1
}

test "a node that has stopped answers a retry with only a call-off notice" {
  var nodes = started(crawl, 2)
  work = nodes[0].send_work(crawl, 1)
  expect nodes[1].receive_work(work) == :accepted([])
  _ = nodes[1].go_idle(crawl)
  _ = nodes[1].call_off(crawl)

  notice = call_off_notice(crawl, 1, 0)
  expect nodes[1].receive_work(work) == :called_off([:send(notice)])
}

// In the next two, an acknowledgment would have the origin announce the job too early.
test "a retry of the work that brought a node into the tree isn't acknowledged while it's busy" {
  var nodes = started(crawl, 2)
  work = nodes[0].send_work(crawl, 1)
  expect nodes[1].receive_work(work) == :accepted([])
  expect nodes[0].go_idle(crawl) == []
  expect retry(edit nodes, work) == []

  expect nodes[1].go_idle(crawl) == [:send(ack_of(work))]
  expect retry(edit nodes, work) == [:send(ack_of(work))]
}

test "nor is it acknowledged while that node is idle, but waits for work of its own" {
  var nodes = started(crawl, 3)
  work = nodes[0].send_work(crawl, 1)
  expect nodes[1].receive_work(work) == :accepted([])
  onward = nodes[1].send_work(crawl, 2)
  expect nodes[0].go_idle(crawl) == [] and nodes[1].go_idle(crawl) == []
  expect retry(edit nodes, work) == []

  expect nodes[2].receive_work(onward) == :accepted([])
  expect retry(edit nodes, work) == []

  // Each first acknowledgment is lost.
  expect nodes[2].go_idle(crawl) == [:send(ack_of(onward))]
  from_leaf = only_control(retry(edit nodes, onward))
  expect nodes[1].receive_control(from_leaf) == [:send(ack_of(work))]
  from_middle = retry(edit nodes, work)
  expect deliver(edit nodes, from_middle) == [:announce(crawl)]
}

test "a node that has joined the tree again holds back only the work that woke it" {
  var nodes = started(crawl, 3)
  early = nodes[0].send_work(crawl, 1)
  expect nodes[1].receive_work(early) == :accepted([])
  expect nodes[1].go_idle(crawl) == [:send(ack_of(early))]

  // The later work shares either its sender or its serial with the earlier.
  expect nodes[2].receive_work(nodes[0].send_work(crawl, 2)) == :accepted([])
  late = nodes[each(0, 2)].send_work(crawl, 1)
  expect nodes[1].receive_work(late) == :accepted([])
  expect retry(edit nodes, early) == [:send(ack_of(early))]
  expect retry(edit nodes, late) == []
}
