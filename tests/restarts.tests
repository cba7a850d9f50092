// Nodes that restart as README.md shows.
import termination { Action, Control, Job, Node, NodeId }

import ./helpers { cluster, deliver, only_control }
import ./readme { restart }

const crawl = Job.from_node("crawl", 0)
const sweep = Job.everywhere("sweep", 3)

test "a restart passes over the jobs that are refused" {
  small = Job.everywhere("small", 2)
  huge = Job.everywhere("huge", (1 << 56) + 1)
  (node, actions) = restart(5, [small, huge, crawl])

  notice = Control { job: crawl, from: 5, to: 0, signal: :called_off }
  expect actions == [:stop(crawl), :send(notice)]
  expect [small, huge, crawl].filter(job => node.is_called_off(job)) == [crawl]
  expect node.outstanding() == []
}

type Few = Int where 1 <= it <= 8
type TooMany = Int where it > 1_000_000

// tests/ring_size.tests has the largest ring, which is too slow to draw.
type SavedJob = tree(NodeId) | ring(Few) | huge_ring(TooMany)

fn SavedJob.job(self) -> Job {
  match self {
    :tree(origin) => Job.from_node("old", origin)
    :ring(node_count) => Job.everywhere("old", node_count)
    :huge_ring(node_count) => Job.everywhere("old", node_count)
  }
}

test "a node restarts whatever it saved, and stops each job that it could be in" (
  id: Few,
  saved: List<SavedJob>,
) {
  (node, actions) = restart(id, saved.map(entry => entry.job()))
  for entry in saved {
    is_real = entry is :tree(_) or (entry is :ring(node_count) and id < node_count)
    expect node.is_called_off(entry.job()) == is_real
    expect actions.count(action => action == :stop(entry.job())) == Int(is_real)
  }

  expect node.outstanding() == []
}

// Restarts a node that has saved all that README.md says to of its one job.
fn restart_in_place(edit node: Node, job: Job) -> List<Action> {
  (restarted, actions) = restart(node.id, [job])
  node = restarted
  actions
}

fn has_finished(node: Node, job: Job) -> Bool {
  node.is_finished(job) and not node.is_called_off(job) and node.outstanding() == []
}

test "a tree that has finished stays finished after a restart" {
  var nodes = cluster(2)
  nodes[0].start(crawl)
  stamp = nodes[0].send_work(crawl, 1)
  expect nodes[1].receive_work(stamp) == :accepted([]) and nodes[0].go_idle(crawl) == []
  ack = only_control(nodes[1].go_idle(crawl))
  expect deliver(edit nodes, [:send(ack)]) == [:announce(crawl)]

  for edit node in nodes {
    expect restart_in_place(edit node, crawl) == []
    expect has_finished(node, crawl)
  }

  expect nodes[1].receive_work(stamp) == :repeat([])
  expect nodes[0].receive_control(ack) == [] and nodes[0].call_off(crawl) == []
  expect nodes[0].start(crawl) fails :already_started
  for edit node in nodes {
    expect has_finished(node, crawl)
    node.forget(crawl)
    expect not node.is_finished(crawl)
  }
}

// Three nodes that have started the sweep and gone idle, and what they have to send.
fn swept() -> (List<Node>, List<Action>) {
  var nodes = cluster(3), actions = List<Action>()
  for edit node in nodes {
    node.start(sweep)
    actions.append(node.go_idle(sweep))
  }

  (nodes, actions)
}

fn finish_notice(from: NodeId, to: NodeId) -> Action {
  :send(Control { job: sweep, from, to, signal: :finished })
}

test "a ring that has finished stays finished after a restart, and sends its notices again" {
  (started, token) = swept()
  var nodes = started
  expect deliver(edit nodes, token) == [:announce(sweep)]

  expect restart_in_place(edit nodes[0], sweep) == [finish_notice(0, 2)]
  expect restart_in_place(edit nodes[1], sweep) == []
  expect restart_in_place(edit nodes[2], sweep) == [finish_notice(2, 1)]
  for action in [finish_notice(0, 2), finish_notice(2, 1)] {
    notice = only_control([action])
    expect nodes[notice.to].receive_control(notice) == []
  }

  expect nodes.all(node => has_finished(node, sweep))
}
