// README.md's `restart`, and the nodes that restart by it.
import termination { Action, Job, Node, NodeId }

import ./helpers {
  all_go_idle, call_off_notice, crawl, deliver, finish_notice, has_finished, has_stopped,
  only_control, pass_work, started, sweep, view_lines,
}

// Do the actions, and only then take messages. `finished` has the old jobs whose finish you saved.
pub fn restart(id: NodeId, old_jobs: [Job], finished: Set<Job>) -> (Node, List<Action>) {
  var node = Node.new(id), actions = List<Action>()
  for job in old_jobs {
    {
      actions.append(if finished.has(job) { node.restore_finish(job) } else { node.call_off(job) })
    } catch _ {
      // A job that's refused came from a stray message. This node was never in it.
    }
  }

  (node, actions)
}

test "a restarted node takes no work of its old jobs" {
  var home = Node.new(0)
  home.start(crawl)
  stamp = home.send_work(crawl, to: 1)

  (node, actions) = restart(1, [crawl], finished: Set())
  var helper = node
  expect helper.receive_work(stamp) is :called_off(_)
  [:stop(_), :send(notice)] = actions else panic("the origin has to hear")
  expect home.receive_control(notice) == [:stop(crawl)]
}

test "a restart passes over the jobs that are refused" {
  small = Job.everywhere("small", 2)
  huge = Job.everywhere("huge", (1 << 56) + 1)
  (node, actions) = restart(5, [small, huge, crawl], finished: Set())

  notice = call_off_notice(crawl, 5, 0)
  expect actions == [:stop(crawl), :send(notice)]
  expect [small, huge, crawl].filter(job => node.is_called_off(job)) == [crawl]
  expect node.outstanding() == []
}

type Few = Int where 1 <= it <= 8
type TooMany = Int where it > 1_000_000

// tests/ring_size.tests has the largest ring, which is too slow to draw.
type SavedJob = tree(NodeId) | ring(Few) | huge_ring(TooMany)

fn SavedJob.job(self) -> Job {
  match self {
    :tree(origin) => Job.from_node("old", origin)
    :ring(node_count) => Job.everywhere("old", node_count)
    :huge_ring(node_count) => Job.everywhere("old", node_count)
  }
}

test "a node restarts whatever it saved, and ends each job that it could be in" (
  id: Few,
  unfinished: List<SavedJob>,
  finished: List<SavedJob>,
) {
  saved = unfinished + finished
  finishes = Set.of(finished.map(entry => entry.job()))
  (node, actions) = restart(id, saved.map(entry => entry.job()), finishes)
  for entry in saved {
    job = entry.job()
    is_real = entry is :tree(_) or (entry is :ring(node_count) and id < node_count)
    must_stop = is_real and not finishes.has(job)
    expect node.is_finished(job) == (is_real and finishes.has(job))
    expect node.is_called_off(job) == must_stop
    expect actions.count(action => action == :stop(job)) == Int(must_stop)
    expect not actions.has(:announce(job))
  }

  expect node.outstanding() == []
}

// Restarts a node that has saved all that README.md says to of its one job.
fn restart_in_place(edit node: Node, job: Job) -> List<Action> {
  (restarted, actions) =
    restart(node.id, [job], finished: Set.of(if node.is_finished(job) { [job] } else { [] }))
  node = restarted
  actions
}

test "a restart in the middle of a chain stops the job at both ends, and doesn't get it announced" {
  var nodes = started(crawl, 3)
  stamp = nodes[0].send_work(crawl, 1)
  expect nodes[1].receive_work(stamp) == :accepted([])
  expect pass_work(edit nodes, crawl, [(1, 2)]) == []
  if each(true, false) { expect nodes[0].go_idle(crawl) == [] }

  to_origin = call_off_notice(crawl, 1, 0)
  expect restart_in_place(edit nodes[1], crawl) == [:stop(crawl), :send(to_origin)]
  is_retried = each(true, false)
  if is_retried {
    expect nodes[1].receive_work(stamp) == :called_off([:send(to_origin)])
  }

  expect nodes[0].receive_control(to_origin) == [:stop(crawl)]
  if is_retried { expect nodes[0].receive_control(to_origin) == [] }
  expect has_stopped(nodes[0], crawl) and nodes[2].outstanding()[0].is_active

  // The restart has cut node 2 off. It stops by the answer to its acknowledgment, or its own call.
  ack = only_control(nodes[2].go_idle(crawl))
  to_leaf = call_off_notice(crawl, 1, 2)
  expect nodes[1].receive_control(ack) == [:send(to_leaf)]
  if each(true, false) {
    expect nodes[2].receive_control(to_leaf) == [:stop(crawl)]
  } else {
    own_call = nodes[2].call_off(crawl)
    expect own_call[0] == :stop(crawl)
    expect deliver(edit nodes, own_call + own_call[1..]) == [:stop(crawl)]  // Notices come twice.
  }

  expect nodes[1].receive_control(ack) == [:send(to_leaf)]
  expect nodes[2].receive_control(to_leaf) == []
  expect nodes.all(node => has_stopped(node, crawl))
}

test "a tree that has finished stays finished after a restart" {
  var nodes = started(crawl, 2)
  stamp = nodes[0].send_work(crawl, 1)
  expect nodes[1].receive_work(stamp) == :accepted([]) and nodes[0].go_idle(crawl) == []
  ack = only_control(nodes[1].go_idle(crawl))
  expect deliver(edit nodes, [:send(ack)]) == [:announce(crawl)]

  for edit node in nodes {
    expect restart_in_place(edit node, crawl) == []
    expect has_finished(node, crawl)
  }

  expect nodes[1].receive_work(stamp) == :repeat([])
  expect nodes[0].receive_control(ack) == [] and nodes[0].call_off(crawl) == []
  expect nodes[0].start(crawl) fails :already_started
  for edit node in nodes {
    expect has_finished(node, crawl)
    node.forget(crawl)
    expect not node.is_finished(crawl)
  }
}

test "a ring that has finished stays finished after a restart, and sends its notices again" {
  var nodes = started(sweep, 3)
  token = all_go_idle(edit nodes, sweep)
  expect deliver(edit nodes, token) == [:announce(sweep)]

  expect restart_in_place(edit nodes[0], sweep) == [:send(finish_notice(sweep, 0, 2))]
  expect restart_in_place(edit nodes[1], sweep) == []
  expect restart_in_place(edit nodes[2], sweep) == [:send(finish_notice(sweep, 2, 1))]
  for notice in [finish_notice(sweep, 0, 2), finish_notice(sweep, 2, 1)] {
    expect nodes[notice.to].receive_control(notice) == []
  }

  for edit node in nodes { expect node.restore_finish(sweep) == [] }
  expect nodes.all(node => has_finished(node, sweep))
}

test "a ring's restored finish makes up for a notice that never left" {
  var nodes = started(sweep, 3)
  token = all_go_idle(edit nodes, sweep)
  expect deliver(edit nodes, token, limit: 2)
    == [:announce(sweep), :send(finish_notice(sweep, 0, 2))]

  again = restart_in_place(edit nodes[0], sweep)
  expect deliver(edit nodes, again) == []
  expect nodes.all(node => has_finished(node, sweep))
}

test "a finish that wasn't saved ends as called off" {
  var home = Node.new(0)
  home.start(crawl)
  expect home.go_idle(crawl) == [:announce(crawl)]

  (node, actions) = restart(0, [crawl], finished: Set())
  expect actions == [:stop(crawl)] and node.is_called_off(crawl) and not node.is_finished(crawl)
}

test "a finish can't be restored outside the ring" {
  var node = Node.new(3)
  expect node.restore_finish(sweep) fails :not_a_member
  expect not node.is_finished(sweep) and node.outstanding() == []
}

test "a finish can't be restored where the job is under way or called off" {
  job = each(crawl, sweep)
  var node = Node.new(0)
  node.start(job)
  _ = node.send_work(job, 1)
  if each(false, true) { _ = node.go_idle(job) }
  before = node.outstanding()
  expect node.restore_finish(job) fails :not_finished
  expect node.outstanding() == before and not node.is_finished(job)

  _ = node.call_off(job)
  expect node.restore_finish(job) fails :called_off
  expect node.is_called_off(job) and not node.is_finished(job)
}

test "a tree's node whose finish notice never left needs its own call" {
  var nodes = started(crawl, 2)
  expect nodes[1].receive_work(nodes[0].send_work(crawl, 1)) == :accepted([])
  expect nodes[0].go_idle(crawl) == []
  expect nodes[0].receive_control(only_control(nodes[1].go_idle(crawl))).has(:announce(crawl))

  expect restart_in_place(edit nodes[0], crawl) == []
  expect view_lines(nodes[1]) == ["crawl: idle"]

  to_origin = call_off_notice(crawl, 1, 0)
  expect nodes[1].call_off(crawl) == [:stop(crawl), :send(to_origin)]
  expect nodes[0].receive_control(to_origin) == []
  expect has_finished(nodes[0], crawl)
  expect has_stopped(nodes[1], crawl)
}

test "in the smallest rings, only node 0 of two has a finish notice to send again" {
  (node_count, id) = each((1, 0), (2, 0), (2, 1))
  job = Job.everywhere("sweep", node_count)
  var node = Node.new(id)
  actions = node.restore_finish(job)
  if node_count == 2 and id == 0 {
    expect actions == [:send(finish_notice(job, 0, 1))]
  } else {
    expect actions == []
  }

  expect has_finished(node, job)
  expect node.start(job) fails :already_started
}
