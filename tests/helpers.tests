import termination { Action, Control, Job, Node, NodeId, Stamp }

// In every test, a crawl is a tree and a sweep is a ring.
pub const crawl = Job.from_node("crawl", 0)
pub const sweep = Job.everywhere("sweep", 3)

pub fn ack_of(work: Stamp) -> Control {
  Control { job: work.job, from: work.to, to: work.from, signal: :ack(work.serial) }
}

pub fn finish_notice(job: Job, from: NodeId, to: NodeId) -> Control {
  Control { job, from, to, signal: :finished }
}

pub fn call_off_notice(job: Job, from: NodeId, to: NodeId) -> Control {
  Control { job, from, to, signal: :called_off }
}

pub fn cluster(size: Size) -> List<Node> { List.filled_by(size, id => Node.new(id)) }

// A cluster in which each of the job's origins has started it, and then this work has been passed.
pub fn started(job: Job, size: Size, work: [(Size, Size)] = []) -> List<Node> {
  var nodes = cluster(size)
  for edit node in nodes {
    if job.starts_at(node.id) { node.start(job) }
  }

  expect pass_work(edit nodes, job, work) == []
  nodes
}

// Has a piece of work sent and accepted for each `(from, to)`. Returns the receivers' actions.
pub fn pass_work(edit nodes: List<Node>, job: Job, work: [(Size, Size)]) -> List<Action> {
  var actions = List<Action>()
  for (from, to) in work {
    stamp = nodes[from].send_work(job, to)
    :accepted(acks) = nodes[to].receive_work(stamp) else panic("new work wasn't accepted")
    actions.append(acks)
  }

  actions
}

pub fn all_go_idle(edit nodes: List<Node>, job: Job) -> List<Action> {
  var actions = List<Action>()
  for edit node in nodes { actions.append(node.go_idle(job)) }
  actions
}

// The control message of a report that has to return just that.
pub fn only_control(actions: [Action]) -> Control {
  [:send(control)] = actions else panic("expected one control message, and got {actions}")
  control
}

// Delivers control messages, and those that they lead to, until none is left or `limit` have been
// delivered. Returns the actions that remain, which include any announcement.
pub fn deliver(
  edit nodes: List<Node>,
  take actions: List<Action>,
  limit: Int = 100,
) -> List<Action> {
  for _ in 0..limit {
    at = actions.find_where(action => action is :send(_)) else break
    control = only_control([actions.remove(at)])
    actions.append(nodes[control.to].receive_control(control))
  }

  actions
}

// They're sorted, since the view has no set order.
pub fn view_lines(node: Node) -> List<Text> { node.outstanding().map(view => "{view}").sorted() }

pub fn has_finished(node: Node, job: Job) -> Bool {
  node.is_finished(job) and not node.is_called_off(job) and node.outstanding() == []
}

pub fn has_stopped(node: Node, job: Job) -> Bool {
  node.is_called_off(job) and not node.is_finished(job) and node.outstanding() == []
}

// Work goes round three nodes, and then the job ends.
pub fn after_running(job: Job) -> List<Node> {
  var nodes = started(job, 3)
  for from in 0..3 {
    acks = pass_work(edit nodes, job, [(from, (from + 1) % 3)])
    _ = deliver(edit nodes, acks)
  }

  idle = all_go_idle(edit nodes, job)
  expect deliver(edit nodes, idle) == [:announce(job)]
  nodes
}

// Calls the job off, and delivers each notice twice, except to a node that's down. Returns the
// nodes that were told to stop, as often as each was told.
pub fn spread_call_off(
  edit nodes: List<Node>,
  job: Job,
  caller: NodeId,
  down: NodeId? = none,
) -> List<NodeId> {
  var told = List<NodeId>(), pending = nodes[caller].call_off(job).map(action => (caller, action))
  while pending.pop() is some((id, action)) {
    match action {
      :send(control) => if control.to != down {
        for _ in 0..2 {
          for next in nodes[control.to].receive_control(control) {
            pending.push((control.to, next))
          }
        }
      }
      :stop(stopped) => {
        expect stopped == job
        told.push(id)
      }
      :announce(_) => panic("a call-off led to an announcement")
    }
  }

  told.sorted()
}
