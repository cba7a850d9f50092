// Runs a ring of a million nodes to its finish, restarts them all, and then calls another off.
import termination { Action, Job, Node }

const size = 1_000_000

// Delivers control messages until none is left, and returns the other actions.
fn deliver(edit nodes: List<Node>, take actions: List<Action>) -> List<Action> {
  var others = List<Action>()
  while actions.pop() is some(action) {
    if action is :send(control) {
      actions.append(nodes[control.to].receive_control(control))
    } else {
      others.push(action)
    }
  }

  others
}

fn check(is_true: Bool, what: Str) {
  if not is_true { panic("expected {what}") }
}

fn main() {
  sweep = Job.everywhere("sweep", size)
  var nodes = List.filled_by(size, id => Node.new(id)), token = List<Action>()
  for edit node in nodes {
    node.start(sweep)
    token.append(node.go_idle(sweep))
  }

  check(deliver(edit nodes, token) == [:announce(sweep)], "one announcement")

  var notices = List<Action>()
  for edit node in nodes {
    check(node.is_finished(sweep), "every node to hear")
    node = Node.new(node.id)
    notices.append(node.restore_finish(sweep))
  }

  check(notices.size == size - 1, "a notice for each node but node 0")
  check(deliver(edit nodes, notices) == [], "the notices to do nothing")
  check(nodes.all(node => node.is_finished(sweep)), "every finish to be restored")

  other = Job.everywhere("other", size)
  stop = nodes[size / 2].call_off(other)
  check(deliver(edit nodes, stop).count(action => action == :stop(other)) == size, "all to stop")
}
