// The examples in README.md.
import termination { Action, Job, Node, NodeId }

test "a crawl on two nodes" {
  var home = Node.new(0), helper = Node.new(1)
  crawl = Job.from_node("crawl", origin: 0)

  home.start(crawl)
  stamp = home.send_work(crawl, to: 1)  // Send the stamp along with your own message.
  expect home.go_idle(crawl) == []      // Both nodes are idle, but work is in transit.

  expect helper.receive_work(stamp) == :accepted([])
  [:send(ack)] = helper.go_idle(crawl) else panic("the helper owes an acknowledgment")
  expect home.receive_control(ack).has(:announce(crawl))
}

// Do the actions, and only then take messages. `finished` has the old jobs whose finish you saved.
pub fn restart(id: NodeId, old_jobs: [Job], finished: Set<Job>) -> (Node, List<Action>) {
  var node = Node.new(id), actions = List<Action>()
  for job in old_jobs {
    {
      actions.append(if finished.has(job) { node.restore_finish(job) } else { node.call_off(job) })
    } catch _ {
      // A job that's refused came from a stray message. This node was never in it.
    }
  }

  (node, actions)
}

test "a restarted node takes no work of its old jobs" {
  var home = Node.new(0)
  crawl = Job.from_node("crawl", origin: 0)
  home.start(crawl)
  stamp = home.send_work(crawl, to: 1)

  (node, actions) = restart(1, [crawl], finished: Set())
  var helper = node
  expect helper.receive_work(stamp) is :called_off(_)
  [:stop(_), :send(notice)] = actions else panic("the origin has to hear")
  expect home.receive_control(notice) == [:stop(crawl)]
}

const readme: [u8] = embed "../README.md"
const this_file: [u8] = embed "readme.tests"
const shared_node: [u8] = embed "shared_node.tests"

test "each example in README.md is one that's tested, word for word" {
  for at, example in readme.utf8_lossy().split_text("```\n").list() {
    if at % 2 == 0 { continue }
    code = example.trim_prefix("import scope/termination \{ Job, Node }\n")
    expect this_file.contains(code) or shared_node.contains(code)
  }
}
