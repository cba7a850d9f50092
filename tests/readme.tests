// README.md's first example. The others are with the tests of their subjects.
import termination { Job, Node }

test "a crawl on two nodes" {
  var home = Node.new(0), helper = Node.new(1)
  crawl = Job.from_node("crawl", origin: 0)

  home.start(crawl)
  stamp = home.send_work(crawl, to: 1)  // Send the stamp along with your own message.
  expect home.go_idle(crawl) == []      // Both nodes are idle, but work is in transit.

  expect helper.receive_work(stamp) == :accepted([])
  [:send(ack)] = helper.go_idle(crawl) else panic("the helper owes an acknowledgment")
  expect home.receive_control(ack).has(:announce(crawl))
}

const readme: [u8] = embed "../README.md"
const this_file: [u8] = embed "readme.tests"
const restarts: [u8] = embed "restarts.tests"
const shared_node: [u8] = embed "shared_node.tests"

test "each example in README.md is one that's tested, word for word" {
  for at, example in readme.utf8_lossy().split_text("```\n").list() {
    if at % 2 == 0 { continue }
    code = example.trim_prefix("import scope/termination \{ Job, Node }\n")
    expect this_file.contains(code) or restarts.contains(code) or shared_node.contains(code)
  }
}
