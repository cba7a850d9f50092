// The example in README.md.
import termination { Job, Node }

test "a crawl on two nodes" {
  var home = Node.new(0), helper = Node.new(1)
  crawl = Job.from_node("crawl", origin: 0)

  home.start(crawl)
  stamp = home.send_work(crawl, to: 1)  // Send the stamp along with your own message.
  expect home.go_idle(crawl) == []      // Both nodes are idle, but work is in transit.

  expect helper.receive_work(stamp) == :accepted([])
  [:send(ack)] = helper.go_idle(crawl) else panic("the helper owes an acknowledgment")
  expect home.receive_control(ack).has(:announce(crawl))
}
