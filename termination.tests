test "stray reports leave nothing behind" {
  var node = Node.new(1)
  job = each(Job.from_node("crawl", 0), Job.everywhere("search", 2))
  expect node.go_idle(job) == []
  expect node.send_work(job, 0) fails :not_active
  expect node.receive_control(Control { job, from: 0, to: 1, signal: :finished }) == []
  expect node.trackers.is_empty() and node.endings.is_empty()
}

test "a forgotten job leaves nothing behind" {
  var node = Node.new(0)
  job = Job.from_node("crawl", 0)
  node.start(job)
  _ = if each(true, false) { node.go_idle(job) } else { node.call_off(job) }
  node.forget(job)
  expect node.trackers.is_empty() and node.endings.is_empty()
}
