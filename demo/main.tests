import system { FakeLog, FakeStdout }

test "each job is announced once, after all of its pages have been visited" {
  var stdout = FakeStdout.new()
  code = with Console = edit stdout, Log = FakeLog.new() { main() }
  expect code == 0

  output = stdout.out.utf8_lossy()
  (name, page_count) = each(("crawl", 8), ("sweep", 9))
  events = output.lines().filter(line => line.starts_with("worker") and line.contains(name))
  expect events.size == page_count + 1
  expect events.find_where(line => line.contains("announces")) == page_count
}

test "the demo prints its crawls in a known order" {
  var stdout = FakeStdout.new()
  _ = with Console = edit stdout, Log = FakeLog.new() { main() }
  expect stdout.out.utf8_lossy().trim_end() == """
    worker 0 visits page 0 for crawl
    worker 0 visits page 0 for sweep
    worker 2 visits page 8 for sweep
    every worker is idle, but messages are still on their way:
      worker 0, crawl: idle, is owed 1 by node 1, is owed 1 by node 2
      worker 0, sweep: idle, balance 2
      worker 1, sweep: idle, balance 0
      worker 2, sweep: idle, balance 1
    worker 1 visits page 7 for sweep
    worker 1 visits page 1 for sweep
    worker 0 visits page 3 for sweep
    worker 1 visits page 1 for crawl
    worker 0 visits page 3 for crawl
    worker 0 visits page 6 for crawl
    worker 2 visits page 2 for crawl
    worker 1 visits page 4 for crawl
    worker 2 visits page 5 for crawl
    worker 0 visits page 6 for sweep
    worker 1 visits page 4 for sweep
    worker 2 visits page 2 for sweep
    worker 2 visits page 5 for sweep
    worker 1 visits page 7 for crawl
    worker 0 announces that crawl has finished
    worker 0 announces that sweep has finished
    """
}

test "a worker acknowledges a retry, and doesn't visit its page again"
    with Console = FakeStdout.new() {
  crawl = Job.from_node("crawl", 0)
  var home = Node.new(0), worker = Worker { node: Node.new(1) }
  home.start(crawl)
  body = json.encode(Message.visit(Visit { stamp: home.send_work(crawl, 1), page: 7 }))

  var lost = List<Packet>(), network = List<Packet>()
  worker.receive(body, edit lost)
  worker.receive(body, edit network)
  expect lost.size == 1 and network == lost
  expect Console.out.utf8_lossy() == "worker 1 visits page 7 for crawl\n"
}

test "a worker refuses a page that the site doesn't have, before it accepts the work" {
  var worker = Worker { node: Node.new(1) }, network = List<Packet>()
  stamp = `{"job":{"name":"","origin":{"node":0}},"from":0,"to":1,"serial":0}`
  body = `{"visit":{"stamp":` + stamp + `,"page":63}}`
  with Console = FakeStdout.new() { expect worker.receive(body, edit network) fails }
  expect worker.node.outstanding() == [] and network == []
}
