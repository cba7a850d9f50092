import system { FakeLog, FakeStdout }

test "each job is announced once, after all of its pages have been visited" {
  var stdout = FakeStdout.new()
  code = with Console = edit stdout, Log = FakeLog.new() { main() }
  expect code == 0

  output = stdout.out.utf8_lossy()
  (name, page_count) = each(("crawl", 8), ("sweep", 9))
  events = output.lines().filter(line => line.starts_with("worker") and line.contains(name))
  expect events.size == page_count + 1
  expect events.find_where(line => line.contains("announces")) == page_count
}

test "a worker acknowledges a retry, and doesn't visit its page again"
    with Console = FakeStdout.new() {
  crawl = Job.from_node("crawl", 0)
  var home = Node.new(0), worker = Worker { node: Node.new(1) }
  home.start(crawl)
  body = json.encode(Message.visit(Visit { stamp: home.send_work(crawl, 1), page: 7 }))

  var lost = List<Packet>(), network = List<Packet>()
  worker.receive(body, edit lost)
  worker.receive(body, edit network)
  expect lost.size == 1 and network == lost
  expect Console.out.utf8_lossy() == "worker 1 visits page 7 for crawl\n"
}

test "a worker refuses a page that the site doesn't have, before it accepts the work" {
  var worker = Worker { node: Node.new(1) }, network = List<Packet>()
  stamp = `{"job":{"name":"","origin":{"node":0}},"from":0,"to":1,"serial":0}`
  body = `{"visit":{"stamp":` + stamp + `,"page":63}}`
  with Console = FakeStdout.new() { expect worker.receive(body, edit network) fails }
  expect worker.node.outstanding() == [] and network == []
}
