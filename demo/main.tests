import system { FakeLog, FakeStdout }

test "each job is announced once, after all of its pages have been visited" {
  var stdout = FakeStdout.new()
  code = with Console = edit stdout, Log = FakeLog.new() { main() }
  expect code == 0

  output = stdout.out.utf8_lossy()
  (name, page_count) = each(("crawl", 8), ("sweep", 9))
  events = output.lines().filter(line => line.starts_with("worker") and line.contains(name))
  expect events.size == page_count + 1
  expect events.find_where(line => line.contains("announces")) == page_count
}
