// README.md's first example. The others are with the tests of their subjects.
import system { FakeLog, FakeStdout }
import termination { Job, Node }

fn main() {
  var nodes = [Node.new(0), Node.new(1)]
  crawl = Job.from_node("crawl", origin: 0)

  nodes[0].start(crawl)
  stamp = nodes[0].send_work(crawl, to: 1)  // Send the stamp along with your own message.
  var to_do = nodes[0].go_idle(crawl)       // Both nodes are idle, but work is in transit.
  for view in nodes[0].outstanding() { Console.print("{view}") }

  match nodes[1].receive_work(stamp) {
    :accepted(actions) => {
      Console.print("node 1 does the work")
      to_do.append(actions + nodes[1].go_idle(crawl))
    }
    :repeat(actions) | :called_off(actions) => to_do.append(actions)  // Drop the work.
  }

  while not to_do.is_empty() {
    match to_do.remove(0) {
      :send(control) => to_do.append(nodes[control.to].receive_control(control))
      :announce(job) => Console.print("{job.name} has finished")
      :stop(job) => Console.print("{job.name} was called off")
    }
  }
}

test "a crawl on two nodes" {
  var stdout = FakeStdout.new()
  code = with Console = edit stdout, Log = FakeLog.new() { main() }
  expect code == 0

  output = stdout.out.utf8_lossy()
  expect output == "crawl: idle, is owed 1 by node 1\nnode 1 does the work\ncrawl has finished\n"
  expect readme.contains(output.lines().map(line => "    {line}\n").join(""))
}

const readme: [u8] = embed "../README.md"
const this_file: [u8] = embed "readme.tests"
const restarts: [u8] = embed "restarts.tests"
const shared_node: [u8] = embed "shared_node.tests"

test "each example in README.md is one that's tested, word for word" {
  for at, example in readme.utf8_lossy().split_text("```\n").list() {
    if at % 2 == 0 { continue }
    code = example.trim_prefix("import scope/termination \{ Job, Node }\n")
    expect this_file.contains(code) or restarts.contains(code) or shared_node.contains(code)
  }
}
