// Three workers crawl a small site. Each page belongs to one worker, so following a link means
// sending work. The site is crawled twice at once: from its home page, and from everywhere.
//
// A list stands in for the network, which reorders messages and repeats some. In a real program,
// each Worker is a process of its own.
import json { Json }
import random
import termination { Action, Control, Job, Node, NodeId, Stamp }

const worker_count = 3

// The pages that each page links to. Nothing links to page 0 or page 8.
const links: List<List<Size>> = [[1, 2], [3, 4], [4, 5], [6], [6, 1], [7], [2], [], [7]]

data Visit { stamp: Stamp, page: Size } where page < links.size

type Message = visit(Visit) | control(Control)
Message is Json

data Packet { to: NodeId, body: Text }

type Worker { node: Node, seen: Set<(Job, Size)> = Set() }

fn Worker.start(edit self, job: Job, pages: [Size], edit network: List<Packet>) {
  @node.start(job)
  for page in pages { @visit(job, page, edit network) }
  @perform(@node.go_idle(job), edit network)
}

fn Worker.receive(edit self, body: Str, edit network: List<Packet>) {
  match json.decode<Message>(body) {
    :control(control) => @perform(@node.receive_control(control), edit network)
    :visit(visit) => match @node.receive_work(visit.stamp) {
      :repeat(actions) => @perform(actions, edit network)      // Drop it, and acknowledge it again.
      :called_off(actions) => @perform(actions, edit network)  // Drop it, and tell its sender.
      :accepted(actions) => {
        @perform(actions, edit network)
        @visit(visit.stamp.job, visit.page, edit network)

        // This worker does each piece of work as it comes. One that queues its work goes idle only
        // when it has nothing of this job queued or running.
        @perform(@node.go_idle(visit.stamp.job), edit network)
      }
    }
  }
}

fn Worker.visit(edit self, job: Job, page: Size, edit network: List<Packet>) {
  if not @seen.add((job, page)) { return }
  Console.print("worker {@node.id} visits page {page} for {job.name}")
  for link in links[page] {
    stamp = @node.send_work(job, link % worker_count)
    network.push(Packet {
      to: stamp.to,
      body: json.encode(Message.visit(Visit { stamp, page: link })),
    })
  }
}

fn Worker.perform(self, actions: [Action], edit network: List<Packet>) {
  for action in actions {
    match action {
      :send(control) =>
        network.push(Packet { to: control.to, body: json.encode(Message.control(control)) })
      :announce(job) => Console.print("worker {@node.id} announces that {job.name} has finished")
      // A worker that queues its work drops this job's here.
      :stop(job) => Console.print("worker {@node.id} stops {job.name}")
    }
  }
}

fn main() {
  var workers = List.filled_by(worker_count, id => Worker { node: Node.new(id) })
  var network = List<Packet>(), rng = random.new(1)

  workers[0].start(Job.from_node("crawl", origin: 0), [0], edit network)
  sweep = Job.everywhere("sweep", node_count: worker_count)
  workers[0].start(sweep, [0], edit network)
  workers[1].start(sweep, [], edit network)
  workers[2].start(sweep, [8], edit network)

  Console.print("every worker is idle, but messages are still on their way:")
  for worker in workers {
    for view in worker.node.outstanding() { Console.print("  worker {worker.node.id}, {view}") }
  }

  while not network.is_empty() {
    packet = network.swap_remove(rng.below(network.size))
    workers[packet.to].receive(packet.body, edit network)
    if rng.below(5) == 0 { network.push(packet) }
  }
}
