# termination
This package detects that a job spread across many nodes, such as a crawl or a search, has finished. It isn't enough that every node looks idle, since a message on its way can wake one again.

Each node keeps one `Node`, and reports when it sends work, receives work and runs out of things to do. The reports return actions: control messages for you to deliver, and one announcement for each finished job. The package uses no network, clock or thread of its own.

## A first program
In your project, run `stet add DIR scope/termination`, where DIR is this folder. Put this in src/main.stet, and run it with `stet run`.

```
import scope/termination { Job, Node }

fn main() {
  var nodes = [Node.new(0), Node.new(1)]
  crawl = Job.from_node("crawl", origin: 0)

  nodes[0].start(crawl)
  stamp = nodes[0].send_work(crawl, to: 1)  // Send the stamp along with your own message.
  var to_do = nodes[0].go_idle(crawl)       // Both nodes are idle, but work is in transit.
  for view in nodes[0].outstanding() { Console.print("{view}") }

  match nodes[1].receive_work(stamp) {
    :accepted(actions) => {
      Console.print("node 1 does the work")
      to_do.append(actions + nodes[1].go_idle(crawl))
    }
    :repeat(actions) | :called_off(actions) => to_do.append(actions)  // Drop the work.
  }

  while not to_do.is_empty() {
    match to_do.remove(0) {
      :send(control) => to_do.append(nodes[control.to].receive_control(control))
      :announce(job) => Console.print("{job.name} has finished")
      :stop(job) => Console.print("{job.name} was called off")
    }
  }
}
```

It prints:

    crawl: idle, is owed 1 by node 1
    node 1 does the work
    crawl has finished

demo/main.stet is a fuller program to start from. In this folder, `stet run demo/main.stet` runs it.

## Jobs and calls
A job with one origin is a *tree*, and one that starts everywhere is a *ring*.

| Job | Who starts it | Who announces it | How |
|-|-|-|-|
| `Job.from_node(name, origin)` | The origin. Any node may then be sent its work. | The origin | A tree of unpaid acknowledgments (Dijkstra and Scholten) |
| `Job.everywhere(name, node_count)` | Each of the nodes 0 to `node_count - 1`, even one with nothing to do | Node 0 | A counting token that goes round the nodes (Safra) |

| Call | When to make it, and what it returns |
|-|-|
| `start(job)` | Call it when the job begins here. The node is then active in it. |
| `send_work(job, to)` | Call it before you send work, while the node is active. It returns a `Stamp` to send with the work. |
| `receive_work(stamp)` | Call it when work arrives. On `:accepted(actions)`, the node is active and you do the work. On `:repeat(actions)` or `:called_off(actions)`, drop the work. Always do the actions. |
| `go_idle(job)` | Call it when nothing of the job is queued or running here. It returns actions. |
| `receive_control(control)` | Call it when a control message arrives. It returns actions. |
| `call_off(job)` | Call it to stop the job, as when a search has its answer or a node is lost. It returns actions. |
| `restore_finish(job)` | Call it after a restart, for a job that you saved as finished here. It returns actions. |
| `outstanding()` | It returns the *view*: the jobs under way here, in no set order. Each prints as a line, which says whether the node is active, and whom it owes and who owes it, or its balance and whether it holds the token. |
| `is_finished(job)` | It says whether this node has announced the job, has heard of that, or has restored it. |
| `is_called_off(job)` | It says whether this node has been told to stop the job, which doesn't count as finished. |
| `forget(job)` | It drops the record of a job that has ended here, and is refused while the job is under way. |

An action is `:send(control)`, which you deliver to node `control.to`; `:announce(job)`; or `:stop(job)`, on which you drop the job's queued work. A control message is an acknowledgment, a token, a *finish notice*, which spreads the news of the announcement, or a *call-off notice*. `Stamp` and `Control` can be written as JSON or as bytes.

## What you have to do
- **Deliver every message at least once,** even one that a node addresses to itself. Delays, reordering and repeats do no harm. Only an acknowledgment may be lost, if you follow "Retrying work".
- **Give each `Node` its own id.** Otherwise different work gets the same stamp. For that reason, a program that copies a `Node` doesn't build.
- **Give each job a new name,** even after a restart. Otherwise a late message of the old job can get the new one announced early.
- **Let only your own nodes send messages.** A forged call-off notice is believed, and so is any forgery that fits the node's counts.
- **Don't let the token starve the work.** It keeps going round while every node is idle and work is in transit. You may delay it as much as you like.
- **If your tasks share a node, or your nodes restart or forget jobs,** follow those sections below.

## What's proved
The proofs are in proved.stet and laws/. The first two lists are about a whole cluster running the real code, with events in any order, and with messages delayed or repeated. They cover every ring that's allowed, a tree of up to a billion nodes, and four billion messages of each kind. They assume that you report truthfully and do all of the above. In particular, **no work, acknowledgment or token may come to a node that has forgotten its job.**

**While nobody calls the job off or restarts:**
- A job is never announced while a node is active in it or has yet to start it, or while its work is in transit. It's never announced twice, or taken for finished before it's announced.
- Once its work has ended and its control messages are delivered, it has been announced. From the end of the work, a token needs at most three rounds. A tree needs the acknowledgments on their way, and at most one more for each node, not counting copies.
- Every node that took part then hears, and the others keep nothing of the job. That takes at most one finish notice for each node of a ring but node 0, or for each piece of a tree's work. A late one doesn't bring a forgotten job back.
- Each piece of work gets a new stamp, addressed as you asked. It's accepted when it first arrives, and a repeat is answered as "Retrying work" says.
- Lost acknowledgments can't stall a tree, if the senders keep retrying all unacknowledged work, and those retries and their answers get through.
- No true report is refused.

**When nodes may also call the job off, go down or restart:**
- It's still never announced early or twice, or taken for finished too soon. No true report is refused, apart from `start` and `send_work` at a node that has stopped.
- If a node was busy or had yet to start when it stopped, or any work was dropped before being accepted, the job is never announced.
- Each node that's listed under "Who hears" learns an ending, if it gets every call-off notice that's meant for it. If no node is down or has restarted, so does every node that took part, once all control messages are delivered.
- The call-off notices run out once work, acknowledgments and tokens stop arriving.

**At each node, for any input:**
- A report about one job changes no other job, and its answer depends on no other job.
- Each report under "What's refused" is refused, with the exceptions given there. A report that's refused changes nothing, and nor does work that's answered `:repeat`.
- No report panics unless a count of messages overflows, and a node keeps nothing of a ring that's too large.
- No control message makes a node skip an acknowledgment that it owes, or stop waiting for one that hasn't come, except a call-off notice that stops it.
- A `call_off` or a call-off notice that isn't refused stops a job that hasn't ended there, and nothing else does.
- Until it forgets the job or restarts, a node is told to stop at most once, and keeps the ending that it learned first. Once stopped, it answers as "Calling a job off" says, and never acknowledges, passes the token or announces. Once finished, it returns no more actions.
- A `restore_finish` is refused only as "What's refused" says. Otherwise it leaves the node just as the finish did, and returns what "Restarting" says.

## What's only tested
The view and the messages' JSON and byte forms are only tested, and so are this page's examples, including `Worker` and `restart`. A random network runs several jobs at once, and compares each node's view with an observer's after every step. It also calls jobs off while nodes crash and restart. Scripts see that a program that copies a `Node` doesn't build, and run a ring of a million nodes.

To check it all, run `stet prove --thorough` and `stet test --thorough --scripts`.

## Limits
- **A crash, or a message that's lost for good, can stall its job,** which stays in the view until you call it off.
- **Stamped work can't be taken back or sent elsewhere.** If it never arrives, the job can only be called off, and meanwhile its receiver keeps a record of each later piece from that sender.
- **A `Node` can't be saved,** so even a planned restart calls off the jobs under way there.
- **A ring has at most 1,000,000 nodes,** and can't leave any out or gain more. A tree's ids have no such limit.
- **Calling a ring off takes time and memory for each of its nodes.** The largest takes about 180 MB, and 1 GB more for each 1,000 bytes of the job's name. `restart` needs that for all of its jobs at once. A name has no limit, so limit the size of the messages that you read.
- **The view has only what one node knows, and has no JSON form.** It takes time for each job under way and each unacknowledged message.
- **A line of the view leaves out the job's origin or size,** so two jobs with the same name can look alike.
- **A job that has ended takes roughly 100 bytes** until it's forgotten, if its name is short.
- **Counts are checked at run time.** Overflowing one would take more than 2^56 messages, and a token whose balance is beyond 2^62 is refused.

## Tasks that share a node
**Accepting work and counting it as queued are one step, and so are finding nothing left and going idle.** If another task can run in the middle of either, the job may be announced early, and the package can't tell. So keep the node and the count behind one port:

```
// `pieces` counts each job's work that's queued or running.
type Worker { node: Node, pieces: Map<Job, Int> = Map() }

// No other task runs during a call of this port, so each method is one step.
shared port Work = Worker { start, receive_work, finish_piece, send_work, receive_control }

// Starting a job counts as one piece of its work.
fn Worker.start(edit self, job: Job) fails Refusal {
  @node.start(job)
  @pieces.increment(job)
}

fn Worker.receive_work(edit self, stamp: Stamp) -> Arrival fails Refusal {
  arrival = @node.receive_work(stamp)
  if arrival is :accepted(_) { @pieces.increment(stamp.job) }
  arrival
}

// Call this once for each piece, when it's done or you've dropped it on `:stop`.
fn Worker.finish_piece(edit self, job: Job) -> List<Action> {
  @pieces[job] -= 1
  if @pieces[job] > 0 { return [] }
  @pieces.swap_remove(job)
  @node.go_idle(job)
}

fn Worker.send_work(edit self, job: Job, to: NodeId) -> Stamp fails Refusal {
  @node.send_work(job, to)
}

fn Worker.receive_control(edit self, control: Control) -> List<Action> fails Refusal {
  @node.receive_control(control)
}
```

Provide it around the tasks, as in `with Work = Worker { node: Node.new(id) } { … }`, and write `locked port` if they run on several cores. Do the work and the actions between calls, where a task may wait as it likes.

## Calling a job off
Any node that the job may include can call it off, even one that has never met it. The call does nothing where the job has already ended.

The job stops at the caller, and at each node that gets a call-off notice, even one that has never met it. Each gets `:stop(job)` once, and the job leaves its view. From then on, it answers work with `:called_off`, and returns a call-off notice for any other node that sends it work, an acknowledgment or a token. It refuses `start` and `send_work` as `:called_off`. Going idle does nothing there, and nor do notices of either kind.

**Who hears.** Once any node has stopped, each of these learns an ending, if it's up:
- Every node of a ring, and a tree's origin.
- A node whose work, acknowledgment or token has come to a stopped one.
- In a tree, each node that a stopped one had sent work to or accepted work from, unless the stopped one has restarted or had heard of the finish.

A restart, or a node that goes down before its notices have left, can keep the news from others. **A node that's cut off, and sends nothing more, needs its own call.** That can happen to an idle one, or one that's waiting for a node that's down.

**Nodes may differ on how a job ended.** If an idle node calls it off just as it really ends, it may still be announced, and each node keeps the ending that it learns first. An announcement still means that all the work was done.

## Restarting
A new `Node` can't tell that a job is old, and if it accepts a retry of work, the job can be announced while other nodes are still busy. So it has to end its old jobs before it takes their messages. Save each `Job` durably before your first report about it, save that it has finished once `is_finished(job)`, keep both until you forget it, and restart like this:

```
// Do the actions, and only then take messages. `finished` has the old jobs whose finish you saved.
pub fn restart(id: NodeId, old_jobs: [Job], finished: Set<Job>) -> (Node, List<Action>) {
  var node = Node.new(id), actions = List<Action>()
  for job in old_jobs {
    {
      actions.append(if finished.has(job) { node.restore_finish(job) } else { node.call_off(job) })
    } catch _ {
      // A job that's refused came from a stray message. This node was never in it.
    }
  }

  (node, actions)
}
```

After `restore_finish`, the node treats the job just as it did after the finish. The call announces nothing, so deal with `:announce` before you save the finish, or as part of that. Its only action is a ring's finish notice, if the node had one to send, and it does nothing where the job has already finished.

- **A finish that wasn't saved ends as called off,** even at the node that announced it.
- **A tree's finish notices aren't sent again.** If a node goes down before they have left, those that it sent work keep the job in their views, and need their own `call_off`.

## Retrying work
In a tree, you may retry work in place of its acknowledgment. Send it again, with the same stamp, until the job ends at its sender or an acknowledgment arrives. That's the job's control message from `stamp.to` to `stamp.from` whose `signal` is `:ack(stamp.serial)`. Other control messages still need retries of their own.

The receiver answers `:repeat`, with a copy of the acknowledgment if it has sent one and hasn't heard of the finish, and otherwise with no actions. The work that brings a node into the tree isn't acknowledged until that node is idle and all of its own work has been. That may take as long as the job does, so **keep retrying, and don't take the silence for a crash.**

## Forgetting a job
If you can't rule out a job's late messages, don't forget it.

**Forget a finished job only when no repeat of its messages can still arrive,** except of finish notices, which you needn't wait for. A retry of this node's own work that's still on its way counts, since it can bring an acknowledgment back.

**If a job may have been called off, forget it only when none of its messages can still arrive,** not even for the first time, and don't start it afterward. Being told to stop isn't enough, since other nodes go on sending until they hear, and stopped ones answer late messages. Only your network's limits can tell you when that's over.

If a message does come after `forget`:
- Work is accepted and done, perhaps twice, and may spread. It, or a token, may leave the job in the view until you call it off. If the work is a repeat, its acknowledgment can get the job announced although it was cut short.
- A call-off notice tells the node to stop, however the job had ended. It goes no further, but leaves a record to forget again.
- An acknowledgment is refused, and so is work at a tree's origin. A finish notice does nothing.

## What's refused
These reports can't be true, and fail with a `Refusal`:
- A `start` at a node that isn't one of the job's origins, or has started it already.
- Work that's sent by an idle node, that comes to a tree's origin before it has started, or that's from the node itself and was never sent.
- A message that's addressed to another node, or is from or to a node outside the ring.
- A `start`, a `call_off`, a `restore_finish`, work or a control message of a ring that's too large.
- A `call_off` at a node outside the ring, or a call-off notice from the node itself.
- A `restore_finish` at a node outside the ring, or where the job is under way or has been called off.
- An acknowledgment of work that this node never sent to that peer, or in a ring.
- A token in a tree, or one that doesn't come from the node before this one, skips a round or differs from the one that's held. Node 0 only sends tokens that have counted nothing, from round 2 on.
- A finish notice that comes to the announcer, or to a node that's active or has yet to start. In a tree, one that comes to a node that owes or is owed, or that isn't from another node that sent it work. In a ring, one that isn't from the node before, or that comes before the token has counted all of this node's work.

A node can only judge by what it knows. One that has finished or stopped refuses only messages with a wrong address, and a call-off notice from itself. One that keeps nothing of a job believes a `restore_finish` and ignores finish notices, unless the ring is too large.

## Upgrading
Older versions of this package don't acknowledge a repeat, so go on retrying acknowledgments until every node is upgraded. A version without `call_off` can't read a call-off notice, so upgrade every node before you use it. The other messages are the same in every version.
