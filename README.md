# termination
Detects that a job spread across many nodes, such as a crawl or a search, has finished. It isn't enough that every node looks idle, since a message on its way can wake one again.

Each node keeps one `Node`, and reports when it sends work, receives work and runs out of things to do. The reports return actions: control messages for you to deliver, and one announcement for each finished job. The package uses no network, clock or thread of its own.

Add it with `stet add DIR scope/termination`, where DIR is this folder.

```
import scope/termination { Job, Node }

test "a crawl on two nodes" {
  var home = Node.new(0), helper = Node.new(1)
  crawl = Job.from_node("crawl", origin: 0)

  home.start(crawl)
  stamp = home.send_work(crawl, to: 1)  // Send the stamp along with your own message.
  expect home.go_idle(crawl) == []      // Both nodes are idle, but work is in transit.

  expect helper.receive_work(stamp) == :accepted([])
  [:send(ack)] = helper.go_idle(crawl) else panic("the helper owes an acknowledgment")
  expect home.receive_control(ack).has(:announce(crawl))
}
```

demo/main.stet is a whole program to start from. Build it with `stet build demo/main.stet -o crawl`, and run `./crawl`.

## Jobs
| Job | Who starts it | Who announces it | How |
|-|-|-|-|
| `Job.from_node(name, origin)` | The origin. Any node may then be sent its work. | The origin | A tree of unpaid acknowledgments (Dijkstra and Scholten) |
| `Job.everywhere(name, node_count)` | Each of the nodes 0 to `node_count - 1`, even one with nothing to do | Node 0 | A counting token that goes round the nodes (Safra) |

## A node's calls
| Call | When to make it, and what it returns |
|-|-|
| `start(job)` | The job begins here. The node is then active in it. |
| `send_work(job, to)` | Before you send work, while the node is active in the job. Returns a `Stamp` to send with it. |
| `receive_work(stamp)` | Work has arrived. Returns `:accepted(actions)`, and the node is then active, or `:repeat` for work that it has had before, which you drop. |
| `go_idle(job)` | The node has nothing of this job queued or running. Returns actions. |
| `receive_control(control)` | A control message has arrived. Returns actions. |
| `outstanding()` | Lists the unfinished jobs that this node has met, in no set order: whether it's active, whom it owes and who owes it, or its balance and whether it holds the token. Each prints as a line. It takes time for each unfinished job and each unacknowledged message. |
| `is_finished(job)` | Says whether this node has announced the job, or has heard that it was announced. |
| `forget(job)` | Drops the small record that a node keeps of a finished job. A node that took part refuses until `is_finished(job)`. |

An action is `:send(control)`, which you deliver to node `control.to`, or `:announce(job)`. `Stamp` and `Control` can be written as JSON or as bytes.

## What's refused
These reports can't be true, and fail with a `Refusal`:
- A `start` at a node that isn't one of the job's origins, or has started it already.
- Work that's sent by an idle node, that comes to a tree's origin before it has started, or that's from the node itself and was never sent.
- A message that's addressed to another node, or is from or to a node outside the ring.
- An acknowledgment of work that this node never sent to that peer, or in a ring.
- A token in a tree, or one that doesn't come from the node before this one, skips a round or differs from the one that's held. Node 0 only sends tokens that have counted nothing, from round 2 on.
- A finish notice that comes to the announcer, or to a node that's active or has yet to start. In a tree, one that comes to a node that owes or is owed, or that isn't from another node that sent it work. In a ring, one that isn't from the node before, or that comes before the token has counted all of this node's work.

A node can only judge by what it knows. One that has heard of the finish ignores any properly addressed message of that job, and one that keeps nothing of a job ignores its notices. A forgery that fits the node's counts is believed, so let only your own nodes send messages.

## What you have to do
- **Deliver every message at least once,** even one that a node addresses to itself. Delays, reordering and repeats do no harm, so if in doubt, send it again. A retry of work carries the same stamp, and isn't acknowledged again, so retry control messages too. A message that's lost for good, or a node that crashes, leaves its job unannounced.
- **Give each job a new name,** also after a node restarts. Otherwise a late message of the old job can get the new one announced early.
- **Keep a restarted node out of jobs from before.** A new `Node` can't tell that a job is old, so drop those messages yourself, including retries of work. If it accepts one, the job can be announced while other nodes are still busy.
- **Call `forget` only when no repeat of the job's messages can still arrive.** A node that has forgotten a job may take a late repeat of work or of a token for a new one. The work is then done twice, and the job may stay in that node's view for good. It refuses a repeat of an acknowledgment. Only finish notices may safely come after `forget`, so once this node has heard, you needn't wait for the rest of them. If you can't rule out repeats, don't forget: a finished job takes roughly 100 bytes if its name is short.
- **Don't let the token starve the work.** While every node is idle and work is in transit, the token keeps going round. You may delay it as much as you like.

## What's proved
proved.stet and laws/ have these of a whole cluster running the real code, for every order of events, with any message delayed or repeated, and with any node forgetting the job once it has heard of the finish:
- A job is never announced while a node is active in it or has yet to start it, or while its work is in transit. No node takes it for finished before it's announced.
- A job is never announced twice.
- Once its work has ended and its control messages are delivered, it has been announced. Those messages run out, too: a token needs at most three rounds, and a tree needs the acknowledgments on their way and at most one more for each node.
- Once the finish notices are delivered as well, every node that took part has heard, and the others keep nothing of the job. The notices run out: a ring needs at most one for each node but node 0, and a tree at most one for each work message.
- A node that has forgotten the job keeps nothing of it, even if more notices arrive.
- Each piece of work gets a new stamp, addressed as you asked. It's accepted when it first arrives, and never again.
- No true report is refused, before the announcement or after it.

Those cover up to a billion nodes and four billion messages of each kind. They assume that you report truthfully, that you don't start a job again, that no node restarts, and that nobody forges a message. They also assume that no repeat of work, an acknowledgment or a token comes to a node that has forgotten the job.

These are proved of each node, for any input:
- A report about one job changes no other job, and its answer depends on no other job.
- A report that's refused changes nothing.
- Each report under "What's refused" is refused, and so is forgetting a job that's unfinished at that node.
- No control message, even a forged one, makes a node drop a debt without its acknowledgment.

## What's only tested
The view that `outstanding` gives, and the JSON and byte forms. A random network in tests/network.tests runs several jobs at once, lets nodes forget them, and compares each node's whole view with an observer's after every step.

These are checked at run time: counts can't overflow, which would take more than 2^56 messages, and a token whose balance is beyond 2^62 is refused.
