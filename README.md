# termination
Detects that a job spread across many nodes, such as a crawl or a search, has finished. It isn't enough that every node looks idle, since a message on its way can wake one again.

Each node keeps one `Node`, and reports when it sends work, receives work and runs out of things to do. The reports return actions: control messages for you to deliver, and one announcement for each finished job. The package uses no network, clock or thread of its own.

Add it with `stet add DIR scope/termination`, where DIR is this folder.

```
import scope/termination { Job, Node }

test "a crawl on two nodes" {
  var home = Node.new(0), helper = Node.new(1)
  crawl = Job.from_node("crawl", origin: 0)

  home.start(crawl)
  stamp = home.send_work(crawl, to: 1)  // Send the stamp along with your own message.
  expect home.go_idle(crawl) == []      // Both nodes are idle, but work is in transit.

  expect helper.receive_work(stamp) == :accepted([])
  [:send(ack)] = helper.go_idle(crawl) else panic("the helper owes an acknowledgment")
  expect home.receive_control(ack).has(:announce(crawl))
}
```

demo/main.stet is a whole program to start from. Build it with `stet build demo/main.stet -o crawl`, and run `./crawl`.

## Jobs
| Job | Who starts it | Who announces it | How |
|-|-|-|-|
| `Job.from_node(name, origin)` | The origin. Any node may then be sent its work. | The origin | A tree of unpaid acknowledgments (Dijkstra and Scholten) |
| `Job.everywhere(name, node_count)` | Each of the nodes 0 to `node_count - 1`, even one with nothing to do | Node 0 | A counting token that goes round the nodes (Safra) |

## A node's calls
| Call | When to make it, and what it returns |
|-|-|
| `start(job)` | The job begins here. The node is then active in it. |
| `send_work(job, to)` | Before you send work, while the node is active in the job. Returns a `Stamp` to send with it. |
| `receive_work(stamp)` | Work has arrived. Returns `:accepted(actions)`, and the node is then active, or `:repeat` for work that it has had before, which you drop. |
| `go_idle(job)` | The node has nothing of this job queued or running. Returns actions. |
| `receive_control(control)` | A control message has arrived. Returns actions. |
| `outstanding()` | Lists the unfinished jobs that this node has met: whether it's active, whom it owes and who owes it, or its balance and whether it holds the token. Each prints as a line. |
| `is_finished(job)` | Says whether this node has announced the job, or has heard that it was announced. |
| `forget(job)` | Drops the small record that a node keeps of a finished job. |

An action is `:send(control)`, which you deliver to node `control.to`, or `:announce(job)`. A report that can't be true, such as work sent by an idle node, fails with a `Refusal`. `Stamp` and `Control` can be written as JSON or as bytes.

## What you have to do
- **Deliver every message at least once,** even one that a node addresses to itself. Delays, reordering and repeats do no harm, so if in doubt, send it again. A retry of work carries the same stamp. A message that's lost for good, or a node that crashes, leaves its job unannounced.
- **Give each job a new name,** also after a node restarts. A restarted node must take no part in jobs from before.
- **Call `forget` only when no repeat of the job's messages can still arrive.** A node that has forgotten a job takes a late repeat for new work.
- **Don't let the token starve the work.** While every node is idle and work is in transit, the token keeps going round. You may delay it as much as you like.

## What's proved
proved.stet has these of a whole cluster running the real code, for every order of events, with any message delayed or repeated:
- A job is never announced while a node is active in it or has yet to start it, or while its work is in transit.
- A job is never announced twice.
- Once its work has ended and its control messages are delivered, it has been announced. Those messages run out, too: a token needs at most three rounds, and a tree needs the acknowledgments on their way and at most one more for each node.
- Work is accepted when it first arrives and never again, and no true report is refused before the announcement.

Those cover up to a billion nodes and four billion messages of each kind, in a job that no node has forgotten. They assume that you report truthfully, and that nobody forges a message. These two are proved of each node, for any input:
- A report about one job changes no other job, and its answer depends on no other job.
- A report that's refused changes nothing.

## What's only tested
The view that `outstanding` gives, that every node which took part hears of the finish, `is_finished` and `forget`, the refusal of false reports, and the JSON and byte forms. A random network in tests/network.tests also runs several jobs at once against an observer. Counts are checked for overflow at run time, which would take more than 2^56 messages.
