# termination
Detects that a job spread across many nodes, such as a crawl or a search, has finished. It isn't enough that every node looks idle, since a message on its way can wake one again.

Each node keeps one `Node`, and reports when it sends work, receives work and runs out of things to do. The reports return actions: control messages for you to deliver, and one announcement for each finished job. Any node may also call a job off. The package uses no network, clock or thread of its own.

A program that copies a `Node` doesn't build, since the copies would give different work the same stamp. For the same reason, give each worker that has a `Node` of its own a different id.

Add it with `stet add DIR scope/termination`, where DIR is this folder.

```
import scope/termination { Job, Node }

test "a crawl on two nodes" {
  var home = Node.new(0), helper = Node.new(1)
  crawl = Job.from_node("crawl", origin: 0)

  home.start(crawl)
  stamp = home.send_work(crawl, to: 1)  // Send the stamp along with your own message.
  expect home.go_idle(crawl) == []      // Both nodes are idle, but work is in transit.

  expect helper.receive_work(stamp) == :accepted([])
  [:send(ack)] = helper.go_idle(crawl) else panic("the helper owes an acknowledgment")
  expect home.receive_control(ack).has(:announce(crawl))
}
```

demo/main.stet is a whole program to start from. Build it with `stet build demo/main.stet -o crawl`, and run `./crawl`.

## Jobs
| Job | Who starts it | Who announces it | How |
|-|-|-|-|
| `Job.from_node(name, origin)` | The origin. Any node may then be sent its work. | The origin | A tree of unpaid acknowledgments (Dijkstra and Scholten) |
| `Job.everywhere(name, node_count)` | Each of the nodes 0 to `node_count - 1`, even one with nothing to do. There may be up to 1,000,000. | Node 0 | A counting token that goes round the nodes (Safra) |

## A node's calls
| Call | When to make it, and what it returns |
|-|-|
| `start(job)` | The job begins here. The node is then active in it. |
| `send_work(job, to)` | Before you send work, while the node is active in the job. Returns a `Stamp` to send with it. |
| `receive_work(stamp)` | Work has arrived. Returns `:accepted(actions)`, and the node is then active; `:repeat(actions)` for work that it has had before, which you drop; or `:called_off(actions)`, and you drop the work too. Do the actions in each case. |
| `go_idle(job)` | The node has nothing of this job queued or running. Returns actions. |
| `receive_control(control)` | A control message has arrived. Returns actions. |
| `call_off(job)` | The job should stop, as when a search has its answer or a node is lost. Returns actions. |
| `restore_finish(job)` | After a restart, for a job that you saved as finished at this node. Returns actions. |
| `outstanding()` | Lists the jobs that this node has met, and that have neither finished nor been called off here, in no set order: whether it's active, whom it owes and who owes it, or its balance and whether it holds the token. Each prints as a line. It takes time for each of those jobs and each unacknowledged message. |
| `is_finished(job)` | Says whether this node has announced the job, has heard that it was announced, or has restored that. |
| `is_called_off(job)` | Says whether this node has been told to stop the job. That doesn't count as finished. |
| `forget(job)` | Drops the small record that a node keeps of a job that has ended. A node that took part refuses until `is_finished(job)` or `is_called_off(job)`. |

An action is `:send(control)`, which you deliver to node `control.to`; `:announce(job)`; or `:stop(job)`, on which you drop the job's queued work. `Stamp` and `Control` can be written as JSON or as bytes.

## Tasks that share a node
**Accepting work and counting it as queued are one step, and so are finding nothing left and going idle.** If another task can run in the middle of either, the node may go idle while it has work, and the job may be announced early. The package can't tell. So keep the node and the count behind one port:

```
// `pieces` counts each job's work that's queued or running.
type Worker { node: Node, pieces: Map<Job, Int> = Map() }

// No other task runs during a call of this port, so each method is one step.
shared port Work = Worker { start, receive_work, finish_piece, send_work, receive_control }

// Starting a job counts as one piece of its work.
fn Worker.start(edit self, job: Job) fails Refusal {
  @node.start(job)
  @pieces.increment(job)
}

fn Worker.receive_work(edit self, stamp: Stamp) -> Arrival fails Refusal {
  arrival = @node.receive_work(stamp)
  if arrival is :accepted(_) { @pieces.increment(stamp.job) }
  arrival
}

// Call this once for each piece, when it's done or you've dropped it on `:stop`.
fn Worker.finish_piece(edit self, job: Job) -> List<Action> {
  @pieces[job] -= 1
  if @pieces[job] > 0 { return [] }
  @pieces.swap_remove(job)
  @node.go_idle(job)
}

fn Worker.send_work(edit self, job: Job, to: NodeId) -> Stamp fails Refusal {
  @node.send_work(job, to)
}

fn Worker.receive_control(edit self, control: Control) -> List<Action> fails Refusal {
  @node.receive_control(control)
}
```

Provide it around the tasks, as in `with Work = Worker { node: Node.new(id) } { … }`, and write `locked port` if they run on several cores. A task may wait as it likes between calls, so do the work and the actions there.

## Retrying work
In a job with one origin, you may retry work in place of its acknowledgment. Send it again, with the same stamp, until an acknowledgment of it arrives or the job ends at its sender. That's the control message from `stamp.to` to `stamp.from` whose `job` is `stamp.job` and whose `signal` is `:ack(stamp.serial)`. Tokens, finish notices and call-off notices still need retries of their own.

The receiver answers `:repeat`, with a copy of the acknowledgment for you to deliver. It has no actions in these cases:
- **The acknowledgment isn't due yet.** The work that brings a node into the tree is only acknowledged once that node is idle and all of its own work has been acknowledged. Any sooner, and the job could be announced while it's still running. That may take as long as the job does, so keep retrying, and don't take the silence for a crash.
- The job starts everywhere, and so has no acknowledgments.
- The node has the job as finished.

A node that has stopped answers `:called_off`. Older versions of this package don't acknowledge a repeat, so go on retrying acknowledgments until every node is upgraded.

## Calling a job off
Any node that the job may include can call it off, whether it's active, idle, yet to start or has never met the job. The call does nothing where the job has already finished or been called off.

The job stops at the caller, and at each node that gets a call-off notice, even one that has never met it. Each gets `:stop(job)` once and drops its counts, and the job leaves its view. From then on, work that arrives there is answered `:called_off`, with a notice for its sender unless that's the node itself. An acknowledgment or a token gets such a notice too. `start` and `send_work` are refused as `:called_off`, and going idle and notices of either kind do nothing.

**Who hears.** Once the notices are delivered, except to nodes that are down:
- In a job that starts everywhere, every node that's up has stopped. The caller returns a notice for each of the others, so its call takes time and memory in proportion to `node_count`. The largest ring takes about 180 MB, and 1 GB more for each 1,000 bytes of the job's name, so limit the size of the messages that you read.
- In a job with one origin, the origin has stopped if it's up. So has every node that's linked to a stopped one by work, sent in either direction, through nodes that are up. The sender of work that's still on its way may hear only once it has arrived.
- In either, so has each node whose work, acknowledgment or token has come to a stopped one, even one that has restarted.

**A node that's cut off, and sends nothing more, needs its own call.** A crash or a restart can cut it off, and it then hears only if one of its messages comes to a node that has stopped. An idle node that has been counted or has paid its debts sends none, and nor does one that's waiting for a node that's down.

**Nodes may differ on how a job ended.** If an idle node calls it off just as it really ends, it may still be announced. Each node keeps the ending that it learned first, unless it restarts without having saved a finish. So some have it as finished and others as called off. Every node that took part learns one of them, and an announcement still means that all the work was done.

A version of this package without `call_off` can't read a call-off notice, so upgrade every node before you use it. The other messages are unchanged.

## Restarting
After a restart, a node has to end its old jobs before it takes their messages. A new `Node` can't tell that a job is old, and if it accepts a retry of work, the job can be announced while other nodes are still busy. So save each `Job` durably before your first report about it, save that it has finished once `is_finished(job)`, keep both until you forget it, and restart like this:

```
// Do the actions, and only then take messages. `finished` has the old jobs whose finish you saved.
pub fn restart(id: NodeId, old_jobs: [Job], finished: Set<Job>) -> (Node, List<Action>) {
  var node = Node.new(id), actions = List<Action>()
  for job in old_jobs {
    {
      actions.append(if finished.has(job) { node.restore_finish(job) } else { node.call_off(job) })
    } catch _ {
      // A job that's refused came from a stray message. This node was never in it.
    }
  }

  (node, actions)
}
```

After `restore_finish`, the node treats the job just as it did after the finish. It announces nothing, so deal with `:announce` before you save the finish, or as part of that. It returns no actions, except that in a ring it returns its finish notice again, if it had one to send. It does nothing where the job has already finished.

- **A finish that wasn't saved still ends as called off,** even at the node that announced it.
- **A tree's finish notices aren't sent again.** If a node goes down before they have left, those that it sent work keep the job in their views, and need their own `call_off`.

## What's refused
These reports can't be true, and fail with a `Refusal`:
- A `start` at a node that isn't one of the job's origins, or has started it already.
- Work that's sent by an idle node, that comes to a tree's origin before it has started, or that's from the node itself and was never sent.
- A message that's addressed to another node, or is from or to a node outside the ring.
- A `start`, a `call_off`, a `restore_finish`, work or a control message of a ring that has more than 1,000,000 nodes. A tree's ids have no such limit.
- A `call_off` at a node outside the ring, or a call-off notice from the node itself.
- A `restore_finish` at a node outside the ring, or where the job is under way or has been called off.
- An acknowledgment of work that this node never sent to that peer, or in a ring.
- A token in a tree, or one that doesn't come from the node before this one, skips a round or differs from the one that's held. Node 0 only sends tokens that have counted nothing, from round 2 on.
- A finish notice that comes to the announcer, or to a node that's active or has yet to start. In a tree, one that comes to a node that owes or is owed, or that isn't from another node that sent it work. In a ring, one that isn't from the node before, or that comes before the token has counted all of this node's work.

A node can only judge by what it knows. One that has heard of the finish or has stopped has no counts left, so the only messages that it refuses are those with a wrong address, and a call-off notice from itself. One that keeps nothing of a job ignores its finish notices, unless the ring is too large. A forgery that fits the node's counts is believed, as is a forged call-off, so let only your own nodes send messages. A `restore_finish` is believed at a node that keeps nothing of the job.

## What you have to do
- **Deliver every message at least once,** even one that a node addresses to itself. Delays, reordering and repeats do no harm, so if in doubt, send it again. Only an acknowledgment may be lost, if you retry its work as shown above. Any other message that's lost for good, or a node that crashes, leaves its job unannounced, and in the view until you call it off.
- **If tasks share a node, keep the rule in "Tasks that share a node".**
- **Give each job a new name,** also after a node restarts. Otherwise a late message of the old job can get the new one announced early.
- **Have a restarted node restore each old job's finish, or else call it off,** before it takes their messages, as shown above.
- **Call `forget` only when no repeat of the job's messages can still arrive.** A node that has forgotten a job may take a late repeat of work or of a token for a new one. The work is then done twice, and the job may stay in that node's view for good. It refuses a repeat of an acknowledgment, and a retry of its own work that's still on its way to another node can bring one back. Only finish notices may safely come after `forget`, so once this node has heard, you needn't wait for the rest of them. If you can't rule out repeats, don't forget: a job that has finished or been called off takes roughly 100 bytes if its name is short.
- **If a job may have been called off, forget it only when none of its messages can still arrive,** not even for the first time, and don't start it afterward. Being told to stop isn't enough, since other nodes go on sending until they hear, and a stopped one answers this node's late messages with notices. Only your network's limits can tell you when that's over. After `forget`:
  - Late work is accepted and done, and may spread. It, or a late token, may leave the job in the view until you call it off again. If the work is a repeat, its acknowledgment can get the job announced although it was cut short.
  - A late call-off notice tells the node to stop, even if it had stopped before or had the job as finished. It goes no further, but leaves a record to forget again.
  - A late acknowledgment is refused, and so is late work at a tree's origin. A late finish notice does nothing.
- **Don't let the token starve the work.** While every node is idle and work is in transit, the token keeps going round. You may delay it as much as you like.

## What's proved
The proofs are in proved.stet and laws/. The first two lists are about a whole cluster running the real code, with events in any order, and with messages delayed or repeated. They cover a ring of any size that's allowed, a tree of up to a billion nodes, and four billion messages of each kind, and assume that:
- You report truthfully, you never reuse a job's name, and nobody forges a message.
- A node that restarts first restores each old job's finish or calls it off, as shown above. It only restores a finish that it really had.
- A node forgets a job only once it has heard of the finish or has stopped, and **none of the job's work, acknowledgments or tokens come to it afterward.** A late retry breaks this.

**While nobody calls the job off or restarts:**
- A job is never announced while a node is active in it or has yet to start it, or while its work is in transit. No node takes it for finished before it's announced.
- A job is never announced twice.
- Once its work has ended and its control messages are delivered, it has been announced. From the end of the work, a token needs at most three rounds. A tree needs the acknowledgments on their way, and at most one more for each node, not counting copies.
- In a job with one origin, lost acknowledgments can't stall it. Once its work has ended, it's announced if the senders keep retrying all unacknowledged work, and those retries and their answers get through. One piece may need many retries.
- Once the finish notices are delivered as well, every node that took part has heard, and the others keep nothing of the job. A ring needs at most one notice for each node but node 0, and a tree at most one for each piece of work.
- A node that has forgotten the job keeps nothing of it, even if more finish notices arrive.
- Each piece of work gets a new stamp, addressed as you asked. It's accepted when it first arrives, and never again.
- A repeat carries a copy of the work's acknowledgment if the node has already sent that and hasn't heard of the finish. Otherwise it carries nothing. A node in a tree holds back at most one acknowledgment, for the work that brought it in.
- No true report is refused, before the announcement or after it.

**When nodes may also call the job off, go down or restart:**
- If a node was busy or had yet to start when it stopped, or any work was dropped before being accepted, the job is never announced.
- It's still never announced early or twice, or taken for finished before it's announced. No true report is refused, apart from `start` and `send_work` at a node that has stopped.
- Once any node has stopped, each node below learns that the job was called off or has finished, if it gets every call-off notice that's meant for it. If a node goes down before its notices have left, their receivers may never hear.
  - Every node of a ring, and a tree's origin.
  - A node whose work, acknowledgment or token has come to a stopped one.
  - In a tree, each node that a stopped one had sent work to or accepted work from, unless the stopped one has restarted or had heard of the finish.
- If no node is down or has restarted, a call-off leaves none out: once all control messages are delivered, every node that took part has learned one of those two endings.
- The call-off notices run out once work, acknowledgments and tokens stop arriving. A notice leads to none of those, and to other notices only in a tree, the first time that its receiver stops. But work, an acknowledgment or a token that comes to a stopped node brings its sender a notice, even if it's a repeat.

**At each node, for any input:**
- A report about one job, even one that calls it off, changes no other job, and its answer depends on no other job.
- A report that's refused changes nothing, and nor does work that's answered `:repeat`.
- Each report under "What's refused" is refused, with the exceptions given there. So is forgetting a job that's under way at that node.
- A node keeps nothing of a ring that's too large. `call_off` and `restore_finish` never panic, and no other report does unless a count of messages overflows.
- No control message, even a forged one, makes a node skip an acknowledgment that it owes, or stop waiting for one that hasn't come, except a call-off notice that stops it.
- A `call_off` or a call-off notice that isn't refused stops a job that hasn't ended there, and nothing else does.
- Until it forgets the job or restarts, a node is told to stop at most once, and keeps only the ending that it learned first. After a restart, the jobs that it calls off count as called off there, even those whose finish wasn't saved.
- A `restore_finish` is refused only as "What's refused" says. Otherwise it leaves the node just as the finish did, and returns only what "Restarting" says. Until the node forgets the job or restarts, it stays finished, and no report about it returns any action, so it's never announced again.
- A node that has stopped answers as "Calling a job off" says. Until it forgets the job, it never acknowledges, passes the token or announces.

## What's only tested
The view that `outstanding` gives, and the JSON and byte forms. A random network in tests/network.tests runs several jobs at once, loses acknowledgments, lets nodes forget jobs, and compares each node's whole view with an observer's after every step. Another in tests/crashes.tests calls jobs off while nodes crash and restart, and sees that they leave the view.

The `restart` above is run by tests/restarts.tests, with saved jobs of every kind, and the `Worker` by tests/shared_node.tests, with tasks that overlap at random. test/copied_node.sh sees that the compiler refuses a program that copies a `Node`, and test/largest_ring.stet runs a ring of a million nodes.

These are checked at run time: counts can't overflow, which would take more than 2^56 messages, and a token whose balance is beyond 2^62 is refused.
