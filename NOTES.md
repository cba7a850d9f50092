# Notes

## Open questions
SPEC.md leaves these open. Each has the answer that the package assumes.

- **What may the network do?** It may delay, reorder and repeat any message, but it delivers each at least once. A message that's lost for good, or a node that crashes, leaves its job unannounced.
- **Who hears the announcement?** One node: the origin, or node 0 for a job that starts everywhere.
- **What is "everywhere"?** Nodes 0 to n - 1, where n is part of the job's identity. Such a job can't run on a subset, or gain nodes.
- **Which false reports are refused?** Those that README.md lists, which contradict what the node itself knows. A forgery that fits its counts is believed.
- **Whose view of what's outstanding?** Each node's own. No node knows the whole state without more messages.
- **Should the package notice a restart?** It doesn't, and leaves it to the user to keep a restarted node out of old jobs. If a retry of work reaches one, the job can be announced while another node is busy. The alternative is to save a node's state, or to put a restart count in each message, which changes the wire form.
- **May a node give up on a job?** No. One that can never finish, after a crash or a repeat that came after `forget`, stays in memory and in the view for good. The alternative is a call that abandons it.
- **How does a user know that it's safe to `forget`?** Only from their own network's limits, and a late repeat of work is otherwise done twice. The alternative is to number each origin's jobs, so that a node can drop old ones and still know their messages.
- **Should a line of the view name the job's origin?** It gives only the name, so two jobs that share one look alike in print. The `job` field tells them apart.

## Rules that must always hold
1. A job is never announced while a node is busy with it, or some of its work is still on its way.
2. Once a job's work has ended and its control messages are delivered, it is announced.
3. No job is announced twice.
4. Nothing that happens in one job changes another job's counts.
5. A message that arrives twice counts once.
6. A report that's refused changes nothing, and no true report is refused.
7. After the announcement, the finish notices reach every node that took part, and then stop.
8. All of these hold when a node forgets a job as README.md allows, even while notices are on their way.

## Other rules
- `go_idle` on a node that's idle already, or has never met the job, does nothing.
- Work or the token may reach a node before it starts a job that starts everywhere. The work is accepted, and the token waits.
- After the announcement, a notice goes round the ring, or from each node of a tree to those that it sent work, so that they drop their counts. A notice is a control message, and not a second announcement.
- Starting a job twice at one node is refused, even after it has finished, until it's forgotten.
- `forget` refuses a job that's unfinished at that node, and does nothing for one that it has never met.
- Nodes that disagree about `node_count` are running different jobs, and neither is announced until all of its own nodes have started it.
- A node is listed as idle in a tree's job until the notice comes, even if it owes nothing and is owed nothing.
- In a line of the view, each control character or direction mark of the job's name prints as U+FFFD. `job.name` itself is unchanged.
