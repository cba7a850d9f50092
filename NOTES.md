# Notes

## Rules that must always hold
These hold for any user who keeps to "What you have to do" in README.md, including one whose tasks share a node, or who forgets a job while its finish notices are on their way.

1. A job is never announced while a node is busy with it, or some of its work is still on its way.
2. Once a job's work has ended and its control messages are delivered, it is announced, unless it was called off. In a job with one origin, that holds even if acknowledgments are lost, so long as each piece of work is retried until an acknowledgment of it arrives.
3. No job is announced twice.
4. Nothing that happens in one job changes another job, and that includes calling it off.
5. A message that arrives twice counts once. Until a node forgets the job, a repeat is never accepted there as new work, and changes nothing.
6. A report that's refused changes nothing. No true report is refused, except starting a job or sending its work at a node that has stopped.
7. Finish notices and call-off notices run out. Once they have been delivered to the nodes that are up, each of these nodes has learned that the job finished or that it was called off, if it's up:
   - After the announcement, every node that took part.
   - After a call-off, every node of a ring, a tree's origin, and each node that's linked to a stopped one by work in either direction, unless a restart has cut that link.
   - A node whose work, acknowledgment or token has come to a stopped one.

   The exception is a node that was to hear through one that went down before its notices had left. A restart doesn't send a tree's finish notices again, so such a node may need its own `call_off`.
8. Calling off never makes a job look done. A node that has stopped accepts none of the job's work, and never acknowledges, passes the token or announces. If a node was busy with the job or had yet to start it when it stopped, or any of its work was dropped before being accepted, it's never announced.
9. Until it forgets the job or restarts, a node is told to stop at most once, and keeps the ending that it learned first. It never has the job as both finished and called off. A finish that's saved and restored stays a finish, and is never announced again. Each restart calls off the node's other jobs, even one whose finish wasn't saved, and tells it to stop them again.
10. No saved job makes README.md's restart fail with a refusal, and no report panics because of a ring's size. The memory that calling a ring off takes is a limit that README.md gives.
11. A program that copies a node doesn't build.

## Other rules
- `go_idle` does nothing at a node that's idle already. Neither it nor `forget` does anything for a job that the node has never met.
- Work or the token may reach a node before it starts a job that starts everywhere. The work is accepted, and the token waits.
- A job that has finished at one of its origins is refused there as `:already_started`, until it's forgotten.
- Nodes that disagree about `node_count` are running different jobs, and neither is announced until all of its own nodes have started it.
- A ring that's too large is refused as `:ring_too_large`, unless the report is also misaddressed or made outside the ring. Sending its work is refused as `:not_active`. Making its `Job`, or reading that from a message, isn't refused.
- `restore_finish` is refused as `:not_finished` wherever the job is in the node's view, even if the node is idle, as `:called_off` where it has stopped, and as `:not_a_member` outside the ring.
- A finish notice goes round the ring, or from each node of a tree to those that it sent work. Until it comes, a tree's node is listed as idle, even if it owes nothing and is owed nothing.
- Each control character or direction mark of a job's name prints as U+FFFD in a line of the view, and only there.
- `:stop` comes first in its list of actions, before the call-off notices.
- In a tree, the caller sends a call-off notice to the origin. Each node that stops also sends one to those that it has sent work or accepted work from, except the one that told it. In a ring, a node that gets a call-off notice doesn't pass it on.
- At a node that has stopped, `:called_off` comes before any other reason to refuse `start` or `send_work`.
- A node that has stopped sends a call-off notice for each repeat of work, an acknowledgment or a token, and even for one that the job couldn't have sent, such as a token in a tree.
