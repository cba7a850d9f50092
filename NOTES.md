# Notes

## Open questions
SPEC.md leaves these open. Each has the answer that the package assumes.

- **Should a job's name have a limit?** It has none. Each call-off notice holds a copy of it, so calling off the largest ring takes about 180 MB, and 1 GB more for each 1,000 bytes of the name. README.md's restart holds all of its jobs' notices at once. So a saved ring that's near the limit and has a very long name, or many such rings, can still use up a node's memory, against rule 17. Closing that takes a limit on names, or another form for the actions.
- **What may the network do?** It may delay, reorder and repeat any message, but it delivers each at least once, except that it may lose an acknowledgment whose work is retried. Any other message that's lost for good, or a node that crashes, leaves its job unannounced, and in the view until it's called off.
- **Who hears the announcement?** One node: the origin, or node 0 for a job that starts everywhere.
- **What is "everywhere"?** Nodes 0 to n - 1, where n is part of the job's identity. Such a job can't run on a subset, or gain nodes.
- **Which false reports are refused?** Those that README.md lists, which contradict what the node itself knows. A forgery that fits its counts is believed.
- **Whose view of what's outstanding?** Each node's own. No node knows the whole state without more messages.

## Rules that must always hold
1. A job is never announced while a node is busy with it, or some of its work is still on its way.
2. Once a job's work has ended and its control messages are delivered, it is announced, unless it was called off.
3. No job is announced twice.
4. Nothing that happens in one job changes another job, and that includes calling it off.
5. A message that arrives twice counts once.
6. A report that's refused changes nothing. No true report is refused, except starting a job or sending its work at a node that has stopped.
7. After the announcement, every node that took part learns that the job has finished, or else that it was called off. Notices of both kinds run out.
8. Calling off never makes a job look done. If a node was busy with it or had yet to start it when it stopped, or any of its work was dropped before being accepted, it's never announced.
9. Until it forgets the job, a node is told to stop at most once, and keeps the ending that it learned first. It never has the job as both finished and called off. A restart keeps a finish only if it was saved and is restored. One that wasn't saved ends as called off, and each restart tells the node to stop again the jobs that it calls off.
10. A node that has stopped accepts none of the job's work, and never acknowledges, passes the token or announces.
11. Once the call-off notices are delivered to the nodes that are up, these have stopped if they're up, unless they learned of the finish first: every node of a ring, a tree's origin, and each node that's linked to a stopped one by work in either direction, unless a restart has cut that link.
12. All of these hold when a node forgets a job as README.md allows, even while finish notices are on their way.
13. A repeat is never accepted as new work, and changes nothing at the node that gets it.
14. In a job with one origin that nobody calls off, lost acknowledgments can't stall it: if each piece of work is retried until an acknowledgment of it arrives, the job is announced once its work has ended.
15. A program that copies a node doesn't build.
16. Rules 1 to 3 hold when tasks share a node as README.md shows: accepting work and counting it as queued are one step, and so are finding nothing left and going idle.
17. No saved job keeps a node from restarting, and no report panics because of a ring's size.
18. A node whose acknowledgment or token comes to a stopped one learns an ending once the notices are delivered, and the notices still run out.
19. A finish that's restored stays a finish, and is never announced again.

## Other rules
- In a job with one origin, a repeat of work carries one acknowledgment for its sender, equal to the first, unless that work holds the node in the tree. Such a piece gets no acknowledgment until it's due, and there's no message that only means "received". A repeat carries no actions in a job that starts everywhere, or at a node that has the job as finished.
- `go_idle` on a node that's idle already, or has never met the job, does nothing.
- Work or the token may reach a node before it starts a job that starts everywhere. The work is accepted, and the token waits.
- After the announcement, a notice goes round the ring, or from each node of a tree to those that it sent work, so that they drop their counts. A notice is a control message, and not a second announcement.
- Starting a job twice at one node is refused, even after it has finished, until it's forgotten.
- `forget` refuses a job that has neither finished nor been called off at that node, and does nothing for one that it has never met.
- A ring of more than 1,000,000 nodes is refused as `:ring_too_large`, unless the report is also misaddressed or made outside the ring. Its `Job` can still be made, and read from a message. Sending its work is refused as `:not_active`, and going idle in it or forgetting it does nothing.
- `restore_finish` is refused as `:not_finished` wherever the job is in the node's view, even if the node is idle, as `:called_off` where it has stopped, and as `:not_a_member` outside the ring.
- Nodes that disagree about `node_count` are running different jobs, and neither is announced until all of its own nodes have started it.
- A node is listed as idle in a tree's job until the notice comes, even if it owes nothing and is owed nothing.
- In a line of the view, each control character or direction mark of the job's name prints as U+FFFD. `job.name` itself is unchanged.
- `:stop` comes first in its list of actions, before the notices.
- The caller sends a call-off notice to every other node of a ring, or to a tree's origin. In a tree, each node that stops also sends one to those that it has sent work or accepted work from, except the one that told it.
- In a ring, a node that gets a call-off notice doesn't pass it on. If the caller crashes before its notices have left, a node hears only if its work or token comes to one that has stopped, and otherwise needs its own call.
- At a node that has stopped, `start` and `send_work` are refused as `:called_off`, even if another reason applies too. Misaddressed work is still refused as misaddressed.
- At a node that has stopped, a repeat of work is answered `:called_off` too, with a notice each time. Each repeat of an acknowledgment or a token gets a notice as well, and so does one that the job couldn't have sent, such as a token in a tree.
