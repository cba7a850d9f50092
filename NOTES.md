# Notes

## Open questions
SPEC.md leaves these open. Each has the answer that the package assumes.

- **What may the network do?** It may delay, reorder and repeat any message, but it delivers each at least once. A message that's lost for good, or a node that crashes, leaves its job unannounced.
- **Who hears the announcement?** One node: the origin, or node 0 for a job that starts everywhere.
- **What is "everywhere"?** Nodes 0 to n - 1, where n is part of the job's identity. Such a job can't run on a subset, or gain nodes.
- **Whose view of what's outstanding?** Each node's own. No node knows the whole state without more messages.

## Rules that must always hold
1. A job is never announced while a node is busy with it, or some of its work is still on its way.
2. Once a job's work has ended and its control messages are delivered, it is announced.
3. No job is announced twice.
4. Nothing that happens in one job changes another job's counts.
5. A message that arrives twice counts once.
6. A report that's refused changes nothing.
