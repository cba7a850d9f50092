# Reviews

## 2027-01-07, after "Answer a retry of work with its acknowledgment"
**No bug found.**

### What I tried
I ran the demo, and did the rest from a separate program that added the package with `stet add`.

- 60,000 random runs of five jobs at once, with every message sent through its JSON and byte forms. Messages were reordered and repeated. A tree's work and acknowledgments were also lost, and senders retried as README.md says. Two runs in three allowed call-offs, and one in three allowed restarts. They included work that a node sends to itself, a ring of one, jobs that share a name, an empty name, a name with a NUL and a newline, and node ids up to 2^63 - 1. No job was announced early, twice or after being cut short, none stalled, no work was accepted twice, and no true report was refused.
- Three million damaged or truncated messages, made from ones with the largest serial and balance. None panicked the node that got it, and each view stayed on one line.
- A million pieces of work, received in reverse order and each repeated, with one peer or a million, and with ids spaced by powers of two: under 1 s. A million jobs at once, called off and forgotten: 1.3 s. A million finished jobs take 80 MB.

### Gaps for the owner to decide
I saw each of these happen. All but 5 and 6 are named in README.md or NOTES.md. In the trees, node 0 is the origin.

1. **A retry that arrives after `forget` is done a second time.** 0 sends work to 1 and retries it. The job finishes, 1 hears and forgets, and the retry arrives: it's `:accepted`. If 1 then sends work to 0, each try gets `:repeat([])`, so 1 would retry for ever, with the job in its view. Retries now make such repeats routine, and nothing tells a node when the last has come.
2. **A retry can get a job announced while a node is busy, if its receiver has lost its record.** 0 sends work to 1 and goes idle, and 1 sends work to 2, which stays busy. Then 1 either restarts without calling the job off, or calls it off and forgets it before its notices arrive. It accepts 0's retry and goes idle, and 0 announces. That's just the piece that a sender is told to keep retrying.
3. **A reused name, or a forged acknowledgment, gets a job announced with its work undone.** 0 finishes a job, forgets it and starts it again. Node 1, which hasn't forgotten, drops the new work as a repeat, and a copy of the old acknowledgment has 0 announce. A made-up acknowledgment of work in transit has it announce too.
4. **A crash can keep a call-off from a node that's up.** In the chain 0, 1, 2, node 1 restarts and calls off. Node 0 stops, but 2 keeps the job in its view, and its acknowledgment to 1 gets no answer. In a ring of three, the caller crashes after its notice to 1. Node 2 never hears, since a second `call_off` at 1 does nothing, and nor does the token's arrival there. Each time, node 2 needs a call of its own, and nothing tells it so.
5. **A restart changes a finished job to called off.** 0 announces a job, and restarts as README.md shows before it has forgotten it. It gets `:stop`, and `is_finished` is now false. Rule 9 of NOTES.md makes an exception only for `forget`.
6. **One stray job makes README.md's `restart` fail for all the others.** A job is to be saved before the first report about it, so a misdelivered message's job is saved too. With `Job.everywhere("r", 2)` among its old jobs, node 5's `restart` fails as `:not_a_member`, and returns no node. With a ring of more than 2^56 nodes, which a damaged message could name, it panics.
7. **One kind of repeat isn't acknowledged, though the ticket says that each is.** While 1 is busy with the work that brought it into the tree, a retry gets `:repeat([])`. I agree with NOTES.md that an acknowledgment there would break SPEC.md. The cost is that a sender can't tell a busy receiver from one that's down.

Outside the package, an `Action` or an `Arrival` can't be put in a string, so a user who logs them has to write that. Nothing promises otherwise.

### What's called proved
Each rule has a claim behind it, but README.md's words could mislead in four places, which the next commit mends:
- It opened with "any message delayed or repeated" and "any node forgetting the job", and ruled out the two together only after both lists (gap 1).
- It didn't say that a node that goes down is assumed to have sent its notices (gap 4).
- A node keeps its first ending only until it restarts (gap 5).
- It didn't say that work may need many retries, or that each one that comes to a stopped node brings another notice.

## 2027-01-07, a second look at the same code
**No bug found.** I looked where the review above didn't, and didn't go over what's called proved again.

### What I tried
`stet release` passes in a scratch clone. I did the rest from a separate program that imports the package.

- **Known answers, and mixed versions.** 60,000 crawls of random graphs on 1 to 7 nodes, with messages reordered and repeated. In two runs of three, each node ran today's version or an older one (f708cf9 or a5f9a8f), and they talked in the byte form. In the others, a tree's work and acknowledgments were lost and retried. Four more crawls each reached about 240,000 pages on 100 nodes. Each job was announced once, with just the reachable pages visited, and left every view.
- **Two tasks sharing one `Node`,** in 400 runs. See gap 8.
- **Every Unicode character in a job's name,** through the view and a stamp's JSON and byte forms. Each read back unchanged, and each control character and direction mark was replaced in the view.
- **Messages that look nearly right.** A missing or doubled field, two signals in one, a fractional serial, two messages joined, and a stamp's bytes read as a control message or the other way round: none is read.
- **A node that lives long.** Ten million jobs started, finished and forgotten, and twenty million pieces of work in one job, each took under 3 s and 15 MB. These took under 1 s each: two million refusals in a job with up to a million debts, a million views after a million debts or jobs had drained, and a million jobs that differ only in their origin or in the middle of a long name.

### More gaps for the owner to decide
I saw each of these happen. The numbers go on from those above, and node 0 is again the origin.

8. **Tasks that share a `Node` can get a job announced early.** 0 sends two pieces of work to 1, and goes idle. A task at 1 finishes the first, sees nothing queued or running, and waits on something before it calls `go_idle`. Meanwhile another task accepts the second. Node 0 then announces while that work is running, as it did in 33 of 200 runs with random waits. With the test and `go_idle` in one step, it did in none of 200. The late report is false, so no rule is broken, but README.md doesn't warn of this.
9. **A copy of a `Node` loses work without warning.** 0 starts a job, and two workers each get a copy of its `Node`, which the compiler allows. Each sends different work to 1, and the stamps are equal. The second piece gets `:repeat([])` and is dropped, and the job is announced with it undone. README.md only says that each node keeps one `Node`.
10. **Work that's been stamped can't be taken back.** 0 stamps work for 1, and can't reach it. Node 2 refuses that stamp. With a new stamp 2 does the work, but 0 is still owed 1 by node 1, so the job can only be called off. README.md says that a lost message stalls its job, but not what else it costs:
    - The receiver keeps a record of every later piece from that sender. With the first of twenty million missing, the run above took 562 MB.
    - In a ring, the token goes round until the job is called off. I stopped at 500,000 rounds, with the nodes' lines saying only "idle, balance 1" and "idle, balance 0".
11. **The view's lines hide a disagreement about the ring's size.** Node 0 starts `Job.everywhere("s", 3)`, node 1 starts `Job.everywhere("s", 2)`, and both go idle. Neither job ends, as NOTES.md says. Node 0 prints "s: idle, balance 0" and "s: not started, balance 0, holds the token", with nothing to say why there are two. A line leaves out the job's origin or size.
12. **A `Node` can't be saved.** It has no JSON or byte form, so even a planned restart, such as for an upgrade, has to call off every job that's under way there. A user can't pass the view to `json.encode` either, and so needs a type of their own to gather all the nodes' counts in one place.
