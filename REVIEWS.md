# Reviews

## 2027-01-07, after "Answer a retry of work with its acknowledgment"
**No bug found.**

### What I tried
I ran the demo, and did the rest from a separate program that added the package with `stet add`.

- 60,000 random runs of five jobs at once, with every message sent through its JSON and byte forms. Messages were reordered and repeated. A tree's work and acknowledgments were also lost, and senders retried as README.md says. Two runs in three allowed call-offs, and one in three allowed restarts. They included work that a node sends to itself, a ring of one, jobs that share a name, an empty name, a name with a NUL and a newline, and node ids up to 2^63 - 1. No job was announced early, twice or after being cut short, none stalled, no work was accepted twice, and no true report was refused.
- Three million damaged or truncated messages, made from ones with the largest serial and balance. None panicked the node that got it, and each view stayed on one line.
- A million pieces of work, received in reverse order and each repeated, with one peer or a million, and with ids spaced by powers of two: under 1 s. A million jobs at once, called off and forgotten: 1.3 s. A million finished jobs take 80 MB.

### Gaps for the owner to decide
I saw each of these happen. All but 5 and 6 are named in README.md or NOTES.md. In the trees, node 0 is the origin.

1. **A retry that arrives after `forget` is done a second time.** 0 sends work to 1 and retries it. The job finishes, 1 hears and forgets, and the retry arrives: it's `:accepted`. If 1 then sends work to 0, each try gets `:repeat([])`, so 1 would retry for ever, with the job in its view. Retries now make such repeats routine, and nothing tells a node when the last has come.
2. **A retry can get a job announced while a node is busy, if its receiver has lost its record.** 0 sends work to 1 and goes idle, and 1 sends work to 2, which stays busy. Then 1 either restarts without calling the job off, or calls it off and forgets it before its notices arrive. It accepts 0's retry and goes idle, and 0 announces. That's just the piece that a sender is told to keep retrying.
3. **A reused name, or a forged acknowledgment, gets a job announced with its work undone.** 0 finishes a job, forgets it and starts it again. Node 1, which hasn't forgotten, drops the new work as a repeat, and a copy of the old acknowledgment has 0 announce. A made-up acknowledgment of work in transit has it announce too.
4. **A crash can keep a call-off from a node that's up.** In the chain 0, 1, 2, node 1 restarts and calls off. Node 0 stops, but 2 keeps the job in its view, and its acknowledgment to 1 gets no answer. In a ring of three, the caller crashes after its notice to 1. Node 2 never hears, since a second `call_off` at 1 does nothing, and nor does the token's arrival there. Each time, node 2 needs a call of its own, and nothing tells it so.
5. **A restart changes a finished job to called off.** 0 announces a job, and restarts as README.md shows before it has forgotten it. It gets `:stop`, and `is_finished` is now false. Rule 9 of NOTES.md makes an exception only for `forget`.
6. **One stray job makes README.md's `restart` fail for all the others.** A job is to be saved before the first report about it, so a misdelivered message's job is saved too. With `Job.everywhere("r", 2)` among its old jobs, node 5's `restart` fails as `:not_a_member`, and returns no node. With a ring of more than 2^56 nodes, which a damaged message could name, it panics.
7. **One kind of repeat isn't acknowledged, though the ticket says that each is.** While 1 is busy with the work that brought it into the tree, a retry gets `:repeat([])`. I agree with NOTES.md that an acknowledgment there would break SPEC.md. The cost is that a sender can't tell a busy receiver from one that's down.

Outside the package, an `Action` or an `Arrival` can't be put in a string, so a user who logs them has to write that. Nothing promises otherwise.

### What's called proved
Each rule has a claim behind it, but README.md's words could mislead in four places, which the next commit mends:
- It opened with "any message delayed or repeated" and "any node forgetting the job", and ruled out the two together only after both lists (gap 1).
- It didn't say that a node that goes down is assumed to have sent its notices (gap 4).
- A node keeps its first ending only until it restarts (gap 5).
- It didn't say that work may need many retries, or that each one that comes to a stopped node brings another notice.
