// Runs several jobs at once over a network that delays, reorders and repeats messages, and holds
// the nodes to what an observer who sees everything knows. Nodes forget a job as soon as they like,
// even while its notices are on their way. In some jobs it also loses acknowledgments, and only a
// retry of the work brings one back.
import random
import termination {
  Action, Control, Counts, Job, Node, Outstanding, RingCounts, Stamp, TreeCounts,
}

import ./helpers { ack_of, cluster }

// What's really going on in one job. `alone` is a second cluster that only hears of this job.
type Run {
  job: Job,
  alone: List<Node>,
  is_lossy: Bool,
  to_start: Set<Int>,
  active: Set<Int> = Set(),
  work: List<Stamp> = [],
  in_transit: Set<Stamp> = Set(),
  controls: Set<Control> = Set(),
  undelivered: Set<Control> = Set(),
  // The undelivered acknowledgments that the network has no copy of.
  lost: Set<Control> = Set(),
  announcements: Int = 0,
  // The nodes that have started the job, or had its work or its token.
  met: Set<Int> = Set(),
  heard: Set<Int> = Set(),
  forgotten: Set<Int> = Set(),
}

fn Run.new(job: Job, size: Size, is_lossy: Bool = false) -> Run {
  starters: List<Int> = match job.origin {
    :node(origin) => [origin]
    :everywhere(node_count) => List.filled_by(node_count, id => id)
  }

  Run { job, alone: cluster(size), is_lossy, to_start: Set.of(starters) }
}

fn Run.has_ended(self) -> Bool {
  @to_start.is_empty() and @active.is_empty() and @in_transit.is_empty()
}

fn Run.start(edit self, edit nodes: List<Node>, id: Int) {
  if not @to_start.swap_remove(id) { return }
  nodes[id].start(@job)
  @alone[id].start(@job)
  @active.add(id)
  @met.add(id)
}

fn Run.send(edit self, edit nodes: List<Node>, from: Int, to: Int) {
  if not @active.has(from) {
    expect nodes[from].send_work(@job, to) fails :not_active
    return
  }

  stamp = nodes[from].send_work(@job, to)
  expect stamp == @alone[from].send_work(@job, to)
  expect stamp.from == from and stamp.to == to and not @work.has(stamp)
  @work.push(stamp)
  @in_transit.add(stamp)
}

fn Run.receive(edit self, edit nodes: List<Node>, stamp: Stamp) {
  // README.md rules this out.
  if @forgotten.has(stamp.to) and not @in_transit.has(stamp) { return }
  arrival = nodes[stamp.to].receive_work(stamp)
  expect arrival == @alone[stamp.to].receive_work(stamp)
  expect (arrival is :accepted(_)) == @in_transit.swap_remove(stamp)
  if arrival is :accepted(actions) {
    @active.add(stamp.to)
    @met.add(stamp.to)
    @perform(actions)
  } else if @controls.has(ack_of(stamp)) and not @heard.has(stamp.to) {
    expect arrival == :repeat([:send(ack_of(stamp))])
    @lost.swap_remove(ack_of(stamp))
  } else {
    expect arrival == :repeat([])
  }
}

// A sender can't tell what was lost, and so retries all work that it has no acknowledgment of.
fn Run.retry(edit self, edit nodes: List<Node>) {
  for stamp in copy @work {
    ack = ack_of(stamp)
    if not @controls.has(ack) or @undelivered.has(ack) { @receive(edit nodes, stamp) }
  }
}

fn Run.lose_any(edit self, edit rng: random.Rng) {
  if not @is_lossy { return }
  control = rng.choice(@undelivered.keys()) else return
  if control.signal is :ack(_) { @lost.add(control) }
}

fn Run.go_idle(edit self, edit nodes: List<Node>, id: Int) {
  @active.swap_remove(id)
  actions = nodes[id].go_idle(@job)
  expect actions == @alone[id].go_idle(@job)
  @perform(actions)
}

fn Run.deliver(edit self, edit nodes: List<Node>, control: Control) {
  if @lost.has(control) { return }

  // The only repeat that may come to a node that has forgotten the job is a notice.
  is_repeat = not @undelivered.swap_remove(control)
  if is_repeat and @forgotten.has(control.to) and control.signal is not :finished { return }

  actions = nodes[control.to].receive_control(control)
  expect actions == @alone[control.to].receive_control(control)
  if is_repeat { expect actions == [] }
  if control.signal is :finished { @heard.add(control.to) } else { @met.add(control.to) }
  @perform(actions)
}

fn Run.forget(edit self, edit nodes: List<Node>, id: Int) {
  if @met.has(id) and not @heard.has(id) {
    expect nodes[id].forget(@job) fails :not_finished
    return
  }

  nodes[id].forget(@job)
  @alone[id].forget(@job)
  if @heard.has(id) { @forgotten.add(id) }
}

fn Run.perform(edit self, actions: [Action]) {
  for action in actions {
    match action {
      :send(control) => {
        expect @controls.add(control)
        @undelivered.add(control)
      }
      :announce(job) => {
        expect job == @job and @has_ended()
        @announcements += 1
        expect @announcements == 1
        @heard.add(if job.origin is :node(origin) { origin } else { 0 })
      }
      :stop(_) => panic("nobody called the job off")
    }
  }
}

fn Run.step(edit self, edit nodes: List<Node>, edit rng: random.Rng) {
  @lose_any(edit rng)
  id = rng.below(nodes.size)
  match rng.below(13) {
    0 | 1 => @start(edit nodes, id)
    2 | 3 | 4 => @send(edit nodes, id, rng.below(nodes.size))
    5 => if rng.choice(@in_transit.keys()) is some(stamp) { @receive(edit nodes, stamp) }
    6 => if rng.choice(@work) is some(stamp) { @receive(edit nodes, stamp) }
    7 | 8 => @go_idle(edit nodes, id)
    9 => if rng.choice(@controls.keys()) is some(control) { @deliver(edit nodes, control) }
    10 => @forget(edit nodes, id)
    else => if rng.choice(@undelivered.keys()) is some(control) { @deliver(edit nodes, control) }
  }
}

fn Run.check_view(self, nodes: [Node]) {
  var balance = 0
  for node in nodes {
    view = node.outstanding().first_where(each_view => each_view.job == @job)
    expect view == @true_view(node.id)
    expect node.is_finished(@job) == (@heard.has(node.id) and not @forgotten.has(node.id))
    if view?.counts is some(:ring(ring)) { balance += ring.balance }
  }

  if @job.origin is :everywhere(_) and @announcements == 0 { expect balance == @in_transit.size }
}

// Works out a node's view from the messages alone.
fn Run.true_view(self, id: Int) -> Outstanding? {
  if not @met.has(id) or @heard.has(id) { return none }
  counts: Counts = match @job.origin {
    :node(_) => :tree(@true_debts(id))
    :everywhere(node_count) => :ring(@true_balance(id, is_first: id == node_count - 1))
  }

  Outstanding { job: @job, is_active: @active.has(id), awaits_start: @to_start.has(id), counts }
}

fn Run.true_debts(self, id: Int) -> TreeCounts {
  var counts = TreeCounts { parent: none, owed_by: Map() }
  for stamp in @work {
    Stamp { from, to, .. } = stamp
    ack = ack_of(stamp)
    is_acknowledged = @controls.has(ack)
    if from == id and (not is_acknowledged or @undelivered.has(ack)) {
      counts.owed_by.increment(to)
    }

    if to == id and not is_acknowledged and not @in_transit.has(stamp) {
      expect counts.parent is none
      counts.parent = from
    }
  }

  counts
}

fn Run.true_balance(self, id: Int, is_first: Bool) -> RingCounts {
  sent = @work.count(stamp => stamp.from == id)
  received = @work.count(stamp => stamp.to == id and not @in_transit.has(stamp))
  tokens = @controls.filter(control => control.signal is :token(_))
  arrivals = Int(is_first) + tokens.count(token => token.to == id and not @undelivered.has(token))
  rounds = tokens.count(token => token.from == id)
  RingCounts { balance: sent - received, holds_token: arrivals > rounds, rounds }
}

// Lets the work end, and then delivers each control message, while some nodes forget the job.
fn Run.wind_down(edit self, edit nodes: List<Node>, edit rng: random.Rng) {
  for id in 0..nodes.size { @start(edit nodes, id) }
  for stamp in @in_transit.keys() { @receive(edit nodes, stamp) }
  for id in @active.keys() { @go_idle(edit nodes, id) }

  // That's an acknowledgment and a notice for each work message, or four laps of the ring.
  var allowance = 2 * @work.size + 4 * nodes.size
  while rng.choice(@undelivered.keys()) is some(control) {
    expect allowance > 0
    allowance -= 1
    @lose_any(edit rng)
    if @lost.has(control) { @retry(edit nodes) }
    @deliver(edit nodes, control)
    expect not @undelivered.has(control)
    if rng.choice(@controls.keys()) is some(any_sent) { @deliver(edit nodes, any_sent) }
    @forget(edit nodes, rng.below(nodes.size))
    @check_view(nodes)
  }

  expect @announcements == 1 and @heard == @met
  expect nodes.all(node => node.outstanding().all(view => view.job != @job))
}

type ClusterSize = Size where 1 <= it <= 5

test "concurrent jobs are each announced once, after their work has ended" (
  seed: u64,
  size: ClusterSize,
) {
  var rng = random.new(seed), nodes = cluster(size)
  var runs: List<Run> = [
    Run(Job.from_node("a", 0), size),
    Run(Job.from_node(if size > 1 { "a" } else { "b" }, size - 1), size),
    Run(Job.from_node("lossy", 0), size, is_lossy: true),
    Run(Job.everywhere("a", size), size),
    Run(Job.everywhere("b", size), size),
  ]

  for _ in 0..rng.below(1000) {
    edit run = runs[rng.below(runs.size)]
    run.step(edit nodes, edit rng)
    run.check_view(nodes)
  }

  for edit run in runs { run.wind_down(edit nodes, edit rng) }

  // Every message may come once more, long after.
  for edit run in runs {
    for stamp in copy run.work { run.receive(edit nodes, stamp) }
    for control in run.controls.keys() { run.deliver(edit nodes, control) }
    expect run.undelivered.is_empty()
    run.check_view(nodes)
  }

  // In the end, every node can forget every job.
  for edit run in runs {
    for id in 0..size { run.forget(edit nodes, id) }
    run.check_view(nodes)
  }
}
