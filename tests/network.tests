// Runs several jobs at once over the network of tests/observer.tests, and holds each node's whole
// view to what the observer knows. Nobody crashes or calls a job off, so each is announced.
// Nodes forget a job as soon as they like, even while its finish notices are on their way. In some
// jobs the network loses acknowledgments, and only a retry of the work brings one back.
import random
import termination {
  Action, Control, Counts, Job, Node, Outstanding, RingCounts, Stamp, TreeCounts,
}

import ./helpers { ack_of, cluster }
import ./observer { Observer }

// One job, which nodes may forget.
type ForgetfulRun {
  observer: Observer,
  // A second cluster, which only hears of this job, and has to give the same answers.
  alone: List<Node>,
  is_lossy: Bool,
  // The undelivered acknowledgments that the network has no copy of.
  lost: Set<Control> = Set(),
  // The nodes that have started the job, or had its work or its token.
  met: Set<Int> = Set(),
  forgotten: Set<Int> = Set(),
}

fn ForgetfulRun.new(job: Job, size: Size, is_lossy: Bool = false) -> ForgetfulRun {
  ForgetfulRun { observer: Observer(job, size), alone: cluster(size), is_lossy }
}

fn ForgetfulRun.start(edit self, edit nodes: List<Node>, id: Int) {
  if not @observer.start(id) { return }
  nodes[id].start(@observer.job)
  @alone[id].start(@observer.job)
  @met.add(id)
}

fn ForgetfulRun.send(edit self, edit nodes: List<Node>, from: Int, to: Int) {
  if not @observer.active.has(from) {
    expect nodes[from].send_work(@observer.job, to) fails :not_active
    return
  }

  stamp = nodes[from].send_work(@observer.job, to)
  expect stamp == @alone[from].send_work(@observer.job, to)
  @observer.send_work(from, to, stamp)
}

fn ForgetfulRun.receive(edit self, edit nodes: List<Node>, stamp: Stamp) {
  // README.md rules this out.
  if @forgotten.has(stamp.to) and not @observer.in_transit.has(stamp) { return }
  arrival = nodes[stamp.to].receive_work(stamp)
  expect arrival == @alone[stamp.to].receive_work(stamp)
  expect (arrival is :accepted(_)) == @observer.deliver_work(stamp)
  if arrival is :accepted(actions) {
    @met.add(stamp.to)
    @perform(stamp.to, actions)
  } else if @observer.controls.has(ack_of(stamp)) and not @observer.finished.has(stamp.to) {
    expect arrival == :repeat([:send(ack_of(stamp))])
    @lost.swap_remove(ack_of(stamp))
  } else {
    expect arrival == :repeat([])
  }
}

// A sender can't tell what was lost, and so retries all work that it has no acknowledgment of.
fn ForgetfulRun.retry(edit self, edit nodes: List<Node>) {
  for stamp in copy @observer.work {
    ack = ack_of(stamp)
    if not @observer.controls.has(ack) or @observer.undelivered.has(ack) {
      @receive(edit nodes, stamp)
    }
  }
}

fn ForgetfulRun.lose_any(edit self, edit rng: random.Rng) {
  if not @is_lossy { return }
  control = rng.choice(@observer.undelivered) else return
  if control.signal is :ack(_) { @lost.add(control) }
}

fn ForgetfulRun.go_idle(edit self, edit nodes: List<Node>, id: Int) {
  @observer.go_idle(id)
  actions = nodes[id].go_idle(@observer.job)
  expect actions == @alone[id].go_idle(@observer.job)
  @perform(id, actions)
}

fn ForgetfulRun.deliver(edit self, edit nodes: List<Node>, control: Control) {
  if @lost.has(control) { return }

  // The only repeat that may come to a node that has forgotten the job is a finish notice.
  is_repeat = not @observer.deliver_control(control)
  if is_repeat and @forgotten.has(control.to) and control.signal is not :finished { return }

  actions = nodes[control.to].receive_control(control)
  expect actions == @alone[control.to].receive_control(control)
  if is_repeat { expect actions == [] }
  if control.signal is :finished {
    @observer.finished.add(control.to)
  } else {
    @met.add(control.to)
  }

  @perform(control.to, actions)
}

fn ForgetfulRun.forget(edit self, edit nodes: List<Node>, id: Int) {
  if @met.has(id) and not @observer.finished.has(id) {
    expect nodes[id].forget(@observer.job) fails :not_finished
    return
  }

  nodes[id].forget(@observer.job)
  @alone[id].forget(@observer.job)
  if @observer.finished.has(id) { @forgotten.add(id) }
}

fn ForgetfulRun.perform(edit self, id: Int, actions: [Action]) {
  for action in actions {
    match action {
      :send(control) => {
        expect not @observer.controls.has(control)
        @observer.send_control(id, control)
      }
      :announce(job) => @observer.announce(id, job)
      :stop(_) => panic("nobody called the job off")
    }
  }
}

fn ForgetfulRun.step(edit self, edit nodes: List<Node>, edit rng: random.Rng) {
  @lose_any(edit rng)
  id = rng.below(nodes.size)
  if rng.below(13) == 0 { return @forget(edit nodes, id) }
  match @observer.draw_event(edit rng) {
    :start => @start(edit nodes, id)
    :send_to(to) => @send(edit nodes, id, to)
    :go_idle => @go_idle(edit nodes, id)
    :work(stamp) => @receive(edit nodes, stamp)
    :control(control) => @deliver(edit nodes, control)
    :nothing => {}
  }
}

fn ForgetfulRun.check_view(self, nodes: [Node]) {
  var balance = 0
  for node in nodes {
    view = node.outstanding().first_where(each_view => each_view.job == @observer.job)
    expect view == @true_view(node.id)
    expect node.is_finished(@observer.job)
      == (@observer.finished.has(node.id) and not @forgotten.has(node.id))
    if view?.counts is some(:ring(ring)) { balance += ring.balance }
  }

  if @observer.job.origin is :everywhere(_) and not @observer.is_announced {
    expect balance == @observer.in_transit.size
  }
}

// Works out a node's view from the messages alone.
fn ForgetfulRun.true_view(self, id: Int) -> Outstanding? {
  if not @met.has(id) or @observer.finished.has(id) { return none }
  counts: Counts = match @observer.job.origin {
    :node(_) => :tree(@true_debts(id))
    :everywhere(node_count) => :ring(@true_balance(id, is_first: id == node_count - 1))
  }

  Outstanding {
    job: @observer.job,
    is_active: @observer.active.has(id),
    awaits_start: @observer.to_start.has(id),
    counts,
  }
}

fn ForgetfulRun.true_debts(self, id: Int) -> TreeCounts {
  var counts = TreeCounts { parent: none, owed_by: Map() }
  for stamp in @observer.work {
    Stamp { from, to, .. } = stamp
    ack = ack_of(stamp)
    is_acknowledged = @observer.controls.has(ack)
    if from == id and (not is_acknowledged or @observer.undelivered.has(ack)) {
      counts.owed_by.increment(to)
    }

    if to == id and not is_acknowledged and not @observer.in_transit.has(stamp) {
      expect counts.parent is none
      counts.parent = from
    }
  }

  counts
}

fn ForgetfulRun.true_balance(self, id: Int, is_first: Bool) -> RingCounts {
  sent = @observer.work.count(stamp => stamp.from == id)
  received = @observer.work.count(stamp => stamp.to == id and not @observer.in_transit.has(stamp))
  tokens = @observer.controls.filter(control => control.signal is :token(_))
  arrivals =
    Int(is_first) + tokens.count(token => token.to == id and not @observer.undelivered.has(token))
  rounds = tokens.count(token => token.from == id)
  RingCounts { balance: sent - received, holds_token: arrivals > rounds, rounds }
}

// Lets the work end, and then delivers each control message, while some nodes forget the job.
fn ForgetfulRun.wind_down(edit self, edit nodes: List<Node>, edit rng: random.Rng) {
  for id in 0..nodes.size { @start(edit nodes, id) }
  for stamp in @observer.in_transit.keys() { @receive(edit nodes, stamp) }
  for id in @observer.active.keys() { @go_idle(edit nodes, id) }

  // That's an acknowledgment and a notice for each work message, or four laps of the ring.
  var allowance = 2 * @observer.work.size + 4 * nodes.size
  while rng.choice(@observer.undelivered) is some(control) {
    expect allowance > 0
    allowance -= 1
    @lose_any(edit rng)
    if @lost.has(control) { @retry(edit nodes) }
    @deliver(edit nodes, control)
    expect not @observer.undelivered.has(control)
    if rng.choice(@observer.controls.keys()) is some(any_sent) { @deliver(edit nodes, any_sent) }
    @forget(edit nodes, rng.below(nodes.size))
    @check_view(nodes)
  }

  expect @observer.is_announced and @observer.finished == @met
  expect nodes.all(node => node.outstanding().all(view => view.job != @observer.job))
}

type ClusterSize = Size where 1 <= it <= 5

test "concurrent jobs are each announced once, after their work has ended" (
  seed: u64,
  size: ClusterSize,
) {
  var rng = random.new(seed), nodes = cluster(size)
  var runs: List<ForgetfulRun> = [
    ForgetfulRun(Job.from_node("a", 0), size),
    ForgetfulRun(Job.from_node(if size > 1 { "a" } else { "b" }, size - 1), size),
    ForgetfulRun(Job.from_node("lossy", 0), size, is_lossy: true),
    ForgetfulRun(Job.everywhere("a", size), size),
    ForgetfulRun(Job.everywhere("b", size), size),
  ]

  for _ in 0..rng.below(1000) {
    edit run = runs[rng.below(runs.size)]
    run.step(edit nodes, edit rng)
    run.check_view(nodes)
  }

  for edit run in runs { run.wind_down(edit nodes, edit rng) }

  // Every message may come once more, long after.
  for edit run in runs {
    for stamp in copy run.observer.work { run.receive(edit nodes, stamp) }
    for control in run.observer.controls.keys() { run.deliver(edit nodes, control) }
    expect run.observer.undelivered.is_empty()
    run.check_view(nodes)
  }

  // In the end, every node can forget every job.
  for edit run in runs {
    for id in 0..size { run.forget(edit nodes, id) }
    run.check_view(nodes)
  }
}
