// Calls jobs off at random, over a network that delays, reorders and repeats messages, while nodes
// crash and restart. An observer who sees everything holds the nodes to the rules.
import random
import termination { Action, Control, Job, Node, Stamp }

import ./helpers { call_off_notice, cluster }
import ./restarts { restart }

// What's really going on in one job.
type Run {
  job: Job,
  to_start: Set<Int>,
  active: Set<Int> = Set(),
  work: List<Stamp> = [],
  in_transit: Set<Stamp> = Set(),
  controls: Set<Control> = Set(),
  undelivered: List<Control> = [],
  finished: Set<Int> = Set(),
  stopped: Set<Int> = Set(),
  down: Set<Int> = Set(),
  restarted: Set<Int> = Set(),
  // The nodes whose work, acknowledgment or token has come to a stopped one.
  turned_away: Set<Int> = Set(),
  is_announced: Bool = false,
  // Whether some of the job's work will never be done.
  is_cut_short: Bool = false,
}

fn Run.new(job: Job, size: Size) -> Run {
  Run { job, to_start: Set.of(List.filled_by(size, id => id).filter(id => job.starts_at(id))) }
}

fn Run.has_learned(self, id: Int) -> Bool { @finished.has(id) or @stopped.has(id) }

fn Run.perform(edit self, id: Int, actions: [Action]) {
  for action in actions {
    match action {
      :send(control) => {
        expect control.from == id and (control.signal is :called_off) == @stopped.has(id)
        @controls.add(control)
        @undelivered.push(control)
      }
      :announce(job) => {
        expect job == @job and not @is_announced and not @is_cut_short and not @has_learned(id)
        expect @to_start.is_empty() and @active.is_empty() and @in_transit.is_empty()
        @is_announced = true
        @finished.add(id)
      }
      :stop(job) => {
        expect job == @job and not @has_learned(id)
        @stopped.add(id)
        if @to_start.swap_remove(id) { @is_cut_short = true }
        if @active.swap_remove(id) { @is_cut_short = true }
      }
    }
  }
}

fn Run.start(edit self, edit node: Node) {
  if @stopped.has(node.id) { expect node.start(@job) fails :called_off }
  if not @to_start.swap_remove(node.id) { return }
  node.start(@job)
  @active.add(node.id)
}

fn Run.send(edit self, edit node: Node, to: Int) {
  if @stopped.has(node.id) { expect node.send_work(@job, to) fails :called_off }
  if not @active.has(node.id) { return }
  stamp = node.send_work(@job, to)
  @work.push(stamp)
  @in_transit.add(stamp)
}

fn Run.go_idle(edit self, edit node: Node) {
  @active.swap_remove(node.id)
  actions = node.go_idle(@job)
  if @has_learned(node.id) { expect actions == [] }
  @perform(node.id, actions)
}

fn Run.call_off(edit self, edit node: Node) {
  actions = node.call_off(@job)
  if @has_learned(node.id) { expect actions == [] } else { expect actions[0] == :stop(@job) }
  @perform(node.id, actions)
}

// The node has lost all that it knew, except a finish that it had saved.
fn Run.restart(edit self, id: Int, is_saved: Bool, actions: [Action]) {
  if not is_saved {
    @restarted.add(id)
    @finished.swap_remove(id)
    @stopped.swap_remove(id)
    expect actions[0] == :stop(@job)
  }

  @perform(id, actions)
}

fn job_of(action: Action) -> Job {
  match action {
    :send(control) => control.job
    :announce(job) | :stop(job) => job
  }
}

// Restarts the node as README.md shows. It has saved most of its finishes.
fn restart_node(edit node: Node, edit runs: List<Run>, edit rng: random.Rng) {
  jobs = runs.map(run => run.job)
  saved = Set.of(jobs.filter(job => node.is_finished(job) and rng.below(4) > 0))
  (restarted, actions) = restart(node.id, jobs, finished: saved)
  node = restarted
  for edit run in runs {
    run.restart(node.id, saved.has(run.job), actions.filter(action => job_of(action) == run.job))
  }
}

fn Run.receive(edit self, edit nodes: List<Node>, stamp: Stamp) {
  if @down.has(stamp.to) { return }
  if @stopped.has(stamp.to) { @turned_away.add(stamp.from) }
  is_first = @in_transit.swap_remove(stamp)
  match nodes[stamp.to].receive_work(stamp) {
    :accepted(actions) => {
      expect is_first and not @has_learned(stamp.to)
      @active.add(stamp.to)
      @perform(stamp.to, actions)
    }
    :repeat(actions) => {
      expect not is_first and not @stopped.has(stamp.to)
      @perform(stamp.to, actions)
    }
    :called_off(actions) => {
      expect @stopped.has(stamp.to) and actions.size == Int(stamp.from != stamp.to)
      if is_first { @is_cut_short = true }
      @perform(stamp.to, actions)
    }
  }
}

fn Run.deliver(edit self, edit nodes: List<Node>, control: Control) {
  if @down.has(control.to) { return }
  is_turned_away = @stopped.has(control.to) and control.signal is :ack(_) | :token(_)
  if is_turned_away { @turned_away.add(control.from) }
  actions = nodes[control.to].receive_control(control)
  if is_turned_away and control.from != control.to {
    notice = call_off_notice(@job, control.to, control.from)
    expect actions == [:send(notice)]
  } else if @has_learned(control.to) {
    expect actions == []
  } else if control.signal is :called_off {
    expect actions[0] == :stop(@job)
  } else if control.signal is :finished {
    @finished.add(control.to)
  }

  @perform(control.to, actions)
}

fn Run.deliver_any(edit self, edit nodes: List<Node>, edit rng: random.Rng) {
  if @undelivered.is_empty() { return }
  control = @undelivered.swap_remove(rng.below(@undelivered.size))
  @deliver(edit nodes, control)
}

fn Run.step(edit self, edit nodes: List<Node>, id: Int, edit rng: random.Rng) {
  match rng.below(12) {
    0 | 1 => @start(edit nodes[id])
    2 | 3 | 4 => @send(edit nodes[id], rng.below(nodes.size))
    5 => if rng.choice(@in_transit.keys()) is some(stamp) { @receive(edit nodes, stamp) }
    6 => if rng.choice(@work) is some(stamp) { @receive(edit nodes, stamp) }
    7 | 8 => @go_idle(edit nodes[id])
    9 => if rng.choice(@controls.keys()) is some(control) { @deliver(edit nodes, control) }
    else => @deliver_any(edit nodes, edit rng)
  }

  // A close finish would be rare by chance alone.
  has_ended = @to_start.is_empty() and @active.is_empty() and @in_transit.is_empty()
  if rng.below(if has_ended { 15 } else { 150 }) == 0 { @call_off(edit nodes[id]) }
}

fn Run.check_nodes(self, nodes: [Node]) {
  expect not (@is_announced and @is_cut_short)
  for node in nodes {
    expect node.is_finished(@job) == @finished.has(node.id)
    expect node.is_called_off(@job) == @stopped.has(node.id)
    if @has_learned(node.id) { expect node.outstanding().all(view => view.job != @job) }
  }
}

// Delivers what's on its way, and sees that those who should have heard have.
fn Run.wind_down(edit self, edit nodes: List<Node>, edit rng: random.Rng) {
  for stamp in @in_transit.keys() { @receive(edit nodes, stamp) }

  // That's an acknowledgment and two notices for each work message, or four laps of the ring.
  for _ in 0..@undelivered.size + 3 * @work.size + 4 * nodes.size {
    @deliver_any(edit nodes, edit rng)
  }

  expect @undelivered.is_empty()
  @check_nodes(nodes)
  if @stopped.is_empty() { return }
  for id in 0..nodes.size {
    must_hear = @job.starts_at(id) or @turned_away.has(id)
    if must_hear and not @down.has(id) { expect @has_learned(id) }
  }

  for stamp in @work {
    if @down.has(stamp.from) or @down.has(stamp.to) { continue }
    for (id, peer) in [(stamp.from, stamp.to), (stamp.to, stamp.from)] {
      if @stopped.has(id) and not @restarted.has(id) { expect @has_learned(peer) }
      if @down.is_empty() and @restarted.is_empty() { expect @has_learned(id) }
    }
  }
}

type ClusterSize = Size where 1 <= it <= 6

test "a job that's called off stops wherever it should, and never looks done" (
  seed: u64,
  size: ClusterSize,
) {
  var rng = random.new(seed), nodes = cluster(size)
  var runs: List<Run> = [
    Run(Job.from_node("a", 0), size),
    Run(Job.from_node("b", size - 1), size),
    Run(Job.everywhere("a", size), size),
  ]

  for _ in 0..rng.below(400) {
    id = rng.below(size)
    if runs[0].down.has(id) { continue }
    match rng.below(300) {
      0 => for edit run in runs { run.down.add(id) }
      1 => restart_node(edit nodes[id], edit runs, edit rng)
      // A restart after a finish would be rare by chance alone.
      2..=20 if runs.any(run => run.finished.has(id)) =>
        restart_node(edit nodes[id], edit runs, edit rng)
      else => for edit run in runs { run.step(edit nodes, id, edit rng) }
    }

    for run in runs { run.check_nodes(nodes) }
  }

  for edit run in runs { run.wind_down(edit nodes, edit rng) }
}
