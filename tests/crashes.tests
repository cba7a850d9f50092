// Calls jobs off at random, over the network of tests/observer.tests, while nodes crash and
// restart. A job may never be announced here, and a node may send the same message many times. No
// node forgets a job, and no message is lost unless its receiver is down.
import random
import termination { Action, Control, Job, Node, Stamp }

import ./helpers { call_off_notice, cluster }
import ./observer { Observer }
import ./restarts { restart }

// One job, which nodes may stop.
type CrashingRun {
  observer: Observer,
  stopped: Set<Int> = Set(),
  down: Set<Int> = Set(),
  restarted: Set<Int> = Set(),
  // The nodes whose work, acknowledgment or token has come to a stopped one.
  turned_away: Set<Int> = Set(),
  // Whether some of the job's work will never be done.
  is_cut_short: Bool = false,
}

fn CrashingRun.new(job: Job, size: Size) -> CrashingRun {
  CrashingRun { observer: Observer(job, size) }
}

fn CrashingRun.has_learned(self, id: Int) -> Bool { @observer.finished.has(id) or @stopped.has(id) }

fn CrashingRun.perform(edit self, id: Int, actions: [Action]) {
  for action in actions {
    match action {
      :send(control) => {
        expect (control.signal is :called_off) == @stopped.has(id)
        @observer.send_control(id, control)
      }
      :announce(job) => {
        expect not @is_cut_short and not @has_learned(id)
        @observer.announce(id, job)
      }
      :stop(job) => {
        expect job == @observer.job and not @has_learned(id)
        @stopped.add(id)
        if @observer.stop(id) { @is_cut_short = true }
      }
    }
  }
}

fn CrashingRun.start(edit self, edit node: Node) {
  if @stopped.has(node.id) { expect node.start(@observer.job) fails :called_off }
  if @observer.start(node.id) { node.start(@observer.job) }
}

fn CrashingRun.send(edit self, edit node: Node, to: Int) {
  if @stopped.has(node.id) { expect node.send_work(@observer.job, to) fails :called_off }
  if not @observer.active.has(node.id) { return }
  stamp = node.send_work(@observer.job, to)
  @observer.send_work(node.id, to, stamp)
}

fn CrashingRun.go_idle(edit self, edit node: Node) {
  @observer.go_idle(node.id)
  actions = node.go_idle(@observer.job)
  if @has_learned(node.id) { expect actions == [] }
  @perform(node.id, actions)
}

fn CrashingRun.call_off(edit self, edit node: Node) {
  actions = node.call_off(@observer.job)
  if @has_learned(node.id) {
    expect actions == []
  } else {
    expect actions[0] == :stop(@observer.job)
  }

  @perform(node.id, actions)
}

// The node has lost all that it knew, except a finish that it had saved.
fn CrashingRun.restart(edit self, id: Int, is_saved: Bool, actions: [Action]) {
  if not is_saved {
    @restarted.add(id)
    @observer.finished.swap_remove(id)
    @stopped.swap_remove(id)
    expect actions[0] == :stop(@observer.job)
  }

  @perform(id, actions)
}

fn job_of(action: Action) -> Job {
  match action {
    :send(control) => control.job
    :announce(job) | :stop(job) => job
  }
}

// Restarts the node as README.md shows. It has saved most of its finishes.
fn restart_node(edit node: Node, edit runs: List<CrashingRun>, edit rng: random.Rng) {
  jobs = runs.map(run => run.observer.job)
  saved = Set.of(jobs.filter(job => node.is_finished(job) and rng.below(4) > 0))
  (restarted, actions) = restart(node.id, jobs, finished: saved)
  node = restarted
  for edit run in runs {
    job = run.observer.job
    run.restart(node.id, saved.has(job), actions.filter(action => job_of(action) == job))
  }
}

fn CrashingRun.receive(edit self, edit nodes: List<Node>, stamp: Stamp) {
  if @down.has(stamp.to) { return }
  if @stopped.has(stamp.to) { @turned_away.add(stamp.from) }
  is_first = @observer.deliver_work(stamp, is_dropped: @stopped.has(stamp.to))
  match nodes[stamp.to].receive_work(stamp) {
    :accepted(actions) => {
      expect is_first and not @has_learned(stamp.to)
      @perform(stamp.to, actions)
    }
    :repeat(actions) => {
      expect not is_first and not @stopped.has(stamp.to)
      @perform(stamp.to, actions)
    }
    :called_off(actions) => {
      expect @stopped.has(stamp.to) and actions.size == Int(stamp.from != stamp.to)
      if is_first { @is_cut_short = true }
      @perform(stamp.to, actions)
    }
  }
}

fn CrashingRun.deliver(edit self, edit nodes: List<Node>, control: Control) {
  _ = @observer.deliver_control(control)
  if @down.has(control.to) { return }
  is_turned_away = @stopped.has(control.to) and control.signal is :ack(_) | :token(_)
  if is_turned_away { @turned_away.add(control.from) }
  actions = nodes[control.to].receive_control(control)
  if is_turned_away and control.from != control.to {
    notice = call_off_notice(@observer.job, control.to, control.from)
    expect actions == [:send(notice)]
  } else if @has_learned(control.to) {
    expect actions == []
  } else if control.signal is :called_off {
    expect actions[0] == :stop(@observer.job)
  } else if control.signal is :finished {
    @observer.finished.add(control.to)
  }

  @perform(control.to, actions)
}

fn CrashingRun.step(edit self, edit nodes: List<Node>, id: Int, edit rng: random.Rng) {
  match @observer.draw_event(edit rng) {
    :start => @start(edit nodes[id])
    :send_to(to) => @send(edit nodes[id], to)
    :go_idle => @go_idle(edit nodes[id])
    :work(stamp) => @receive(edit nodes, stamp)
    :control(control) => @deliver(edit nodes, control)
    :nothing => {}
  }

  // A close finish would be rare by chance alone.
  if rng.below(if @observer.has_ended() { 15 } else { 150 }) == 0 { @call_off(edit nodes[id]) }
}

fn CrashingRun.check_nodes(self, nodes: [Node]) {
  expect not (@observer.is_announced and @is_cut_short)
  for node in nodes {
    expect node.is_finished(@observer.job) == @observer.finished.has(node.id)
    expect node.is_called_off(@observer.job) == @stopped.has(node.id)
    if @has_learned(node.id) {
      expect node.outstanding().all(view => view.job != @observer.job)
    }
  }
}

// Delivers what's on its way, and sees that those who should have heard have.
fn CrashingRun.wind_down(edit self, edit nodes: List<Node>, edit rng: random.Rng) {
  for stamp in @observer.in_transit.keys() { @receive(edit nodes, stamp) }

  // That's an acknowledgment and two notices for each work message, or four laps of the ring.
  for _ in 0..@observer.undelivered.size + 3 * @observer.work.size + 4 * nodes.size {
    if rng.choice(@observer.undelivered) is some(control) { @deliver(edit nodes, control) }
  }

  expect @observer.undelivered.is_empty()
  @check_nodes(nodes)
  if @stopped.is_empty() { return }
  for id in 0..nodes.size {
    must_hear = @observer.job.starts_at(id) or @turned_away.has(id)
    if must_hear and not @down.has(id) { expect @has_learned(id) }
  }

  for stamp in @observer.work {
    if @down.has(stamp.from) or @down.has(stamp.to) { continue }
    for (id, peer) in [(stamp.from, stamp.to), (stamp.to, stamp.from)] {
      if @stopped.has(id) and not @restarted.has(id) { expect @has_learned(peer) }
      if @down.is_empty() and @restarted.is_empty() { expect @has_learned(id) }
    }
  }
}

type ClusterSize = Size where 1 <= it <= 6

test "a job that's called off stops wherever it should, and never looks done" (
  seed: u64,
  size: ClusterSize,
) {
  var rng = random.new(seed), nodes = cluster(size)
  var runs: List<CrashingRun> = [
    CrashingRun(Job.from_node("a", 0), size),
    CrashingRun(Job.from_node("b", size - 1), size),
    CrashingRun(Job.everywhere("a", size), size),
  ]

  for _ in 0..rng.below(400) {
    id = rng.below(size)
    if runs[0].down.has(id) { continue }
    match rng.below(300) {
      0 => for edit run in runs { run.down.add(id) }
      1 => restart_node(edit nodes[id], edit runs, edit rng)
      // A restart after a finish would be rare by chance alone.
      2..=20 if runs.any(run => run.observer.finished.has(id)) =>
        restart_node(edit nodes[id], edit runs, edit rng)
      else => for edit run in runs { run.step(edit nodes, id, edit rng) }
    }

    for run in runs { run.check_nodes(nodes) }
  }

  for edit run in runs { run.wind_down(edit nodes, edit rng) }
}
