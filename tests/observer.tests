// The random network of tests/network.tests and tests/crashes.tests, which delays, reorders and
// repeats messages, and its observer, who sees everything. It never asks a node what's going on.
import random
import termination { Control, Job, Stamp }

// What's really going on in one job.
pub type Observer {
  pub readonly job: Job,
  size: Size,
  pub readonly to_start: Set<Int>,
  pub readonly active: Set<Int> = Set(),
  // All the work that has been sent, and the part of it that has never arrived.
  pub readonly work: List<Stamp> = [],
  pub readonly in_transit: Set<Stamp> = Set(),
  // All the control messages that have been sent, and the copies that have yet to arrive. A message
  // that's sent twice has two copies.
  pub readonly controls: Set<Control> = Set(),
  pub readonly undelivered: List<Control> = [],
  pub readonly is_announced: Bool = false,
  // The nodes that have announced the job or heard of its finish.
  pub finished: Set<Int> = Set(),
}

pub fn Observer.new(job: Job, size: Size) -> Observer {
  starters: List<Int> = match job.origin {
    :node(origin) => [origin]
    :everywhere(node_count) => List.filled_by(node_count, id => id)
  }

  Observer { job, size, to_start: Set.of(starters) }
}

pub fn Observer.has_ended(self) -> Bool {
  @to_start.is_empty() and @active.is_empty() and @in_transit.is_empty()
}

// Either a node makes a report, or a message arrives.
pub type Event = start | send_to(Int) | go_idle | work(Stamp) | control(Control) | nothing

// A message is drawn from those on their way, or else from all that were ever sent.
pub fn Observer.draw_event(self, edit rng: random.Rng) -> Event {
  match rng.below(12) {
    0 | 1 => :start
    2 | 3 | 4 => :send_to(rng.below(@size))
    5 => :work(rng.choice(@in_transit.keys()) else return :nothing)
    6 => :work(rng.choice(@work) else return :nothing)
    7 | 8 => :go_idle
    9 => :control(rng.choice(@controls.keys()) else return :nothing)
    else => :control(rng.choice(@undelivered) else return :nothing)
  }
}

// Returns false if the node has no start to make.
pub fn Observer.start(edit self, id: Int) -> Bool {
  if not @to_start.swap_remove(id) { return false }
  @active.add(id)
  true
}

pub fn Observer.go_idle(edit self, id: Int) { @active.swap_remove(id) }

// Returns whether the node was busy or had yet to start.
pub fn Observer.stop(edit self, id: Int) -> Bool {
  had_to_start = @to_start.swap_remove(id)
  @active.swap_remove(id) or had_to_start
}

pub fn Observer.send_work(edit self, from: Int, to: Int, stamp: Stamp) {
  expect stamp.from == from and stamp.to == to and not @work.has(stamp)
  @work.push(stamp)
  @in_transit.add(stamp)
}

// Returns whether this is its first arrival, which makes the node busy unless it drops the work.
pub fn Observer.deliver_work(edit self, stamp: Stamp, is_dropped: Bool = false) -> Bool {
  is_first = @in_transit.swap_remove(stamp)
  if is_first and not is_dropped { @active.add(stamp.to) }
  is_first
}

pub fn Observer.send_control(edit self, from: Int, control: Control) {
  expect control.from == from
  @controls.add(control)
  @undelivered.push(control)
}

// Returns false if no copy was on its way, so that this is the network's own repeat.
pub fn Observer.deliver_control(edit self, control: Control) -> Bool {
  at = @undelivered.find(control) else return false
  @undelivered.swap_remove(at)
  true
}

pub fn Observer.announce(edit self, id: Int, job: Job) {
  expect job == @job and @has_ended() and not @is_announced
  expect id == if job.origin is :node(origin) { origin } else { 0 }
  @is_announced = true
  @finished.add(id)
}
