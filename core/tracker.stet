// All that one node knows about one job. Trackers share nothing, which keeps jobs apart.
//
// This file has the reports of a job that's under way, and each ending has a part of its own.
part finishing, calling_off, tracker_specs

import ./ledger { Ledger }
import ./messages { Action, Arrival, Control, Job, NodeId, Refusal, Serial, Signal, Stamp, Token }
import ./ring { Ring, check_ring_size, next_in_ring, whole_ring }
import ./tree { Debt, Tree }

// A node keeps the ending that it learns first.
pub type Ending = finished | called_off

pub type Detector = tree(Tree) | ring(Ring) | ended(Ending)

pub type Tracker {
  pub readonly job: Job,
  pub readonly node: NodeId,
  pub readonly has_started: Bool = false,
  pub readonly is_active: Bool = false,
  pub readonly ledger: Ledger = Ledger.new(),
  pub readonly detector: Detector,
}
  // The detector is of the job's kind, and a tree's root is the job's origin. Once the job has
  // ended here, the node has no part left to play.
  claim match @detector {
    :tree(tree) => @job.origin is :node(origin) and (tree.place is :root) == (@node == origin)
    :ring(_) => @job.origin is :everywhere(_)
    :ended(_) => not @is_active and (@has_started or not @job.starts_at(@node))
  }

  claim if @has_started { @job.starts_at(@node) }

  // Every debt is for work that was sent, so an acknowledgment that pays one needs no other check.
  claim every debt: Debt {
    if @detector is :tree(tree) and tree.unpaid.has(debt) {
      @ledger.has_sent(debt.peer, debt.serial)
    }
  }

pub fn Tracker.new(job: Job, node: NodeId) -> Tracker {
  detector: Detector = match job.origin {
    :node(origin) => :tree(Tree.new(node == origin))
    :everywhere(node_count) => :ring(Ring.new(node == node_count - 1))
  }

  Tracker { job, node, detector }
}

// Once a job has ended, its tracker depends only on the ending, so it needn't be stored.
pub fn Tracker.ended(job: Job, node: NodeId, ending: Ending) -> Tracker {
  Tracker { job, node, has_started: job.starts_at(node), detector: :ended(ending) }
}

// Whether nothing has happened that's worth remembering.
pub fn Tracker.is_blank(self) -> Bool { self == Tracker.new(@job, @node) }

pub fn Tracker.ending(self) -> Ending? {
  if @detector is :ended(ending) { ending } else { none }
}

pub fn Tracker.is_finished(self) -> Bool { @detector is :ended(:finished) }

pub fn Tracker.is_called_off(self) -> Bool { @detector is :ended(:called_off) }

// Whether the node still has to start the job, and so may have work that nobody knows about.
pub fn Tracker.awaits_start(self) -> Bool { @job.starts_at(@node) and not @has_started }

pub fn Tracker.start(edit self) fails Refusal {
  if @is_called_off() { fail :called_off }
  if not @job.starts_at(@node) { fail :not_an_origin }
  check_ring_size(@job)
  if @has_started { fail :already_started }
  @has_started = true
  @is_active = true
}

pub fn Tracker.send_work(edit self, to: NodeId) -> Stamp fails Refusal {
  if @is_called_off() { fail :called_off }
  if not @job.includes(to) { fail :not_a_member }
  if not @is_active { fail :not_active }
  serial = @ledger.send(to)
  match edit @detector {
    :tree(tree) => tree.send_work(Debt { peer: to, serial })
    :ring(ring) => ring.send_work()
    :ended(_) => never
  }

  Stamp { job: @job, from: @node, to, serial }
}

pub fn Tracker.receive_work(edit self, stamp: Stamp) -> Arrival fails Refusal {
  @check_address(stamp.from, stamp.to)
  check_ring_size(@job)
  if @is_called_off() { return :called_off(@call_off_notices([stamp.from])) }

  // In a ring, work from a node that started early may well come before this node's own start.
  if @detector is :tree(_) and @awaits_start() { fail :not_started }

  // A job only finishes once all of its work has arrived.
  if @is_finished() or @ledger.has_received(stamp.from, stamp.serial) {
    return :repeat(@acknowledge_again(stamp))
  }

  if stamp.from == @node and not @ledger.has_sent(@node, stamp.serial) { fail :impossible_message }

  var pays_now = false
  match edit @detector {
    :tree(tree) => pays_now = tree.receive_work(Debt { peer: stamp.from, serial: stamp.serial })
    :ring(ring) => ring.receive_work()
    :ended(_) => never
  }

  @ledger.receive(stamp.from, stamp.serial)
  @is_active = true
  :accepted(if pays_now { [@send(stamp.from, :ack(stamp.serial))] } else { [] })
}

// The first acknowledgment may have been lost. But one that's still held back has to wait, or the
// job could be announced while this node, or one that it sent work, is busy.
fn Tracker.acknowledge_again(self, stamp: Stamp) -> List<Action> {
  :tree(tree) = @detector else return []
  if tree.holds_back(Debt { peer: stamp.from, serial: stamp.serial }) { return [] }
  [@send(stamp.from, :ack(stamp.serial))]
}

pub fn Tracker.go_idle(edit self) -> List<Action> {
  claim only_winds_down(old self, self, result), not @is_active

  @is_active = false
  @settle()
}

pub fn Tracker.receive_control(edit self, control: Control) -> List<Action> fails Refusal {
  claim if fails { identical(self, old self) }
  claim if succeeds and control.signal is not :called_off {
    only_winds_down(old self, self, result) and @is_active == old @is_active
  }

  claim if succeeds and control.signal is :called_off {
    stops_unless_ended(old self, self, control.from, result)
  }

  @check_address(control.from, control.to)
  check_ring_size(@job)
  match control.signal {
    :ack(serial) => @receive_ack(control.from, serial)
    :token(token) => @receive_token(control.from, token)
    :finished => @receive_finish_notice(control.from)
    :called_off => @receive_call_off_notice(control.from)
  }
}

fn Tracker.receive_ack(edit self, from: NodeId, serial: Serial) -> List<Action> fails Refusal {
  match edit @detector {
    :tree(tree) => tree.receive_ack(Debt { peer: from, serial }, @ledger)
    :ring(_) => fail :impossible_message
    :ended(_) => return @answer_late_sender(from)
  }

  @settle()
}

fn Tracker.receive_token(edit self, from: NodeId, token: Token) -> List<Action> fails Refusal {
  match edit @detector {
    :tree(_) => fail :impossible_message
    :ring(ring) => ring.receive_token(token, @job, from, to: @node)
    :ended(_) => return @answer_late_sender(from)
  }

  @settle()
}

// A crash or a restart may have kept a call-off from the sender of an acknowledgment or a token.
fn Tracker.answer_late_sender(self, sender: NodeId) -> List<Action> {
  if @is_called_off() { @call_off_notices([sender]) } else { [] }
}

// Dropping a tracker mustn't lose the counts of a job that may still be running.
pub fn Tracker.check_can_forget(self) fails Refusal {
  if @ending() is none and not @is_blank() { fail :not_finished }
}

fn Tracker.check_address(self, from: NodeId, to: NodeId) fails Refusal {
  if to != @node { fail :wrong_node }
  if not @job.includes(from) or not @job.includes(to) { fail :not_a_member }
}

// Lets the detector move on, if the node has nothing left to do.
fn Tracker.settle(edit self) -> List<Action> {
  if @is_active or @awaits_start() { return [] }
  match edit @detector {
    :tree(tree) => match tree.settle() {
      :wait => []
      :pay(debt) => [@send(debt.peer, :ack(debt.serial))]
      :finish => @announce()
    }
    :ring(ring) => match ring.settle(@node == 0) {
      :wait => []
      :pass(token) => [@send(next_in_ring(@job, @node), :token(token))]
      :finish => @announce()
    }
    :ended(_) => []
  }
}

fn Tracker.send(self, to: NodeId, signal: Signal) -> Action {
  :send(Control { job: @job, from: @node, to, signal })
}
