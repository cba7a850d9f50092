// All that one node knows about one job. Trackers share nothing, which keeps jobs apart.
import ./messages { Action, Control, Job, NodeId, Refusal, Signal, Stamp }
import ./tree { Debt, Tree }

pub type Detector = tree(Tree) | finished

pub type Tracker {
  pub readonly job: Job,
  pub readonly node: NodeId,
  pub readonly has_started: Bool = false,
  pub readonly is_active: Bool = false,
  pub readonly sent: Map<NodeId, Int> = Map(),
  pub readonly detector: Detector,
}

pub fn Tracker.new(job: Job, node: NodeId) -> Tracker {
  Tracker { job, node, detector: :tree(Tree.new(job.origin == node)) }
}

// Whether nothing has happened that's worth remembering.
pub fn Tracker.is_blank(self) -> Bool { self == Tracker.new(@job, @node) }

pub fn Tracker.start(edit self) fails Refusal {
  if @job.origin != @node { fail :not_the_origin }
  if @has_started { fail :already_started }
  @has_started = true
  @is_active = true
}

pub fn Tracker.send_work(edit self, to: NodeId) -> Stamp fails Refusal {
  if not @is_active { fail :not_active }
  serial = @sent.get(to) else 0
  @sent[to] = serial + 1
  if edit @detector is :tree(tree) { tree.send_work(Debt { peer: to, serial }) }
  Stamp { job: @job, from: @node, to, serial }
}

pub fn Tracker.receive_work(edit self, stamp: Stamp) -> List<Action> fails Refusal {
  if stamp.to != @node { fail :wrong_node }
  if @job.origin == @node and not @has_started { fail :not_started }
  :tree(tree) = edit @detector else return []
  pays_now = tree.receive_work(Debt { peer: stamp.from, serial: stamp.serial })
  @is_active = true
  if pays_now { [@send(stamp.from, :ack(stamp.serial))] } else { [] }
}

pub fn Tracker.go_idle(edit self) -> List<Action> {
  @is_active = false
  @settle()
}

pub fn Tracker.receive_control(edit self, control: Control) -> List<Action> fails Refusal {
  if control.to != @node { fail :wrong_node }
  :ack(serial) = control.signal
  if edit @detector is :tree(tree) { tree.receive_ack(Debt { peer: control.from, serial }) }
  @settle()
}

// Lets the detector move on, if the node has nothing left to do.
fn Tracker.settle(edit self) -> List<Action> {
  if @is_active or (@job.origin == @node and not @has_started) { return [] }
  :tree(tree) = edit @detector else return []
  match tree.settle() {
    :wait => []
    :pay(debt) => [@send(debt.peer, :ack(debt.serial))]
    :finish => {
      @detector = :finished
      [:announce(@job)]
    }
  }
}

fn Tracker.send(self, to: NodeId, signal: Signal) -> Action {
  :send(Control { job: @job, from: @node, to, signal })
}
