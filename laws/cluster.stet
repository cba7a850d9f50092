// A whole cluster that runs one job, made of the real trackers, a network and an observer.
//
// The network may deliver any message that was ever sent, at any time and any number of times. The
// one exception is README.md's: a node that has forgotten the job gets no repeats, except of a
// finish notice. The observer notes what's really going on from the events alone, whatever the
// trackers believe.
part books
part tree_debts
part ring_token
part progress
part finish_notices
part recruits
part retries
part call_offs
part who_stops

import ../core/messages { Action, Arrival, Control, Job, NodeId, Refusal, Stamp, Token }
import ../core/ring { Ring, max_balance }
import ../core/tracker { Tracker, spreads_the_finish }
import ../core/tree { Debt, Place }
import ./common { forget_job, is_too_large }

pub data Member {
  tracker: Tracker,
  must_start: Bool,
  is_busy: Bool = false,
  has_forgotten: Bool = false,
  // In a tree, the cluster's count of arrivals when this node last joined it.
  joined_at: Int = 0,
  // In a tree, the node whose work reached this one first, and how far that work had come.
  recruiter: NodeId? = none,
  hops: Int = 0,
}

pub data Cluster {
  job: Job,
  members: List<Member>,
  sent: Set<Stamp> = Set(),
  // The work that has been sent, and has never arrived.
  in_transit: Set<Stamp> = Set(),
  controls: Set<Control> = Set(),
  // The acknowledgments, tokens and finish notices that have been sent, and have never arrived.
  undelivered_controls: Set<Control> = Set(),
  announcements: Int = 0,
  arrivals: Int = 0,
  // In a ring, the newest token, and the node that holds it or will get it next.
  token: Token = Token { round: 1, balance: 0, is_quiet: true },
  token_at: NodeId,
}

// Every node that has to start has started, none is busy, and no work is in transit.
pub spec fn Cluster.has_ended(self) -> Bool {
  (every member in @members { not member.must_start and not member.is_busy })
    and every stamp: Stamp { not @in_transit.has(stamp) }
}

// Whether the job can run on a cluster of this size.
pub fn fits(job: Job, size: Int) -> Bool {
  match job.origin {
    :node(origin) => origin < size
    :everywhere(node_count) => node_count == size and not is_too_large(job)
  }
}

pub fn Cluster.new(job: Job, size: Size) -> Cluster {
  require fits(job, size)
  claim result.job == job and result.members.size == size and result.announcements == 0
  claim result.is_running() and result.has_a_history() and result.acks_are_sent()

  var members = List<Member>()
  for id in 0..size {
    invariant members.size == id
    invariant every i, member in members { is_new(member, job, i) }

    must_start = if job.origin is :node(origin) { id == origin } else { true }
    members.push(Member { tracker: Tracker.new(job, id), must_start })
  }

  Cluster { job, members, token_at: size - 1 }
}

spec fn is_new(member: Member, job: Job, id: NodeId) -> Bool {
  identical(member.tracker, Tracker.new(job, id))
    and not member.is_busy
    and not member.has_forgotten
    and member.joined_at == 0
    and member.recruiter is none
    and member.hops == 0
    and member.must_start == job.starts_at(id)
}

// All that's known of a job that hasn't been announced.
spec fn Cluster.is_running(self) -> Bool {
  @announcements == 0
    and @is_wired()
    and @books_agree()
    and if @job.origin is :node(_) { @is_a_tree() } else { @is_a_ring() }
}

pub spec fn Cluster.is_sound(self) -> Bool {
  (@is_running() or @is_over()) and @has_a_history() and @acks_are_sent()
}

// If the work has ended and the job hasn't been announced, a control message is on its way.
pub proof fn never_stalls(cluster: Cluster) {
  require cluster.is_sound(), cluster.has_ended(), cluster.announcements == 0
  claim not cluster.undelivered_controls.is_empty()

  if cluster.job.origin is :node(origin) {
    reaches_an_ack(cluster, origin)
  } else {
    prove cluster.undelivered_controls.has(cluster.token_message())
  }
}

pub type Event =
  | start(NodeId)
  | send_work(NodeId, NodeId)
  | deliver_work(Stamp)
  | go_idle(NodeId)
  | deliver_control(Control)
  | forget(NodeId)

// The node where it happens.
pub fn Event.node(self) -> NodeId {
  match self {
    :start(id) | :send_work(id, _) | :go_idle(id) | :forget(id) => id
    :deliver_work(stamp) => stamp.to
    :deliver_control(control) => control.to
  }
}

// No other node has changed, or has sent or received work. This one hasn't lost the news.
pub spec fn happens_at(id: NodeId, before: Cluster, after: Cluster) -> Bool {
  after.job == before.job
    and after.members.size == before.members.size
    and (every other, member in before.members {
      (other == id or identical(after.members[other], member))
        and if has_heard(member) { has_heard(after.members[other]) }
    })
    and every stamp: Stamp {
      (if after.sent.has(stamp) != before.sent.has(stamp) {
        stamp.from == id and after.in_transit.has(stamp)
      }) and if before.in_transit.has(stamp) { stamp.to == id or after.in_transit.has(stamp) }
    }
}

fn Cluster.has_forgotten(self, id: NodeId) -> Bool {
  id < @members.size and @members[id].has_forgotten
}

fn Cluster.work_may_arrive(self, stamp: Stamp) -> Bool {
  @sent.has(stamp) and (@in_transit.has(stamp) or not @has_forgotten(stamp.to))
}

fn Cluster.control_may_arrive(self, control: Control) -> Bool {
  @controls.has(control)
    and (@undelivered_controls.has(control)
      or control.signal is :finished
      or not @has_forgotten(control.to))
}

pub fn Cluster.is_first_delivery(self, event: Event) -> Bool {
  event is :deliver_control(control) and @undelivered_controls.has(control)
}

// Makes the event happen, unless it's impossible, as it is for a message that nobody sent to
// arrive.
pub fn Cluster.step(edit self, event: Event) fails Refusal {
  proved require @is_sound()
  claim @is_sound(), @announcements >= old @announcements
  claim happens_at(event.node(), old self, self)
  claim comes_nearer(old self, self, Int((old self).is_first_delivery(event)))
  claim if old @announcements > 0 {
    resends_nothing(old self, self)
      and if event is :deliver_control(control) and (old @undelivered_controls).has(control) {
        @is_finish_notice(control) and @has_arrived(control)
      }
  }

  // No true report is refused, before the announcement or after it.
  claim succeeds

  size = @members.size
  match event {
    :start(id) => if id < size and @members[id].must_start { @start(id) }
    :send_work(from, to) => if from < size and to < size and @members[from].is_busy {
      _ = @send_work(from, to)
    }
    :deliver_work(stamp) => if @work_may_arrive(stamp) { _ = @deliver_work(stamp) }
    :go_idle(id) => if id < size { @go_idle(id) }
    :deliver_control(control) => if @control_may_arrive(control) {
      if @announcements > 0 {
        @deliver_late_control(control)
      } else if @job.origin is :node(_) {
        @deliver_ack(control)
      } else {
        @deliver_token(control)
      }

      proof controls_go_to_recruits(old self, control)
    }
    :forget(id) => if id < size and @members[id].tracker.is_finished() { @forget(id) }
  }
}

fn Cluster.start(edit self, id: NodeId) fails Refusal {
  proved require @is_running()
    and @has_a_history()
    and id < @members.size
    and @members[id].must_start
  claim succeeds, @is_running(), @has_a_history(), keeps_paying(old self, self)

  edit member = @members[id]
  member.tracker.start()
  member.must_start = false
  member.is_busy = true
}

fn Cluster.send_work(edit self, from: NodeId, to: NodeId) -> Stamp fails Refusal {
  proved require @is_running()
    and @has_a_history()
    and from < @members.size
    and to < @members.size
    and @members[from].is_busy
  claim succeeds, @is_running(), @has_a_history(), keeps_paying(old self, self)

  // The observer knows work only by its stamp. So that has to be for the node that was asked for,
  // and one that no other work has had.
  claim if succeeds {
    result.job == @job and result.from == from and result.to == to
  }

  claim if succeeds { not (old @sent).has(result) and @in_transit.has(result) }

  stamp = @members[from].tracker.send_work(to)
  @sent.add(stamp)
  @in_transit.add(stamp)

  // The proof takes each kind of job by itself.
  prove @is_wired()
  prove @books_agree()
  proof if @job.origin is :node(_) {
    prove @has_one_root()
    prove @transit_is_unpaid()
    prove @children_are_unpaid()
    prove @acks_are_earned()
    prove @no_debt_is_lost()
    prove @is_a_tree()
  } else {
    prove @has_one_token()
    prove @other_tokens_are_stale()
    prove @balances_add_up()
    prove @token_is_not_fooled()
    prove @is_a_ring()
  }

  stamp
}

fn Cluster.deliver_work(edit self, stamp: Stamp) -> Arrival fails Refusal {
  proved require @is_sound() and @work_may_arrive(stamp)
  claim succeeds,
    if old @announcements == 0 {
      @is_running()
    } else {
      @is_over() and resends_nothing(old self, self)
    }

  claim @has_a_history(), @acks_are_sent()

  // Work is accepted the first time that it arrives, and never again.
  claim if succeeds { (result is :accepted(_)) == (old @in_transit).has(stamp) }
  claim comes_nearer(old self, self, 0)

  // A repeat changes nothing, and at most sends a copy of a message that has been sent before. The
  // network may deliver that at any time anyway, so there's nothing to perform.
  claim if succeeds and not (old @in_transit).has(stamp) {
    identical(self, old self)
      and result is :repeat(actions)
      and if @controls.has(ack_of(stamp)) and not has_heard(@members[stamp.to]) {
        actions == [:send(ack_of(stamp))]
      } else {
        actions.is_empty()
      }
  }

  was_outside = @members[stamp.to].tracker.detector is :tree(tree) and tree.place is :outside
  arrival = @members[stamp.to].tracker.receive_work(stamp)
  if @in_transit.swap_remove(stamp) {
    @arrivals += 1
    @members[stamp.to].is_busy = true
    if was_outside { @members[stamp.to].joined_at = @arrivals }
    if not @job.starts_at(stamp.to) and @members[stamp.to].recruiter is none {
      @members[stamp.to].recruiter = stamp.from
      @members[stamp.to].hops = @members[stamp.from].hops + 1
    }
  }

  if arrival is :accepted(actions) { @perform(actions) }

  // The proof takes each kind of job by itself.
  prove @is_wired()
  prove if @announcements == 0 { @books_agree() }
  prove if @job.origin is :node(_) and @announcements == 0 { @is_a_tree() } by {
    prove @has_one_root()
    prove @transit_is_unpaid()
    prove @children_are_unpaid()
    prove @acks_are_earned()
    prove @no_debt_is_lost()
  }

  prove if @job.origin is :everywhere(_) and @announcements == 0 { @is_a_ring() } by {
    prove @has_one_token()
    prove @other_tokens_are_stale()
    prove @balances_add_up()
    prove @token_is_not_fooled()
  }

  arrival
}

fn Cluster.go_idle(edit self, id: NodeId) {
  proved require (@is_running() or @is_over()) and id < @members.size
  claim if old @announcements == 0 {
    @is_running() or @is_over()
  } else {
    identical(self, old self)
  }

  claim changes_one_node(old self, self, id), keeps_paying(old self, self)
  claim if is_untouched((old @members)[id], @job, id) { is_untouched(@members[id], @job, id) }
  claim comes_nearer(old self, self, 0)

  proof if @job.origin is :node(_) and @announcements == 0 { only_the_root_is_left(self) }
  @members[id].is_busy = false
  actions = @members[id].tracker.go_idle()
  @perform(actions)
  @follow_token(actions)

  // The proof takes each kind of job, and each outcome, by itself.
  spec is_announced = @announcements > old @announcements
  prove @is_wired()
  prove if old @announcements != 0 { identical(self, old self) }
  prove if @announcements == 0 { @books_agree() }
  prove if @job.origin is :node(_) and @announcements == 0 { @is_a_tree() } by {
    prove @has_one_root()
    prove @transit_is_unpaid()
    prove @children_are_unpaid()
    prove @acks_are_earned()
    prove @no_debt_is_lost()
  }

  prove if @job.origin is :node(_) and is_announced { @has_ended() }
  prove if @job.origin is :node(_) and is_announced { @others_are_at_rest() }
  prove if @job.origin is :everywhere(_) and @announcements == 0 { @is_a_ring() } by {
    prove @has_one_token()
    prove @other_tokens_are_stale()
    prove @balances_add_up()
    prove @token_is_not_fooled()
    prove @token_is_not_lost()
  }

  prove if @job.origin is :everywhere(_) and is_announced { @has_ended() }
  prove if @job.origin is :everywhere(_) and is_announced { @others_are_at_rest() }
  proof if is_announced {
    finish_notices_follow_links(old self, id, actions)
    prove finishes(old self, self, id, none)
    announcement_ends_it(old self, self, none)
  }

  // Once the work has ended, going idle again changes nothing.
  prove if (old self).has_ended() and old @announcements == 0 {
    actions.is_empty() and identical(@members[id], (old @members)[id])
  }

  prove if (old self).has_ended() and old @announcements == 0 { identical(self, old self) }
}

// The next three all just hand a control message over. They differ in their proofs.
fn Cluster.deliver_ack(edit self, control: Control) fails Refusal {
  proved require @job.origin is :node(_) and @is_running() and @controls.has(control)
  claim succeeds, @is_running() or @is_over()
  claim changes_one_node(old self, self, control.to), keeps_paying(old self, self)
  claim comes_nearer(old self, self, Int((old @undelivered_controls).has(control)))

  proof only_the_root_is_left(self)

  // An acknowledgment is of work that arrived, and so of work that was sent.
  prove if control.signal is :ack(serial) {
    @sent.has(Stamp { job: @job, from: control.to, to: control.from, serial })
  }

  actions = @hand_over(control)
  prove @is_wired()
  proof if @announcements == 0 {
    prove @books_agree()
    prove @has_one_root()
    prove @transit_is_unpaid()
    prove @children_are_unpaid()
    prove @acks_are_earned()
    prove @no_debt_is_lost()
    prove @is_a_tree()
  } else {
    prove @has_ended()
    prove @others_are_at_rest()
    finish_notices_follow_links(old self, control.to, actions)
    prove finishes(old self, self, control.to, control)
    announcement_ends_it(old self, self, control)
  }

  // Once the work has ended, a first delivery brings the announcement nearer.
  proof if (old self).has_ended() and @announcements == 0 {
    tree_comes_nearer(old self, self, control.to, Int((old @undelivered_controls).has(control)))
  }
}

fn Cluster.deliver_token(edit self, control: Control) fails Refusal {
  proved require @job.origin is :everywhere(_) and @is_running() and @controls.has(control)
  claim succeeds, @is_running() or @is_over()
  claim changes_one_node(old self, self, control.to), keeps_paying(old self, self)
  claim comes_nearer(old self, self, Int((old @undelivered_controls).has(control)))

  spec is_first = @undelivered_controls.has(control)
  actions = @hand_over(control)
  prove @is_wired()
  proof if not is_first {
    prove actions.is_empty() and identical(@members[control.to], (old @members)[control.to])
    prove identical(self, old self)
  } else if @announcements == 0 {
    prove control == (old self).token_message()
    prove @books_agree()
    prove @has_one_token()
    prove @other_tokens_are_stale()
    prove @balances_add_up()
    prove @token_is_not_fooled()
    prove @token_is_not_lost()
    if (old self).has_ended() { token_comes_nearer(old self, self) }
  } else {
    prove control == (old self).token_message()
    prove @has_ended()
    prove @others_are_at_rest()
    finish_notices_follow_links(old self, control.to, actions)
    prove finishes(old self, self, control.to, control)
    announcement_ends_it(old self, self, control)
  }
}

fn Cluster.deliver_late_control(edit self, control: Control) fails Refusal {
  proved require @is_over() and @control_may_arrive(control)
  claim succeeds, @is_over(), resends_nothing(old self, self), @has_arrived(control)
  claim changes_one_node(old self, self, control.to), keeps_paying(old self, self)

  spec is_news = control.signal is :finished and not has_heard(@members[control.to])
  prove if is_news and @job.origin is :node(_) {
    @was_received(Stamp { job: @job, from: control.from, to: control.to, serial: 0 })
  }

  actions = @hand_over(control)
  prove @is_wired()
  proof if is_news {
    finish_notices_follow_links(old self, control.to, actions)
    prove finishes(old self, self, control.to, control)
    news_moves_on(old self, self, control)
  } else {
    prove actions.is_empty() and identical(@members[control.to], (old @members)[control.to])
    prove identical(self, Cluster { ..old self, undelivered_controls: @undelivered_controls })
  }
}

fn Cluster.forget(edit self, id: NodeId) fails Refusal {
  proved require @is_over() and id < @members.size and @members[id].tracker.is_finished()
  claim succeeds, @is_over(), resends_nothing(old self, self)
  claim changes_one_node(old self, self, id), is_untouched(@members[id], @job, id)
  claim keeps_paying(old self, self)

  forget_job(edit @members[id].tracker)
  @members[id].has_forgotten = true
}

// Returns the actions, which it has performed.
fn Cluster.hand_over(edit self, control: Control) -> List<Action> fails Refusal {
  actions = @members[control.to].tracker.receive_control(control)
  @undelivered_controls.swap_remove(control)
  @perform(actions)
  @follow_token(actions)
  actions
}

fn Cluster.perform(edit self, actions: [Action]) {
  claim identical(self, Cluster {
    ..old self,
    controls: @controls,
    undelivered_controls: @undelivered_controls,
    announcements: @announcements,
  })

  claim if actions.is_empty() { identical(self, old self) }
  claim @undelivered_controls.size <= old @undelivered_controls.size + actions.size
  claim @announcements == old @announcements + actions.count(action => action is :announce(_))
  claim every control: Control {
    @controls.has(control) == ((old @controls).has(control) or actions.has(:send(control)))
  }

  claim every control: Control {
    @undelivered_controls.has(control)
      == ((old @undelivered_controls).has(control) or actions.has(:send(control)))
  }

  for action in actions {
    match action {
      :send(control) => {
        @controls.add(control)
        @undelivered_controls.add(control)
      }
      :announce(_) => @announcements += 1
      :stop(_) => never  // Nobody calls this job off.
    }
  }
}

fn Cluster.follow_token(edit self, actions: [Action]) {
  if actions is [:send(control)] and control.signal is :token(token) {
    @token = token
    @token_at = control.to
  }
}
