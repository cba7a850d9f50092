// Why a counting token announces a job neither too early nor too late.
//
// In the current round, the token has left the nodes above `token_at`, and has yet to leave the
// rest. Those are said to be behind it and ahead of it.
part of cluster

spec fn ring_of(member: Member) -> Ring {
  if member.tracker.detector is :ring(ring) { ring } else { Ring.new(false) }
}

spec fn total_balance(members: [Member]) -> Int { members.sum(member => ring_of(member).balance) }

// What the round would add up to, if no more work were sent or received.
spec fn Cluster.expected_total(self) -> Int {
  @token.balance + total_balance(@members.first_items(@token_at + 1))
}

// There's one token, and it has only left nodes that have started.
spec fn Cluster.has_one_token(self) -> Bool {
  @token_at < @members.size and every id, member in @members {
    member.tracker.detector is :ring(ring)
      and ring.rounds == @token.round - Int(id <= @token_at)
      and (ring.token is none or (id == @token_at and ring.token == @token))
      and (ring.rounds == 0 or not member.must_start)
  }
}

spec fn Cluster.node_before(self, id: Int) -> Int {
  if id + 1 < @members.size { id + 1 } else { 0 }
}

// Node 0 sends a token only to begin another round.
spec fn is_well_formed(token: Token, sender: Int) -> Bool {
  token.round >= 1
    and -max_balance <= token.balance <= max_balance
    and if sender == 0 { token.round > 1 and token.balance == 0 and token.is_quiet }
}

// Every other token in the network has been to its node before.
spec fn Cluster.other_tokens_are_stale(self) -> Bool {
  every control: Control {
    if @controls.has(control) {
      control.job == @job
        and control.to < @members.size
        and control.from == @node_before(control.to)
        and control.signal is :token(token)
        and is_well_formed(token, control.from)
        and (token.round <= ring_of(@members[control.to]).rounds or control == @token_message())
    }
  }
}

// The balances add up to the work in transit, and are too small for a token to be refused.
spec fn Cluster.balances_add_up(self) -> Bool {
  limit = (@members.size - 1 - @token_at) * (1 << 32)
  total_balance(@members) == @in_transit.size
    and -limit <= @token.balance <= limit
    and every member in @members {
      @in_transit.size - @sent.size <= ring_of(member).balance <= @sent.size
    }
}

// Safra's invariant. Either the token is right about the nodes behind it, or the round is sure to
// fail, by its total or by a receipt.
spec fn Cluster.token_is_not_fooled(self) -> Bool {
  is_right = @expected_total() == @in_transit.size and every id, member in @members {
    id <= @token_at or (not member.is_busy and ring_of(member).is_quiet)
  }

  is_right
    or @expected_total() > 0
    or not @token.is_quiet
    or any id, member in @members { id <= @token_at and not ring_of(member).is_quiet }
}

// The token is held by a node that isn't ready to pass it on, or else is on its way.
spec fn Cluster.token_is_not_lost(self) -> Bool {
  if ring_of(@members[@token_at]).token is none {
    every control: Control {
      @undelivered_controls.has(control) == (control == @token_message())
    }
  } else {
    (@members[@token_at].is_busy or @members[@token_at].must_start)
      and every control: Control { not @undelivered_controls.has(control) }
  }
}

spec fn Cluster.token_message(self) -> Control {
  Control { job: @job, from: @node_before(@token_at), to: @token_at, signal: :token(@token) }
}

spec fn Cluster.is_a_ring(self) -> Bool {
  @has_one_token()
    and @other_tokens_are_stale()
    and @balances_add_up()
    and @token_is_not_fooled()
    and @token_is_not_lost()
}
