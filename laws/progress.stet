// Why the control messages run out once the work has ended.
part of cluster

// At most this many control messages remain to be delivered before the announcement.
pub spec fn Cluster.deliveries_left(self) -> Int {
  if @job.origin is :node(_) {
    @undelivered_controls.size + @members.count(member => place_of(member) is :child(_))
  } else {
    @token_at + 1 + @members.size * @rounds_left()
  }
}

// The rounds after this one. It may take one more to clear old receipts, and one to count.
spec fn Cluster.rounds_left(self) -> Int {
  is_quiet_behind = every id, member in @members { id <= @token_at or ring_of(member).is_quiet }
  is_quiet_ahead = every id, member in @members { id > @token_at or ring_of(member).is_quiet }
  if not is_quiet_behind { return 2 }
  if is_quiet_ahead and @token.is_quiet and @expected_total() == 0 { 0 } else { 1 }
}

// Work that has ended stays ended, and the announcement comes nearer by this many deliveries.
pub spec fn comes_nearer(before: Cluster, after: Cluster, deliveries: Int) -> Bool {
  if before.has_ended() {
    after.has_ended()
      and (after.announcements > 0
        or after.deliveries_left() <= before.deliveries_left() - deliveries)
  }
}

// The node has sent no acknowledgment, unless it has left the tree.
spec fn tree_shrinks(before: Cluster, after: Cluster, id: NodeId, deliveries: Int) -> Bool {
  if id >= before.members.size or after.members.size != before.members.size { return false }
  departures =
    Int(place_of(before.members[id]) is :child(_)) - Int(place_of(after.members[id]) is :child(_))
  identical(after.members, before.members.with_item_at(id, after.members[id]))
    and after.undelivered_controls.size
      <= before.undelivered_controls.size - deliveries + departures
}

proof fn tree_comes_nearer(before: Cluster, after: Cluster, id: NodeId, deliveries: Int) {
  require before.job.origin is :node(_), after.job == before.job
  require tree_shrinks(before, after, id, deliveries)
  claim after.deliveries_left() <= before.deliveries_left() - deliveries
}

// An idle node has counted itself, and passed the token on or begun a new round.
spec fn token_moves_on(before: Cluster, after: Cluster) -> Bool {
  at = before.token_at
  if at >= before.members.size or after.members.size != before.members.size { return false }
  ring = ring_of(before.members[at])
  is_quiet = before.token.is_quiet and ring.is_quiet
  balance = before.token.balance + ring.balance
  identical(after.members, before.members.with_item_at(at, after.members[at]))
    and ring_of(after.members[at]).is_quiet
    and ring_of(after.members[at]).balance == ring.balance
    and if at > 0 {
      after.token_at == at - 1
        and after.token.is_quiet == is_quiet
        and after.token.balance == balance
    } else {
      not (is_quiet and balance == 0)
        and after.token_at == after.members.size - 1
        and after.token.is_quiet
        and after.token.balance == 0
    }
}

proof fn token_comes_nearer(before: Cluster, after: Cluster) {
  require before.job.origin is :everywhere(_), after.job == before.job
  require before.has_ended(), before.balances_add_up(), token_moves_on(before, after)
  claim after.deliveries_left() < before.deliveries_left()

  if not before.in_transit.is_empty() { prove before.in_transit.has(before.in_transit.key_at(0)) }
  prove if before.token_at > 0 {
    after.expected_total() == before.expected_total()
  } else {
    after.expected_total() == 0
  }
}
