// What the trackers' books have to do with the truth, for either kind of job.
part of cluster

// Each tracker is its node's, and knows whether that's busy and whether it has to start. A node
// that has forgotten the job no longer knows that it started. Nobody has called the job off.
spec fn Cluster.is_wired(self) -> Bool {
  fits(@job, @members.size) and every id, member in @members {
    member.tracker.job == @job
      and member.tracker.node == id
      and not member.tracker.is_called_off()
      and member.tracker.is_active == member.is_busy
      and (member.has_forgotten or member.tracker.awaits_start() == member.must_start)
  }
}

spec fn Cluster.is_addressed(self, stamp: Stamp) -> Bool {
  stamp.job == @job and stamp.from < @members.size and stamp.to < @members.size
}

spec fn Cluster.was_received(self, stamp: Stamp) -> Bool {
  stamp.job == @job
    and stamp.to < @members.size
    and @members[stamp.to].tracker.ledger.has_received(stamp.from, stamp.serial)
}

spec fn Cluster.was_numbered(self, stamp: Stamp) -> Bool {
  stamp.job == @job
    and stamp.from < @members.size
    and stamp.serial < @members[stamp.from].tracker.ledger.sent_to(stamp.to)
}

// Until the announcement, the ledgers know just what has been sent and what has arrived.
spec fn Cluster.books_agree(self) -> Bool {
  (every member in @members { not has_heard(member) })
    and (every control: Control {
      if @undelivered_controls.has(control) { @controls.has(control) }
    })
    and (every stamp: Stamp {
      if @sent.has(stamp) { @is_addressed(stamp) }
    })
    and (every stamp: Stamp { @sent.has(stamp) == @was_numbered(stamp) })
    and (every stamp: Stamp {
      if @was_received(stamp) { @sent.has(stamp) }
    })
    and every stamp: Stamp {
      @in_transit.has(stamp) == (@sent.has(stamp) and not @was_received(stamp))
    }
}
