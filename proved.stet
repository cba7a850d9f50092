// The package's main rules, proved of a whole cluster. Users can't import this file.
import ./core/messages { Job }
import ./laws/cluster { Cluster, Event, fits, never_stalls }

// The cluster after any events whatever. Since every beginning of a run is a run too, these claims
// hold at each moment.
pub fn run(job: Job, size: Size, events: [Event]) -> Cluster {
  require fits(job, size)

  // The job is never announced while a node is busy or has yet to start, or work is in transit.
  claim if result.announcements > 0 { result.has_ended() }

  // It's never announced twice.
  claim result.announcements <= 1

  // It has been announced if its work has ended and its control messages have all been delivered.
  claim if result.has_ended() and result.undelivered.is_empty() { result.announcements == 1 }

  var cluster = Cluster.new(job, size)
  for event in events {
    invariant cluster.is_sound()

    cluster.step(event) catch _ {}
  }

  proof if cluster.has_ended() and cluster.announcements == 0 { never_stalls(cluster) }
  cluster
}
