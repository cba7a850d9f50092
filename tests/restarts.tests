// Nodes that restart as README.md shows.
import termination { Control, Job, NodeId }

import ./readme { restart }

const crawl = Job.from_node("crawl", 0)

test "a restart passes over the jobs that are refused" {
  small = Job.everywhere("small", 2)
  huge = Job.everywhere("huge", (1 << 56) + 1)
  (node, actions) = restart(5, [small, huge, crawl])

  notice = Control { job: crawl, from: 5, to: 0, signal: :called_off }
  expect actions == [:stop(crawl), :send(notice)]
  expect [small, huge, crawl].filter(job => node.is_called_off(job)) == [crawl]
  expect node.outstanding() == []
}

type Few = Int where 1 <= it <= 8
type TooMany = Int where it > 1_000_000

// tests/ring_size.tests has the largest ring, which is too slow to draw.
type SavedJob = tree(NodeId) | ring(Few) | huge_ring(TooMany)

fn SavedJob.job(self) -> Job {
  match self {
    :tree(origin) => Job.from_node("old", origin)
    :ring(node_count) => Job.everywhere("old", node_count)
    :huge_ring(node_count) => Job.everywhere("old", node_count)
  }
}

test "a node restarts whatever it saved, and stops each job that it could be in" (
  id: Few,
  saved: List<SavedJob>,
) {
  (node, actions) = restart(id, saved.map(entry => entry.job()))
  for entry in saved {
    is_real = entry is :tree(_) or (entry is :ring(node_count) and id < node_count)
    expect node.is_called_off(entry.job()) == is_real
    expect actions.count(action => action == :stop(entry.job())) == Int(is_real)
  }

  expect node.outstanding() == []
}
