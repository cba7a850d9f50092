// Nodes that restart as README.md shows.
import termination { Control, Job }

import ./readme { restart }

const crawl = Job.from_node("crawl", 0)

test "a restart passes over the jobs that are refused" {
  small = Job.everywhere("small", 2)
  huge = Job.everywhere("huge", (1 << 56) + 1)
  (node, actions) = restart(5, [small, huge, crawl])

  notice = Control { job: crawl, from: 5, to: 0, signal: :called_off }
  expect actions == [:stop(crawl), :send(notice)]
  expect [small, huge, crawl].filter(job => node.is_called_off(job)) == [crawl]
  expect node.outstanding() == []
}
