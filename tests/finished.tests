import termination { Stamp }

import ./helpers { after_running, crawl, finish_notice, started, sweep }

test "every node that took part hears that the job has finished" {
  job = each(crawl, sweep)
  expect after_running(job).all(node => node.is_finished(job))
}

test "a finished job can't be started again, or woken by late repeats" {
  job = each(crawl, sweep)
  var nodes = after_running(job)
  expect nodes[0].start(job) fails :already_started
  expect nodes[1].receive_work(Stamp { job, from: 0, to: 1, serial: 0 }) == :repeat([])
  expect nodes[1].receive_control(finish_notice(job, 0, 1)) == []
}

test "a node doesn't believe that a job has finished while it knows better" {
  var nodes = started(crawl, 2, work: [(0, 1)])
  _ = nodes[0].go_idle(crawl)
  to = each(0, 1)
  notice = finish_notice(crawl, 1 - to, to)
  expect nodes[to].receive_control(notice) fails :impossible_message
}
