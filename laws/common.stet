// What several of the laws share. Nothing in core/ uses it.
import ../core/messages { Refusal }
import ../core/tracker { Tracker }

// A Node forgets a job by dropping its tracker, and makes a blank one for the next report. This
// does the same to a lone tracker, as laws/one_job.stet shows.
pub fn forget_job(edit tracker: Tracker) fails Refusal {
  tracker.check_can_forget()
  tracker = Tracker.new(tracker.job, tracker.node)
}
