// Keeps memory for staff's changes to the list, and for the rematches and notices that follow.
//
// A change can't ask how much memory is in use, so routes call these before they make theirs.
import error
import runtime
import ./sweeps { usual_batch }

// A report can take over twice as much once it counts, and from 75% the store refuses most changes.
const reports_percent = 25

// Accounts and follows don't grow, so people can go on joining for a while to hear the news.
const followers_percent = 30

// Close to that 75%, a request is stopped if it needs as much memory as a usual batch does.
const small_batch_percent = 60

fn uses_over(percent: Int) -> Bool {
  limit = runtime.read(:memory_limit) else return false
  runtime.read(:memory_long_lived) is some(used) and used > limit / 100 * percent
}

pub fn is_full_for_reports() -> Bool { uses_over(reports_percent) }

pub fn is_full_for_followers() -> Bool { uses_over(followers_percent) }

pub fn refusal() -> error.Error {
  failure = error.new(507, "residents have filled their share of STET_MEMORY", "memory")
  error.with_client_message(failure, "the service's memory is full, so nothing was saved")
}

// How much of its sweep a change to the list does before it's answered.
pub fn first_batch() -> Int {
  if uses_over(small_batch_percent) { usual_batch / 20 } else { usual_batch }
}
