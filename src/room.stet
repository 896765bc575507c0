// Keeps memory for staff's changes to the list, and for the rematches and notices that follow.
//
// A change can't ask how much memory is in use, so routes call these before they make theirs.
import error
import runtime
import ./sweeps { usual_batch }

// A report can take over twice as much once it counts, and from 75% the store refuses most changes.
const reports_percent = 25

// Accounts and follows don't grow, so people can go on joining for a while to hear the news.
const followers_percent = 30

// Close to that 75%, a request is stopped if it needs as much memory as a usual batch does.
const small_batch_percent = 60

// From here, the store takes any small change by staff out of its last reserve. A run of listings
// would leave none of that for withdrawals.
const listings_percent = 75

fn data_bytes() -> Int { runtime.read(:memory_long_lived) else 0 }

// What the store's 75% goes by. The program's code only counts under a small limit.
fn data_and_code_bytes() -> Int { data_bytes() + (runtime.read(:code_memory) else 0) }

fn is_over(bytes: Int, percent: Int) -> Bool {
  runtime.read(:memory_limit) is some(limit) and bytes > limit / 100 * percent
}

pub fn is_full_for_reports() -> Bool { is_over(data_bytes(), reports_percent) }

pub fn is_full_for_followers() -> Bool { is_over(data_bytes(), followers_percent) }

pub fn is_full_for_listings() -> Bool { is_over(data_and_code_bytes(), listings_percent) }

pub fn refusal() -> error.Error {
  failure = error.new(507, "the share of STET_MEMORY for this change is full", "memory")
  error.with_client_message(failure, "the service's memory is full, so nothing was saved")
}

// How much of its sweep a change to the list does before it's answered.
pub fn first_batch() -> Int {
  if is_over(data_and_code_bytes(), small_batch_percent) { usual_batch / 20 } else { usual_batch }
}
