// Limits how many reports a resident posts in an hour, so that nobody can flood a town's followers,
// and how many they post and remove in a day, so that nobody can fill the memory that way.
import error
import settings
import ./state { Posting, Postings, ReportKey, State }

// A report's idempotency key is kept for this long, even if the report is removed.
const key_lifetime = 24h
const max_removed = 1_000

pub data Allowance { per_hour: Int }

pub fn from_settings() -> Allowance {
  Allowance { per_hour: settings.int("REPORTS_PER_HOUR", min: 1) else 60 }
}

// Call this in the change that adds the report, so that only one that's saved is counted.
pub fn Allowance.spend(self, edit state: State, report: ReportKey, now: Moment) {
  (resident, id) = report
  if wait_for_room(edit state.removals, resident, max_removed, key_lifetime, now) is some(wait) {
    refusal = error.new(429, "you have posted and removed too many reports in a day", "too_many")
    fail error.with_retry_after(refusal, wait)
  }

  if wait_for_room(edit state.postings, resident, @per_hour, 1h, now) is some(wait) {
    refusal = error.new(429, "you have posted too many reports in the last hour", "too_many")
    fail error.with_retry_after(refusal, wait)
  }

  state.postings.insert((resident, now, id), Posting {})
}

// Call this in the change that removes the report.
pub fn count_removal(edit state: State, report: ReportKey, now: Moment) {
  posted_at = state.report(report).shaking.posted_at
  if now - posted_at < key_lifetime {
    state.removals.insert((report.0, posted_at, report.1), Posting {})
  }
}

// Drops the resident's postings that are `span` old. If they have `limit` or more left, it returns
// how long it will be until they have fewer.
fn wait_for_room(
  edit postings: Postings,
  resident: Str,
  limit: Int,
  span: Duration,
  now: Moment,
) -> Duration? {
  for expired in postings.all().under(resident).through((resident, now - span)).keys() {
    postings.remove(expired)
  }

  excess = postings.count_under(resident) - limit
  if excess < 0 { return none }
  last_to_go = postings.all().under(resident).limit(excess + 1).keys().last()
    else panic("the limit is at least 1")
  last_to_go.1 + span - now
}
