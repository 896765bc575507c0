// Limits how many reports a resident posts in an hour, so that nobody can flood a town's followers.
import error
import settings
import ./state { Posting, ReportKey, State }

pub data Allowance { per_hour: Int }

pub fn from_settings() -> Allowance {
  Allowance { per_hour: settings.int("REPORTS_PER_HOUR", min: 1) else 60 }
}

// Call this in the change that adds the report, so that only one that's saved is counted.
pub fn Allowance.spend(self, edit state: State, report: ReportKey, now: Moment) {
  (resident, id) = report
  for expired in state.postings.all().under(resident).through((resident, now - 1h)).keys() {
    state.postings.remove(expired)
  }

  if state.postings.count_under(resident) >= @per_hour {
    oldest = state.postings.all().under(resident).limit(1).keys().first()
      else panic("the limit is at least 1")
    refusal = error.new(429, "you have posted too many reports in the last hour", "too_many")
    fail error.with_retry_after(refusal, oldest.1 + 1h - now)
  }

  state.postings.insert((resident, now, id), Posting {})
}
