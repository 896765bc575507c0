// What it means for a report to be assigned to the right earthquake. Only proofs use this.
import ../assignment
import ../matching { Matcher }
import ../state { Link, Period, Report, ReportKey, State }

// Once no sweep is under way or queued, this leaves every report with its best link.
pub spec fn are_all_matched_or_waiting(state: State) -> Bool {
  every key: ReportKey { is_matched_or_waiting(state, key) }
}

pub proof fn new_state_is_matched() { claim are_all_matched_or_waiting(State {}) }

pub spec fn is_matched_or_waiting(state: State, key: ReportKey) -> Bool {
  is_matched(state, key) or is_waiting(state, key)
}

pub spec fn is_waiting(state: State, key: ReportKey) -> Bool {
  (any period: Period { will_reach(state, period, key) })
    or (state.reports.row(key) is some(report) and is_queued(state, report.shaking.felt_at))
}

pub spec fn is_queued(state: State, time: Moment) -> Bool {
  any period: Period {
    state.queued_sweeps.row(period) is not none and period.0 <= time <= period.1
  }
}

pub spec fn is_matched(state: State, key: ReportKey) -> Bool {
  report = state.reports.row(key) else return true
  if assignment.matcher_for(state) returns some(matcher) {
    is_best_link(state, matcher, report, report.link)
  }
}

// The sweep of that period is under way, and has yet to come to the report.
pub spec fn will_reach(state: State, period: Period, key: ReportKey) -> Bool {
  sweep = state.sweeps.row(period) else return false
  report = state.reports.row(key) else return false
  was_felt_in(state, key, period.0, period.1) and sweep.next <= (report.shaking.felt_at, key.1)
}

pub spec fn was_felt_in(state: State, key: ReportKey, first: Moment, last: Moment) -> Bool {
  state.reports.row(key) is some(report) and first <= report.shaking.felt_at <= last
}

// The choice is the listed earthquake that fits the report best, or none if none fits. A tie
// goes to the one that began first. `returns` leaves out a formula that panics, since `State.rules`
// may only name calls that are known to return.
pub spec fn is_best_link(state: State, matcher: Matcher, report: Report, choice: Link?) -> Bool {
  place = state.towns.row(report.town)?.center else return false
  (if choice is some(link) {
    state.quakes.row(link.quake) is some(chosen)
      and chosen.standing is :listed
      and link.revision == chosen.revision
      and if matcher.mismatch_with(chosen.source, place, report.shaking) returns mismatch {
        mismatch == some(link.mismatch)
      }
  })
    and every id: Text {
      if state.quakes.row(id) is some(other)
          and other.standing is :listed
          and matcher.mismatch_with(other.source, place, report.shaking) returns some(rival) {
        choice is some(link)
          and state.quakes.row(link.quake) is some(chosen)
          and (link.mismatch, chosen.source.began_at) <= (rival, other.source.began_at)
      }
    }
}

// The report was felt within the formulas' window of that time.
pub spec fn is_near(state: State, key: ReportKey, time: Moment) -> Bool {
  window = assignment.matcher_for(state)?.window else return false
  was_felt_in(state, key, time - window, time + window)
}
