// What it means for a report to be assigned to the right earthquake. Only proofs use this.
import ../assignment
import ../matching { Matcher }
import ../state { Link, Period, Quake, Report, ReportKey, Scope, State }

// Once no sweep is under way or queued, this leaves every report with its best link.
pub spec fn are_all_matched_or_waiting(state: State) -> Bool {
  every key: ReportKey { is_matched_or_waiting(state, key) }
}

pub proof fn new_state_is_matched() { claim are_all_matched_or_waiting(State {}) }

// If it isn't matched, a sweep is still to try it against each earthquake that it has missed.
pub spec fn is_matched_or_waiting(state: State, key: ReportKey) -> Bool {
  is_matched(state, key) or any scope: Scope {
    is_waiting_for(state, key, scope) and is_matched_but_for(state, key, scope)
  }
}

// A sweep is still to try the report against every earthquake in that scope.
pub spec fn is_waiting_for(state: State, key: ReportKey, scope: Scope) -> Bool {
  (any period: Period {
    will_reach(state, period, key)
      and state.sweeps.row(period) is some(sweep)
      and includes(sweep.plan.scope, scope)
  })
    or (state.reports.row(key) is some(report)
      and is_queued_for(state, report.shaking.felt_at, scope))
}

pub spec fn is_queued_for(state: State, time: Moment, scope: Scope) -> Bool {
  any period: Period {
    state.queued_sweeps.row(period) is some(plan)
      and period.0 <= time <= period.1
      and includes(plan.scope, scope)
  }
}

// The report has lost its earthquake, or else only one in that scope could fit it better. Of the
// general scope, this says nothing.
pub spec fn is_matched_but_for(state: State, key: ReportKey, scope: Scope) -> Bool {
  :changed_since(changed_since) = scope else return true
  report = state.reports.row(key) else return true
  if report.link is some(link)
      and state.quakes.row(link.quake) is some(own)
      and link.revision < own.revision {
    return true
  }

  if assignment.matcher_for(state) returns some(matcher) {
    is_true_link(state, matcher, report, report.link) and every id: Text {
      if state.quakes.row(id) is some(other) and other.changed_at < changed_since {
        is_no_worse(state, matcher, report, report.link, other)
      }
    }
  }
}

// No report is further from its match than it was, of those that a sweep with that scope could
// match.
pub spec fn keeps_matches(before: State, after: State, scope: Scope) -> Bool {
  (every key: ReportKey {
    if is_matched(before, key) { is_matched(after, key) }
  })
    and every key: ReportKey {
      every missed: Scope {
        if includes(scope, missed) and is_matched_but_for(before, key, missed) {
          is_matched_but_for(after, key, missed)
        }
      }
    }
}

// Nothing that matching goes by has changed, but for one report.
pub spec fn changes_only(before: State, after: State, key: ReportKey) -> Bool {
  identical(
    (before.towns, before.formulas, before.quakes, before.sweeps, before.queued_sweeps),
    (after.towns, after.formulas, after.quakes, after.sweeps, after.queued_sweeps),
  )
    and every other: ReportKey {
      (was, now) = (before.reports.row(other), after.reports.row(other))
      other == key
        or (was?.town == now?.town and was?.shaking == now?.shaking and was?.link == now?.link)
    }
}

pub proof fn other_reports_stay_as_they_were(before: State, after: State, key: ReportKey) {
  require changes_only(before, after, key)
  claim every other: ReportKey {
    if other != key and is_matched_or_waiting(before, other) { is_matched_or_waiting(after, other) }
  }

  prove every other: ReportKey {
    every scope: Scope {
      if other != key
          and is_waiting_for(before, other, scope)
          and is_matched_but_for(before, other, scope) {
        is_waiting_for(after, other, scope) and is_matched_but_for(after, other, scope)
      }
    }
  }
}

// Only one earthquake's row has changed.
spec fn changes_quake(before: State, after: State, id: Text) -> Bool {
  identical(after, State { ..before, quakes: after.quakes })
    and after.quakes.differs_only_at(before.quakes, id)
}

pub proof fn duplicates_upset_nothing(before: State, after: State, id: Text) {
  require changes_quake(before, after, id)
  require before.quakes.row(id) is some(was)
    and after.quakes.row(id) is some(now)
    and identical(now, Quake { ..was, duplicates: now.duplicates })
  claim if are_all_matched_or_waiting(before) { are_all_matched_or_waiting(after) }

  prove every key: ReportKey {
    every scope: Scope {
      if is_waiting_for(before, key, scope) and is_matched_but_for(before, key, scope) {
        is_waiting_for(after, key, scope) and is_matched_but_for(after, key, scope)
      }
    }
  }
}

// When an earthquake is listed, revised or closed, only the reports near it need a new sweep, and
// that need only try what has changed since.
pub proof fn a_change_upsets_only_what_is_near(before: State, after: State, id: Text, now: Moment) {
  require changes_quake(before, after, id)
  require after.quakes.row(id) is some(quake)
    and (quake.changed_at == now or quake.standing is not :listed)
    and if before.quakes.row(id) is some(was) { was.revision < quake.revision }
  claim every key: ReportKey {
    if is_matched_or_waiting(before, key) {
      is_matched_or_waiting(after, key)
        or (is_matched_but_for(after, key, :changed_since(now))
          and (is_near_quake(before, key, id) or is_near_quake(after, key, id)))
    }
  }

  prove every key: ReportKey {
    if is_matched(before, key) { is_matched_but_for(after, key, :changed_since(now)) }
  }

  prove every key: ReportKey {
    if is_matched(before, key) {
      is_matched(after, key) or is_near_quake(before, key, id) or is_near_quake(after, key, id)
    }
  }

  prove every key: ReportKey {
    every scope: Scope {
      if is_waiting_for(before, key, scope) and is_matched_but_for(before, key, scope) {
        is_waiting_for(after, key, scope)
          and (is_matched_but_for(after, key, scope)
            or (is_matched_but_for(after, key, :changed_since(now))
              and is_near_quake(after, key, id)))
      }
    }
  }
}

spec fn is_near_quake(state: State, key: ReportKey, id: Text) -> Bool {
  state.quakes.row(id) is some(quake) and is_near(state, key, quake.source.began_at)
}

// A sweep with the one scope tries every earthquake that a sweep with the other would.
pub spec fn includes(one: Scope, other: Scope) -> Bool {
  :changed_since(first) = one else return true
  other is :changed_since(second) and first <= second
}

pub spec fn is_waiting(state: State, key: ReportKey) -> Bool {
  (any period: Period { will_reach(state, period, key) })
    or (state.reports.row(key) is some(report) and is_queued(state, report.shaking.felt_at))
}

pub spec fn is_queued(state: State, time: Moment) -> Bool {
  any period: Period {
    state.queued_sweeps.row(period) is not none and period.0 <= time <= period.1
  }
}

pub spec fn is_matched(state: State, key: ReportKey) -> Bool {
  report = state.reports.row(key) else return true
  if assignment.matcher_for(state) returns some(matcher) {
    is_best_link(state, matcher, report, report.link)
  }
}

// The sweep of that period is under way, and has yet to come to the report.
pub spec fn will_reach(state: State, period: Period, key: ReportKey) -> Bool {
  sweep = state.sweeps.row(period) else return false
  report = state.reports.row(key) else return false
  was_felt_in(state, key, period.0, period.1) and sweep.next <= (report.shaking.felt_at, key.1)
}

pub spec fn was_felt_in(state: State, key: ReportKey, first: Moment, last: Moment) -> Bool {
  state.reports.row(key) is some(report) and first <= report.shaking.felt_at <= last
}

// The choice is the listed earthquake that fits the report best, or none if none fits. A tie
// goes to the one that began first. `returns` leaves out a formula that panics, since `State.rules`
// may only name calls that are known to return.
pub spec fn is_best_link(state: State, matcher: Matcher, report: Report, choice: Link?) -> Bool {
  is_true_link(state, matcher, report, choice) and every id: Text {
    if state.quakes.row(id) is some(other) { is_no_worse(state, matcher, report, choice, other) }
  }
}

// Any choice is a listed earthquake as it stands, and has the right mismatch.
pub spec fn is_true_link(state: State, matcher: Matcher, report: Report, choice: Link?) -> Bool {
  place = state.towns.row(report.town)?.center else return false
  if choice is some(link) {
    state.quakes.row(link.quake) is some(chosen)
      and chosen.standing is :listed
      and link.revision == chosen.revision
      and if matcher.mismatch_with(chosen.source, place, report.shaking) returns mismatch {
        mismatch == some(link.mismatch)
      }
  }
}

// If the other earthquake is listed and fits the report, the choice fits at least as well.
pub spec fn is_no_worse(
  state: State,
  matcher: Matcher,
  report: Report,
  choice: Link?,
  other: Quake,
) -> Bool {
  place = state.towns.row(report.town)?.center else return false
  if other.standing is :listed
      and matcher.mismatch_with(other.source, place, report.shaking) returns some(rival) {
    choice is some(link)
      and state.quakes.row(link.quake) is some(chosen)
      and (link.mismatch, chosen.source.began_at) <= (rival, other.source.began_at)
  }
}

// The report was felt within the formulas' window of that time.
pub spec fn is_near(state: State, key: ReportKey, time: Moment) -> Bool {
  window = assignment.matcher_for(state)?.window else return false
  was_felt_in(state, key, time - window, time + window)
}
