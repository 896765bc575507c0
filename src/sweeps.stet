// Matches reports again after the list, the formulas or a town has changed. README.md calls that a
// rematch, and the code calls it a sweep, since it goes through a period's reports in order.
//
// A large earthquake has more reports than one change should touch. So the change that starts a
// sweep does its first batch, which is usually all of it, and the rest follow in the background.
//
// A sweep that has begun is never cut short or started over, so it ends however many changes come.
// One that overlaps it is queued until then.
//
// A window may have thousands of earthquakes. So after a change to the list, a report is tried only
// against those that have changed, unless it has lost its own.
import server/http
import server/jobs
import ./assignment { only_relinks }
import ./specs/counts { counts_each_once }
import ./specs/fits {
  are_all_matched_or_waiting, is_matched, is_matched_but_for, is_matched_or_waiting, is_waiting_for,
  was_felt_in,
}
import ./state {
  database, overlap, Period, Place, Quake, ReportKey, Scope, State, Sweep, SweepPlan,
}

// A batch's work is counted in earthquakes tried, and saving a report costs about ten of those.
pub const usual_batch = 20_000
const work_per_report = 10

pub fn run_in_background(edit router: http.Router<Text>) {
  router.background(() => {
    jobs.when_due(
      database,
      state => state.sweeps.times(it => it.due),
      (state, tx, period) => { advance(edit state, period, tx.now) },
    )
  })
}

// If sweeps that have yet to end could change the earthquake's counts, this is when the first was
// called for. A general one always could, since the earthquake may still have reports from a wider
// window than today's.
pub fn updating_since(state: State, quake: Quake) -> Moment? {
  claim if result is not none {
    any period: Period {
      state.sweeps.row(period) is not none or state.queued_sweeps.row(period) is not none
    }
  }

  claim if quake.standing is :listed and result is none {
    every key: ReportKey {
      if fits.is_near(state, key, quake.source.began_at) { not fits.is_waiting(state, key) }
    }
  }

  if quake.standing is not :listed { return none }
  window = (try state.formulas).window()
  near = (quake.source.began_at - window, quake.source.began_at + window)
  begun = state.sweeps.all().to_list().filter(((period, sweep)) => {
    sweep.plan.scope is :general or overlap((sweep.next.0, period.1), near)
  })

  queued = state.queued_sweeps.all()
    .to_list()
    .filter(((period, plan)) => { plan.scope is :general or overlap(period, near) })

  prove if not begun.is_empty() { state.sweeps.row(begun[0].0) is not none }
  prove if not queued.is_empty() { state.queued_sweeps.row(queued[0].0) is not none }
  (begun.map(it => it.1.plan.called_at) + queued.map(it => it.1.called_at)).min()
}

// Whether a sweep has yet to finish with the reports that were felt in that period.
pub fn will_rematch(state: State, felt: Period) -> Bool {
  claim if not result {
    every key: ReportKey {
      if was_felt_in(state, key, felt.0, felt.1) { not fits.is_waiting(state, key) }
    }
  }

  state.sweeps.all().to_list().any(((period, sweep)) => overlap((sweep.next.0, period.1), felt))
    or not queued_in(state, felt).is_empty()
}

// Sweeps the reports that an earthquake could explain, which was said to begin at one time, and now
// is at another.
pub fn around(edit state: State, one: Moment, other: Moment, now: Moment, batch: Int) {
  claim only_relinks(old state, state)
  claim if counts_each_once(old state) { counts_each_once(state) }
  claim every key: ReportKey {
    if is_matched_or_waiting(old state, key)
        or (is_matched_but_for(old state, key, :changed_since(now))
          and (fits.is_near(old state, key, one) or fits.is_near(old state, key, other))) {
      is_matched_or_waiting(state, key)
    }
  }

  window = (assignment.matcher_for(state) else return).window
  (first, last) = (min(one, other), max(one, other))
  plan = SweepPlan { scope: :changed_since(now), called_at: now }
  if last - first <= window * 2 {
    start(edit state, (first - window, last + window), plan, batch)
  } else {
    start(edit state, (first - window, first + window), plan, batch)
    start(edit state, (last - window, last + window), plan, batch)
  }
}

pub fn everything(edit state: State, now: Moment, batch: Int = usual_batch) {
  claim only_relinks(old state, state)
  claim if counts_each_once(old state) { counts_each_once(state) }
  claim are_all_matched_or_waiting(state)

  period = whole_period(state) else return
  start(edit state, period, SweepPlan { scope: :general, called_at: now }, batch)
}

// From when the first report was felt until the last was.
fn whole_period(state: State) -> Period? {
  claim every key: ReportKey {
    if state.reports.row(key) is not none {
      result is some((first, last)) and was_felt_in(state, key, first, last)
    }
  }

  first = try state.reports.all_by(it => it.by_time).limit(1).keys().first()
  last = try state.reports.all_by(it => it.by_time).reversed().limit(1).keys().first()
  (state.report(first).shaking.felt_at, state.report(last).shaking.felt_at)
}

fn start(edit state: State, period: Period, plan: SweepPlan, batch: Int) {
  claim only_relinks(old state, state)
  claim if counts_each_once(old state) { counts_each_once(state) }
  claim every key: ReportKey {
    if is_matched_or_waiting(old state, key)
        or (was_felt_in(old state, key, period.0, period.1)
          and is_matched_but_for(old state, key, plan.scope)) {
      is_matched_or_waiting(state, key)
    }
  }

  claim every key: ReportKey {
    if is_matched_but_for(old state, key, plan.scope) { is_matched_but_for(state, key, plan.scope) }
  }

  next = match_batch(edit state, (period.0, ""), period.1, plan.scope, batch) else return
  spec reached = next
  rest = (next.0, period.1)
  if is_under_way(state, rest) or not queued_in(state, rest).is_empty() {
    enqueue(edit state, rest, plan)
  } else {
    state.sweeps.insert(rest, Sweep { plan, next, due: plan.called_at + 1ms })
  }

  prove every key: ReportKey {
    every scope: Scope {
      if is_waiting_for(old state, key, scope) { is_waiting_for(state, key, scope) }
    }
  }

  prove every key: ReportKey {
    if was_felt_in(state, key, reached.0, period.1) and reached <= place_of(state, key) {
      is_waiting_for(state, key, plan.scope)
    }
  }
}

// Whether a sweep of any part of the period has begun.
fn is_under_way(state: State, period: Period) -> Bool {
  state.sweeps.all().keys().any(other => overlap(other, period))
}

fn queued_in(state: State, period: Period) -> List<(Period, SweepPlan)> {
  claim every (other, plan) in result {
    state.queued_sweeps.row(other) == some(plan) and overlap(other, period)
  }

  claim every other: Period {
    if state.queued_sweeps.row(other) is not none and overlap(other, period) {
      any row in result { row.0 == other }
    }
  }

  state.queued_sweeps.all().to_list().filter(((other, _)) => overlap(other, period))
}

// Queued sweeps that overlap become one, so that a run of changes doesn't have its reports matched
// once for each.
fn enqueue(edit state: State, period: Period, plan: SweepPlan) {
  claim every time: Moment {
    every scope: Scope {
      if fits.is_queued_for(old state, time, scope)
          or (period.0 <= time <= period.1 and fits.includes(plan.scope, scope)) {
        fits.is_queued_for(state, time, scope)
      }
    }
  }

  var whole = period, joined = plan
  others = queued_in(state, period)
  for done, (other, queued) in others {
    invariant whole == period or overlap(whole, period)
    invariant whole.0 <= period.0 and period.1 <= whole.1
    invariant only_dequeues(old state, state)
    invariant every i in 0..done { state.queued_sweeps.row(others[i].0) is none }
    invariant every time: Moment {
      every scope: Scope {
        if fits.is_queued_for(old state, time, scope)
            or (period.0 <= time <= period.1 and fits.includes(plan.scope, scope)) {
          fits.is_queued_for(state, time, scope)
            or (whole.0 <= time <= whole.1 and fits.includes(joined.scope, scope))
        }
      }
    }

    state.queued_sweeps.remove(other)
    whole = (min(whole.0, other.0), max(whole.1, other.1))
    joined.scope = wider(joined.scope, queued.scope)
    joined.called_at = min(joined.called_at, queued.called_at)
  }

  state.queued_sweeps.put(whole, joined)
}

// Does one batch.
pub fn advance(edit state: State, period: Period, now: Moment, batch: Int = usual_batch) {
  claim only_relinks(old state, state)
  claim if counts_each_once(old state) { counts_each_once(state) }
  claim every key: ReportKey {
    if is_matched_or_waiting(old state, key) { is_matched_or_waiting(state, key) }
  }

  sweep = state.sweeps.get(period) else panic("the sweep is under way")
  if match_batch(edit state, sweep.next, period.1, sweep.plan.scope, batch) is some(next) {
    state.sweeps.put(period, Sweep { ..sweep, next, due: max(now, sweep.due) + 1ms })
  } else {
    state.sweeps.remove(period)
    begin_queued(edit state, period, now)
  }
}

// Begins the sweeps that were only waiting for that of the period `ended`.
fn begin_queued(edit state: State, ended: Period, now: Moment) {
  claim every key: ReportKey {
    every scope: Scope {
      if is_waiting_for(old state, key, scope) { is_waiting_for(state, key, scope) }
    }
  }

  for (period, plan) in queued_in(state, ended) {
    invariant only_dequeues(old state, state)
    invariant every key: ReportKey {
      every scope: Scope {
        if is_waiting_for(old state, key, scope) { is_waiting_for(state, key, scope) }
      }
    }

    if is_under_way(state, period) { continue }
    state.queued_sweeps.remove(period)
    state.sweeps.insert(period, Sweep { plan, next: (period.0, ""), due: now + 1ms })
  }
}

// Matches the reports from `first` on, of those felt by `last`. If the batch runs out before they
// do, it returns where the next one starts.
fn match_batch(edit state: State, first: Place, last: Moment, scope: Scope, batch: Int) -> Place? {
  require batch > 0
  claim only_relinks(old state, state)
  claim if counts_each_once(old state) { counts_each_once(state) }
  claim every key: ReportKey {
    if is_matched(old state, key) { is_matched(state, key) }
  }

  claim every key: ReportKey {
    every missed: Scope {
      if (missed == scope or is_waiting_for(old state, key, missed))
          and is_matched_but_for(old state, key, missed) {
        is_matched_but_for(state, key, missed)
          and if first <= place_of(state, key) and place_of(state, key).0 <= last {
            is_matched(state, key) or (result is some(next) and next <= place_of(state, key))
          }
      }
    }
  }

  matcher = try assignment.matcher_for(state)

  // This takes one more than the batch can do, which is where the next one starts.
  keys = next_reports(state, first, last, u32(batch.ceil_div(work_per_report) + 1))
  if keys.is_empty() { return none }

  // Other sweeps' changes are tried too, so that no report goes to a second best in between.
  widest = widest_scope(state, scope)
  changed = assignment.changed_near(state, (first.0, last), matcher.window, widest)
  prove fits.includes(widest, widest)
  var work = 0
  for done, key in keys {
    invariant work >= done * work_per_report
    invariant done <= batch.ceil_div(work_per_report)
    invariant only_relinks(old state, state)
    invariant fits.keeps_matches(old state, state, widest)
    invariant every i in 0..done {
      if is_matched_but_for(old state, keys[i], widest) { is_matched(state, keys[i]) }
    }

    if work >= batch { return (state.report(key).shaking.felt_at, key.1) }
    prove if is_matched_but_for(old state, key, widest) { is_matched_but_for(state, key, widest) }
    work += work_per_report + assignment.reassign(edit state, matcher, key, widest, changed)
  }

  none
}

// The widest of this scope and those of every sweep that has yet to end.
fn widest_scope(state: State, scope: Scope) -> Scope {
  claim fits.includes(result, scope)
  claim every period: Period {
    (if state.sweeps.row(period) is some(sweep) { fits.includes(result, sweep.plan.scope) })
      and if state.queued_sweeps.row(period) is some(plan) { fits.includes(result, plan.scope) }
  }

  begun = state.sweeps.all().values().map(it => it.plan.scope)
  queued = state.queued_sweeps.all().values().map(it => it.scope)
  all = begun + queued
  var widest = scope
  for done, other in all {
    invariant fits.includes(widest, scope)
    invariant every i in 0..done { fits.includes(widest, all[i]) }

    widest = wider(widest, other)
  }

  widest
}

fn wider(one: Scope, other: Scope) -> Scope {
  match (one, other) {
    (:changed_since(first), :changed_since(second)) => :changed_since(min(first, second))
    (:general, _) | (_, :general) => :general
  }
}

// The first `limit` reports from `next` on, of those felt by `last`.
fn next_reports(state: State, next: Place, last: Moment, limit: u32) -> List<ReportKey> {
  claim result.size <= limit and every key in result { state.reports.row(key) is not none }
  claim every j in 0..result.size {
    every i in 0..j { place_of(state, result[i]) <= place_of(state, result[j]) }
  }

  claim every key in result {
    next <= place_of(state, key) and place_of(state, key).0 <= last
  }

  claim every key: ReportKey {
    if state.reports.row(key) is not none
        and next <= place_of(state, key)
        and place_of(state, key).0 <= last
        and not result.has(key) {
      result.size == limit
        and every found in result { place_of(state, found) <= place_of(state, key) }
    }
  }

  state.reports.all_by(it => it.by_time).from(next).through(last).limit(limit).keys()
}

spec fn place_of(state: State, key: ReportKey) -> Place {
  (state.reports.row(key)?.shaking.felt_at else Moment.epoch(), key.1)
}

spec fn only_dequeues(before: State, after: State) -> Bool {
  every period: Period {
    after.queued_sweeps.row(period) is none
      or after.queued_sweeps.row(period) == before.queued_sweeps.row(period)
  }
}
