// Matches reports again after the list, the formulas or a town has changed.
//
// A large earthquake has more reports than one change should touch. So the change that starts a
// sweep does its first batch, which is usually all of it, and the rest follow in the background.
import server/http
import server/jobs
import ./assignment { only_relinks }
import ./specs/counts { counts_each_once }
import ./specs/fits { are_all_matched_or_waiting, is_matched, is_matched_or_waiting, was_felt_in }
import ./state { database, Period, ReportKey, State, Sweep }

// A batch's work is counted in earthquakes tried, and saving a report costs about ten of those.
pub const usual_batch = 20_000
const work_per_report = 10

pub fn run_in_background(edit router: http.Router<Text>) {
  router.background(() => {
    jobs.when_due(
      database,
      state => state.sweeps.times(it => it.due),
      (state, tx, period) => { advance(edit state, period, tx.now) },
    )
  })
}

// Sweeps the reports that an earthquake could explain, which was said to begin at one time, and now
// is at another.
pub fn around(edit state: State, one: Moment, other: Moment, now: Moment, batch: Int) {
  claim only_relinks(old state, state)
  claim if counts_each_once(old state) { counts_each_once(state) }
  claim every key: ReportKey {
    if is_matched_or_waiting(old state, key)
        or fits.is_near(old state, key, one)
        or fits.is_near(old state, key, other) {
      is_matched_or_waiting(state, key)
    }
  }

  window = (assignment.matcher_for(state) else return).window
  (first, last) = (min(one, other), max(one, other))
  if last - first <= window * 2 {
    start(edit state, (first - window, last + window), now, batch)
  } else {
    start(edit state, (first - window, first + window), now, batch)
    start(edit state, (last - window, last + window), now, batch)
  }
}

pub fn everything(edit state: State, now: Moment, batch: Int = usual_batch) {
  claim only_relinks(old state, state)
  claim if counts_each_once(old state) { counts_each_once(state) }
  claim are_all_matched_or_waiting(state)

  start(edit state, whole_period(state) else return, now, batch)
}

// From when the first report was felt until the last was.
fn whole_period(state: State) -> Period? {
  claim every key: ReportKey {
    if state.reports.row(key) is not none {
      result is some((first, last)) and was_felt_in(state, key, first, last)
    }
  }

  first = try state.reports.all_by(it => it.by_time).limit(1).keys().first()
  last = try state.reports.all_by(it => it.by_time).reversed().limit(1).keys().first()
  (state.report(first).shaking.felt_at, state.report(last).shaking.felt_at)
}

// If the same period is already being swept, that sweep starts over.
fn start(edit state: State, period: Period, now: Moment, batch: Int) {
  claim only_relinks(old state, state)
  claim if counts_each_once(old state) { counts_each_once(state) }
  claim every key: ReportKey {
    if is_matched_or_waiting(old state, key) or was_felt_in(old state, key, period.0, period.1) {
      is_matched_or_waiting(state, key)
    }
  }

  take_over(edit state, period)
  spec rest = state
  state.sweeps.put(period, Sweep { next: (period.0, ""), due: now })
  prove every key: ReportKey {
    if was_felt_in(state, key, period.0, period.1) { fits.will_reach(state, period, key) }
  }

  prove fits.still_wait_outside(rest, state, period)

  advance(edit state, period, now, batch)
}

// Takes a period out of the other sweeps, so that a run of changes doesn't have its reports matched
// once for each. The sweep that's furthest on keeps it, or steady changes could keep us from ever
// reaching the last reports.
fn take_over(edit state: State, period: Period) {
  claim fits.still_wait_outside(old state, state, period)

  var overlapping = state.sweeps.all().to_list().filter(((other, sweep)) => {
    other != period and sweep.next.0 <= period.1 and period.0 <= other.1
  })

  overlapping.sort_by(((_, sweep)) => sweep.next.0)
  _ = overlapping.pop()
  for (other, _) in overlapping { cut_out(edit state, other, period) }
}

// Leaves the sweep of `whole` with what comes before `part`, and what comes after it.
fn cut_out(edit state: State, whole: Period, part: Period) {
  claim fits.still_wait_outside(old state, state, part)

  sweep = state.sweeps.get(whole) else panic("the sweep is under way")
  state.sweeps.remove(whole)
  if sweep.next.0 < part.0 { resume(edit state, (whole.0, part.0 - 1us), sweep) }
  if part.1 < whole.1 {
    first = part.1 + 1us
    resume(edit state, (first, whole.1), Sweep { ..sweep, next: (first, "") })
  }
}

// If that period has a sweep already, the one that has more left to do stays.
fn resume(edit state: State, period: Period, sweep: Sweep) {
  if state.sweeps.get(period) is some(other) and other.next <= sweep.next { return }
  state.sweeps.put(period, sweep)
}

// Does one batch.
pub fn advance(edit state: State, period: Period, now: Moment, batch: Int = usual_batch) {
  require batch > 0
  claim only_relinks(old state, state)
  claim if counts_each_once(old state) { counts_each_once(state) }
  claim every key: ReportKey {
    if is_matched_or_waiting(old state, key) { is_matched_or_waiting(state, key) }
  }

  sweep = state.sweeps.get(period) else panic("the sweep is under way")
  state.sweeps.remove(period)
  matcher = assignment.matcher_for(state) else return

  // This takes one more than the batch can do, which is where the next one starts.
  keys = next_reports(state, sweep.next, period.1, u32(batch.ceil_div(work_per_report) + 1))
  var work = 0
  for done, key in keys {
    invariant work >= done * work_per_report
    invariant done <= batch.ceil_div(work_per_report)
    invariant every i in 0..done { is_matched(state, keys[i]) }
    invariant every other: ReportKey {
      if is_matched(old state, other) { is_matched(state, other) }
    }

    if work >= batch {
      next = (state.report(key).shaking.felt_at, key.1)
      state.sweeps.put(period, Sweep { next, due: max(now, sweep.due) + 1ms })
      return
    }

    work += work_per_report + assignment.assign(edit state, matcher, key)
  }
}

// The first `limit` reports from a place in the order of `by_time`, of those felt by `last`.
fn next_reports(state: State, next: (Moment, Text), last: Moment, limit: u32) -> List<ReportKey> {
  claim result.size <= limit and every key in result { state.reports.row(key) is not none }
  claim every j in 0..result.size {
    every i in 0..j { place_of(state, result[i]) <= place_of(state, result[j]) }
  }

  claim every key: ReportKey {
    if state.reports.row(key) is not none
        and next <= place_of(state, key)
        and place_of(state, key).0 <= last
        and not result.has(key) {
      result.size == limit
        and every found in result { place_of(state, found) <= place_of(state, key) }
    }
  }

  state.reports.all_by(it => it.by_time).from(next).through(last).limit(limit).keys()
}

spec fn place_of(state: State, key: ReportKey) -> (Moment, Text) {
  (state.reports.row(key)?.shaking.felt_at else Moment.epoch(), key.1)
}
