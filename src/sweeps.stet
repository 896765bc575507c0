// Matches reports again after the list, the formulas or a town has changed.
//
// A large earthquake has more reports than one change should touch. So the change that starts a
// sweep does its first batch, which is usually all of it, and the rest follow in the background.
import server/http
import server/jobs
import ./assignment { only_relinks }
import ./specs/counts { counts_each_once }
import ./state { database, Period, State, Sweep }

// A batch's work is counted in earthquakes tried, and saving a report costs about ten of those.
pub const usual_batch = 20_000
const work_per_report = 10

pub fn run_in_background(edit router: http.Router<Text>) {
  router.background(() => {
    jobs.when_due(
      database,
      state => state.sweeps.times(it => it.due),
      (state, tx, period) => { advance(edit state, period, tx.now) },
    )
  })
}

// Sweeps the reports that an earthquake could explain, which was said to begin at one time, and now
// is at another.
pub fn around(edit state: State, one: Moment, other: Moment, now: Moment, batch: Int) {
  claim only_relinks(old state, state)
  claim if counts_each_once(old state) { counts_each_once(state) }

  window = (assignment.matcher_for(state) else return).window
  (first, last) = (min(one, other), max(one, other))
  if last - first <= window * 2 {
    start(edit state, (first - window, last + window), now, batch)
  } else {
    start(edit state, (first - window, first + window), now, batch)
    start(edit state, (last - window, last + window), now, batch)
  }
}

pub fn everything(edit state: State, now: Moment, batch: Int = usual_batch) {
  claim only_relinks(old state, state)
  claim if counts_each_once(old state) { counts_each_once(state) }

  first = state.reports.all_by(it => it.by_time).limit(1).values().first() else return
  last = state.reports.all_by(it => it.by_time).reversed().limit(1).values().first() else return
  start(edit state, (first.shaking.felt_at, last.shaking.felt_at), now, batch)
}

// If the same period is already being swept, that sweep starts over.
fn start(edit state: State, period: Period, now: Moment, batch: Int) {
  state.sweeps.put(period, Sweep { next: (period.0, ""), due: now })
  advance(edit state, period, now, batch)
}

// Does one batch.
pub fn advance(edit state: State, period: Period, now: Moment, batch: Int = usual_batch) {
  claim only_relinks(old state, state)
  claim if counts_each_once(old state) { counts_each_once(state) }

  sweep = state.sweeps.get(period) else panic("the sweep is under way")
  state.sweeps.remove(period)
  matcher = assignment.matcher_for(state) else return

  left = state.reports.all_by(it => it.by_time).from(sweep.next).through(period.1)
  var work = 0

  // This takes one more than the batch can do, which is where the next one starts.
  for key in left.limit(batch.ceil_div(work_per_report) + 1).keys() {
    if work >= batch {
      next = (state.report(key).shaking.felt_at, key.1)
      state.sweeps.put(period, Sweep { next, due: max(now, sweep.due) + 1ms })
      return
    }

    work += work_per_report + assignment.assign(edit state, matcher, key)
  }
}
