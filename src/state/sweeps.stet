// The sweeps that are under way or queued. README.md calls a sweep a rematch.
part of state

pub type Place = (Moment, Text)  // in the order of `by_time`

// What has changed, and so which earthquakes a sweep tries its reports against. It's `general`
// after new formulas or a town's move, when any earthquake may fit differently. Otherwise the
// reports have already been tried against those that last changed before that time.
pub type Scope = general | changed_since(Moment)

// What a sweep has to do. `called_at` is when the first change that called for it was made.
pub data SweepPlan { scope: Scope, called_at: Moment }

// A rematch that's under way, of the reports that were felt in the period that's its key. It goes
// through them in the order of `by_time`.
pub data Sweep { plan: SweepPlan, next: Place, due: Moment }

pub data SweepIndexes { due: store.Due }

pub SweepIndexes is store.Indexes<Period, Sweep> {
  fn add_keys(edit self, _period: Period, sweep: Sweep) { @due.add(sweep.due) }
}

// The rest of this is for sweeps that an earlier release saved.
pub SweepPlan is store.Row {
  version = 2

  // Before there was a `changed_since`, a sweep tried every earthquake, whenever it had changed.
  fn upgrade(take old: QueuedSweepV1) -> SweepPlan {
    changed_since = old.changed_since else Moment.epoch()
    scope: Scope = if old.is_general { :general } else { :changed_since(changed_since) }
    SweepPlan { scope, called_at: old.since }
  }
}

pub Sweep is store.Row {
  version = 2

  fn upgrade(take old: SweepV1) -> Sweep {
    SweepV1 { next, due, is_general, since, changed_since } = old
    Sweep { plan: SweepPlan.upgrade(QueuedSweepV1 { is_general, since, changed_since }), next, due }
  }
}

data QueuedSweepV1 {
  is_general: Bool = true,
  since: Moment = Moment.epoch(),
  changed_since: Moment? = none,
}

data SweepV1 {
  next: Place,
  due: Moment,
  is_general: Bool = true,
  since: Moment = Moment.epoch(),
  changed_since: Moment? = none,
}

pub QueuedSweepV1 is store.Row
pub SweepV1 is store.Row
