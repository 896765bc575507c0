// What it means for each resident to count once. Only proofs use this.
import ../state { ReportKey, State }

// Each resident whose reports are assigned to an earthquake counts for it exactly once, by the one
// that fits best.
pub spec fn counts_each_once(state: State) -> Bool {
  every group: Group {
    if is_current(state, group) { counts_once(state, group) }
  }
}

pub proof fn new_state_counts_each_once() { claim counts_each_once(State {}) }

// A resident's reports of one revision of an earthquake.
pub data Group { resident: Text, quake: Text, revision: Int }

pub spec fn is_current(state: State, group: Group) -> Bool {
  state.quakes.row(group.quake)?.revision == some(group.revision)
}

pub spec fn counts_once(state: State, group: Group) -> Bool {
  (every key: ReportKey { not is_in(state, group, key) })
    or (any best: ReportKey { counts_only(state, group, best) })
}

pub spec fn counts_only(state: State, group: Group, best: ReportKey) -> Bool {
  is_in(state, group, best) and every key: ReportKey {
    if is_in(state, group, key) {
      is_counted(state, key) == (key == best) and mismatch(state, best) <= mismatch(state, key)
    }
  }
}

pub spec fn is_in(state: State, group: Group, key: ReportKey) -> Bool {
  link = state.reports.row(key)?.link else return false
  key.0 == group.resident and link.quake == group.quake and link.revision == group.revision
}

pub spec fn is_counted(state: State, key: ReportKey) -> Bool {
  state.reports.row(key)?.is_counted == some(true)
}

pub spec fn mismatch(state: State, key: ReportKey) -> Int {
  state.reports.row(key)?.link?.mismatch else 0
}

pub proof fn unlinked_report_is_ignored(before: State, after: State, key: ReportKey) {
  require identical(before.quakes, after.quakes), after.reports.differs_only_at(before.reports, key)
  require before.reports.row(key)?.link is none, after.reports.row(key)?.link is none
  claim if counts_each_once(before) { counts_each_once(after) }
}
