// The stored data, and the rules that every change to it has to pass. Each part has some tables'
// rows, their indexes and the rules that guard them. What spans the tables is here.
part state/follows
part state/notices
part state/quakes
part state/reports
part state/sweeps
part state/threads
part state/tremors

import server/saved_state { Tx }
import server/store
import ./geo { Point }
import ./matching { Formulas, Shaking, Source }
import ./names { Label }
import ./picture { Picture, TremorPicture }
import ./specs/counts { counts_each_once }
import ./specs/covers { are_apart }
import ./specs/fits { are_all_matched_or_waiting }
import ./specs/promises { loses_no_thread }
import ./specs/told { is_in_order, only_adds }

pub const staff_role = 1

pub data Town { name: Label, center: Point }

pub type Period = (Moment, Moment)  // It includes both ends.

pub fn overlap(one: Period, other: Period) -> Bool { one.0 <= other.1 and other.0 <= one.1 }

// Staff have reviewed a cluster, and found no earthquake. Its key is the cluster's id.
pub data Dismissal { reason: Label }

pub type State {
  pub towns: store.Table<Text, Town> = store.Table(),
  pub formulas: Formulas? = none,
  pub quakes: store.Table<Text, Quake, store.InMemory, QuakeIndexes> = store.Table(),
  pub reports: store.Table<ReportKey, Report, store.InMemory, ReportIndexes> = store.Table(),
  pub postings: Postings = store.Table(),
  pub removals: Postings = store.Table(),  // of the reports that have been removed
  pub sweeps: store.Table<Period, Sweep, store.InMemory, SweepIndexes> = store.Table(),
  pub queued_sweeps: store.Table<Period, SweepPlan> = store.Table(),  // behind overlapping sweeps
  pub threads: store.Table<ThreadKey, Thread> = store.Table(),
  pub rechecks: store.Table<ThreadKey, Recheck, store.InMemory, RecheckIndexes> = store.Table(),
  pub tremors: store.Table<Text, Tremor, store.InMemory, TremorIndexes> = store.Table(),
  pub tallies: store.Table<TallyKey, Tally, store.InMemory, TallyIndexes> = store.Table(),
  pub tremor_rechecks: store.Table<Text, TremorRecheck, store.InMemory, TremorRecheckIndexes> =
    store.Table(),
  pub notices: store.Table<Int, Notice, store.InMemory, NoticeIndexes> = store.Table(),
  pub follows: store.Table<FollowKey, Follow> = store.Table(),
  pub witnesses: store.Table<(Text, Text), Witness> = store.Table(),
  pub dismissals: store.Table<Text, Dismissal> = store.Table(),
}

pub State is store.Tables

pub const database = saved_state.Database<State>.new()

// This and its like for the other tables look a row up by an id that was stored or checked.
pub fn State.town(self, id: Str) -> Town { @towns.get(id) else panic("towns are never removed") }

pub State is saved_state.Stored {
  keeps_members = true

  fn rules(before: State, after: State, edit tx: Tx) {
    // A new table won't compile until it's listed here, so decide what guards it. Postings,
    // removals, tallies, rechecks and sweeps are the server's own bookkeeping, and have no guard.
    State {
      towns: _,
      formulas: _,
      quakes: _,
      reports: _,
      postings: _,
      removals: _,
      sweeps: _,
      queued_sweeps: _,
      threads: _,
      rechecks: _,
      tremors: _,
      tallies: _,
      tremor_rechecks: _,
      notices: _,
      follows: _,
      witnesses: _,
      dismissals: _,
    } = after

    guard_official(before, after, edit tx)
    guard_quakes(before, after, edit tx)
    guard_reports(before, after, edit tx)
    guard_witnesses(before, after, edit tx)
    guard_threads(before, after, edit tx)
    guard_tremors(before, after, edit tx)
    guard_notices(before, after, edit tx)
    guard_follows(before, after, edit tx)

    // These cover the rows that a change doesn't touch, too. src/specs says what they mean.
    if not tx.skips_proof {
      proved require if before.has_sound_links() { after.has_sound_links() }
      proved require if before.has_sound_links() and counts_each_once(before) {
        counts_each_once(after)
      }

      proved require if are_all_matched_or_waiting(before) { are_all_matched_or_waiting(after) }
      proved require if is_in_order(before) { is_in_order(after) }
      proved require if are_apart(before) { are_apart(after) }
      proved require loses_no_thread(before, after)

      // `told.adding_keeps_told` shows that this brings each resident their notices.
      proved require every resident: Text {
        if not is_forgetting(tx, resident) { only_adds(before, after, resident) }
      }
    }
  }
}

fn guard_official(before: State, after: State, edit tx: Tx) {
  is_same = after.formulas == before.formulas
    and after.towns.all_changes(before.towns, (_, _, _) => false)
    and after.quakes.all_changes(before.quakes, (_, _, _) => false)
    and after.dismissals.all_changes(before.dismissals, (_, _, _) => false)
    and after.tremors.all_changes(before.tremors, (_, _, now) => now?.status != some(:retracted))

  tx.guard_rule("only staff change what's official", tx.role >= staff_role or is_same)
}

// Whether this is the change that deletes the rows of a resident who has left. No request makes it.
pub fn is_forgetting(tx: Tx, resident: Str) -> Bool {
  resident == tx.user_id and tx.caller_id == "" and tx.members.get(resident) is none
}
