// The stored data, and the rules that every change to it has to pass.
part state/follows
part state/notices
part state/quakes
part state/reports
part state/sweeps
part state/threads
part state/tremors

import server/saved_state { Tx }
import server/store
import ./geo { Point }
import ./matching { Formulas, Shaking, Source }
import ./names { Label }
import ./picture { Picture, TremorPicture }
import ./specs/counts { counts_each_once }
import ./specs/covers { are_apart }
import ./specs/fits { are_all_matched_or_waiting }
import ./specs/promises { loses_no_tremor }
import ./specs/told { is_in_order, only_adds }

pub const staff_role = 1

pub data Town { name: Label, center: Point }

pub type Period = (Moment, Moment)  // It includes both ends.

pub fn overlap(one: Period, other: Period) -> Bool { one.0 <= other.1 and other.0 <= one.1 }

// Staff have reviewed a cluster, and found no earthquake. Its key is the cluster's id.
pub data Dismissal { reason: Label }

pub type State {
  pub towns: store.Table<Text, Town> = store.Table(),
  pub formulas: Formulas? = none,
  pub quakes: store.Table<Text, Quake, store.InMemory, QuakeIndexes> = store.Table(),
  pub reports: store.Table<ReportKey, Report, store.InMemory, ReportIndexes> = store.Table(),
  pub postings: Postings = store.Table(),
  pub removals: Postings = store.Table(),  // of the reports that have been removed
  pub sweeps: store.Table<Period, Sweep, store.InMemory, SweepIndexes> = store.Table(),
  pub queued_sweeps: store.Table<Period, SweepPlan> = store.Table(),  // behind overlapping sweeps
  pub threads: store.Table<ThreadKey, Thread> = store.Table(),
  pub rechecks: store.Table<ThreadKey, Recheck, store.InMemory, RecheckIndexes> = store.Table(),
  pub tremors: store.Table<Text, Tremor, store.InMemory, TremorIndexes> = store.Table(),
  pub tallies: store.Table<TallyKey, Tally, store.InMemory, TallyIndexes> = store.Table(),
  pub tremor_rechecks: store.Table<Text, TremorRecheck, store.InMemory, TremorRecheckIndexes> =
    store.Table(),
  pub notices: store.Table<Int, Notice, store.InMemory, NoticeIndexes> = store.Table(),
  pub follows: store.Table<FollowKey, Follow> = store.Table(),
  pub witnesses: store.Table<(Text, Text), Witness> = store.Table(),
  pub dismissals: store.Table<Text, Dismissal> = store.Table(),
}

pub State is store.Tables

pub const database = saved_state.Database<State>.new()

// This and its like for the other tables look a row up by an id that was stored or checked.
pub fn State.town(self, id: Str) -> Town { @towns.get(id) else panic("towns are never removed") }

pub State is saved_state.Stored {
  keeps_members = true

  fn rules(before: State, after: State, edit tx: Tx) {
    // A new table won't compile until it's listed here.
    State {
      towns,
      formulas,
      quakes,
      reports,
      postings: _,
      removals: _,
      sweeps: _,
      queued_sweeps: _,
      threads,
      rechecks: _,
      tremors,
      tallies: _,
      tremor_rechecks: _,
      notices,
      follows,
      witnesses,
      dismissals,
    } = after

    is_same_list = formulas == before.formulas
      and towns.all_changes(before.towns, (_, _, _) => false)
      and quakes.all_changes(before.quakes, (_, _, _) => false)
      and dismissals.all_changes(before.dismissals, (_, _, _) => false)
      and tremors.all_changes(before.tremors, (_, _, now) => now?.status != some(:retracted))

    tx.guard_rule("only staff change what's official", tx.role >= staff_role or is_same_list)

    revised_in_order = quakes.all_changes(before.quakes, (_, was, now) => is_revision(was, now))
    kept_revised_in_order = tx.keeps_rule(
      "an earthquake changes only by a revision, and only while listed",
      revised_in_order,
    )
    proved require kept_revised_in_order

    only_own_reports = reports.all_changes(before.reports, ((resident, _), was, now) => {
      resident == tx.user_id or (was?.town == now?.town and was?.shaking == now?.shaking)
    })

    kept_only_own_reports =
      tx.keeps_rule("only its resident adds, alters or removes a report", only_own_reports)
    proved require kept_only_own_reports

    are_links_sound = reports.all_changes(before.reports, (_, _, now) => {
      if now is some(report) { after.has_sound_link(report) } else { true }
    })

    tx.guard_rule(
      "a report goes only to a listed earthquake that began by its posting",
      are_links_sound,
    )

    is_posted_now =
      reports.all_new_values(before.reports, it => it.shaking.posted_at, at => at == tx.now)
    kept_is_posted_now = tx.keeps_rule("a report's posting time is our clock's", is_posted_now)
    proved require kept_is_posted_now

    is_history_kept = notices.all_old_rows(before.notices, _ => false)
      and threads.all_changes(before.threads, (_, was, now) => {
        was is none or was?.opened_by == now?.opened_by
      })
      and tremors.all_changes(before.tremors, (_, was, now) => {
        earlier = was else return true
        now is some(later) and later.goes_on_from(earlier)
      })

    kept_is_history_kept =
      tx.keeps_rule("a notice never changes, and a thread opens once", is_history_kept)
    proved require kept_is_history_kept

    are_closings_announced = quakes.all_changes(before.quakes, (id, _, now) => {
      now?.standing == some(:listed) or after.has_just_announced(id)
    })

    kept_are_closings_announced =
      tx.keeps_rule("a withdrawal or a merge is saved with its notice", are_closings_announced)
    proved require kept_are_closings_announced

    is_news_true = notices.all_changes(before.notices, (number, _, now) => {
      now is some(notice) and tells_of_change(before, after, number, notice)
    })
      and threads.all_changes(before.threads, (key, _, _) => {
        notices.get(after.latest_notice()) is some(notice)
          and not before.notices.has(after.latest_notice())
          and notice.thread() == some(key)
      })
      and tremors.all_changes(before.tremors, (id, _, now) => {
        now is some(tremor)
          and not before.notices.has(tremor.told_by)
          and notices.get(tremor.told_by)?.tremor() == some(id)
      })

    kept_is_news_true = tx.keeps_rule(
      "a thread changes with a notice, and a notice tells of a real change",
      is_news_true,
    )
    proved require kept_is_news_true

    are_causes_in_time = notices.all_changes(before.notices, (_, _, now) => {
      notice = now else return true
      :confirmed(_, quake) = notice.news else return true
      tremors.get(notice.subject) is some(tremor)
        and notices.get(tremor.opened_by) is some(opening)
        and after.had_begun_by(quake, opening.at)
    })

    kept_are_causes_in_time = tx.keeps_rule(
      "shaking is confirmed only as an earthquake that had begun when its thread opened",
      are_causes_in_time,
    )
    proved require kept_are_causes_in_time

    are_duplicates_kept = quakes.all_changes(before.quakes, (id, was, now) => {
      quake = now else return false
      (if was is some(earlier) { quake.has_duplicates_of(earlier) } else { true })
        and if quake.standing is :merged(into) {
          quakes.get(into) is some(kept)
            and kept.standing is :listed
            and kept.duplicates.has(id)
            and kept.has_duplicates_of(quake)
        } else {
          true
        }
    })

    kept_are_duplicates_kept = tx.keeps_rule(
      "an earthquake keeps its duplicates, and a merge passes them on",
      are_duplicates_kept,
    )
    proved require kept_are_duplicates_kept

    are_witnesses_kept = reports.all_changes(before.reports, ((resident, _), was, now) => {
      link = now?.link else return true
      was?.link == some(link) or witnesses.has((resident, link.quake))
    })
      and witnesses.all_changes(
        before.witnesses,
        (key, was, _) => was is none or is_forgetting(tx, key.0),
      )

    kept_are_witnesses_kept =
      tx.keeps_rule("we remember whose reports an earthquake has had", are_witnesses_kept)
    proved require kept_are_witnesses_kept

    only_own_follows = follows.all_changes(before.follows, (key, _, _) => key.0 == tx.user_id)
    kept_only_own_follows = tx.keeps_rule("only its resident changes a follow", only_own_follows)
    proved require kept_only_own_follows

    are_follows_kept = follows.all_changes(before.follows, (key, was, now) => {
      spell = was else return true
      is_forgetting(tx, key.0) or (now is some(later) and after.goes_on_from(spell, later))
    })

    kept_are_follows_kept =
      tx.keeps_rule("we remember when a resident followed a town", are_follows_kept)
    proved require kept_are_follows_kept

    own_follows = follows.count_under(tx.user_id)
    tx.guard_rule(
      "a resident's follows are limited",
      own_follows <= max_follows_each or own_follows <= before.follows.count_under(tx.user_id),
      message: "You have started following towns too many times.",
    )

    own_reports = reports.count_under(tx.user_id)
    tx.guard_rule(
      "a resident's reports are limited",
      own_reports <= max_reports_each or own_reports <= before.reports.count_under(tx.user_id),
      message: "You have too many reports. Remove some old ones.",
    )

    // These cover the rows that a change doesn't touch, too. src/specs says what they mean.
    if not tx.skips_proof {
      proved require if before.has_sound_links() { after.has_sound_links() }
      proved require if before.has_sound_links() and counts_each_once(before) {
        counts_each_once(after)
      }

      proved require if are_all_matched_or_waiting(before) { are_all_matched_or_waiting(after) }
      proved require if is_in_order(before) { is_in_order(after) }
      proved require if are_apart(before) { are_apart(after) }
      proved require loses_no_tremor(before, after)

      // `told.adding_keeps_told` shows that this brings each resident their notices.
      proved require every resident: Text {
        if not is_forgetting(tx, resident) { only_adds(before, after, resident) }
      }
    }
  }
}

// Whether this is the change that deletes the rows of a resident who has left. No request makes it.
pub fn is_forgetting(tx: Tx, resident: Str) -> Bool {
  resident == tx.user_id and tx.caller_id == "" and tx.members.get(resident) is none
}
