// The stored data, and the rules that every change to it has to pass.
import server/saved_state { Tx }
import server/store
import ./geo { Point }
import ./matching { Formulas, Shaking, Source }
import ./names { Label }
import ./picture { Picture, TremorPicture }
import ./specs/counts { counts_each_once }
import ./specs/covers { are_apart }
import ./specs/fits { are_all_matched_or_waiting }
import ./specs/promises { loses_no_tremor }
import ./specs/told { is_in_order, only_adds }

pub const staff_role = 1
pub const max_reports_each = 5_000
pub const max_follows_each = 1_000

pub data Town { name: Label, center: Point }

pub type Standing = listed | merged(into: Text) | withdrawn

pub data Quake {
  source: Source,
  standing: Standing = :listed,
  revision: Int = 1,                    // Goes up whenever the source or the standing changes.
  duplicates: List<Text> = [],          // Those merged into this one, directly or not.
  changed_at: Moment = Moment.epoch(),  // when it was listed or last revised
}

pub data QuakeIndexes { listed: store.Index<Moment>, unmerged: store.Index<Moment> }

pub QuakeIndexes is store.Indexes<Text, Quake> {
  fn add_keys(edit self, _id: Text, quake: Quake) {
    if quake.standing is :listed { @listed.add(quake.source.began_at) }
    if quake.standing is not :merged(_) { @unmerged.add(quake.source.began_at) }
  }
}

// Ties a report to one revision of an earthquake. So a revision, a merge or a withdrawal frees all
// of its reports at once, however many there are, by moving on to the next.
pub data Link { quake: Text, revision: Int, mismatch: Int }

pub type ReportKey = (Text, Text)  // the resident, and the report's id

// Only one of a resident's reports with the same quake and revision is counted.
pub data Report { town: Text, shaking: Shaking, link: Link? = none, is_counted: Bool = false }

pub data ReportIndexes {
  by_time: store.Index<(Moment, Text)>,           // when it was felt, and its id
  unexplained: store.Index<(Moment, Text)>,       // the same, if it has no link
  by_fit: store.Index<(Text, Int, Text, Int)>,    // quake, revision, resident and mismatch
  counted: store.Index<(Text, Int, Text)>,        // quake, revision and resident
  by_level: store.Index<(Text, Text, Int, Int)>,  // quake, town, revision and strength, if counted

  // Each report is in just one of these, to spare memory.
  unexplained_by_town: store.Index<(Text, Int, Text, Moment)>,  // town, slot, resident and time
  linked_by_town: store.Index<(Text, Moment)>,
}

// Groups times, so that a resident's reports from a few seconds are next to each other.
pub fn slot_of(time: Moment) -> Int { time.ms().floor_div(10_000) }

pub ReportIndexes is store.Indexes<ReportKey, Report> {
  fn add_keys(edit self, key: ReportKey, report: Report) {
    felt_at = report.shaking.felt_at
    @by_time.add((felt_at, key.1))
    link = report.link else {
      @unexplained.add((felt_at, key.1))
      @unexplained_by_town.add((report.town, slot_of(felt_at), key.0, felt_at))
      return
    }

    @linked_by_town.add((report.town, felt_at))
    @by_fit.add((link.quake, link.revision, key.0, link.mismatch))
    if not report.is_counted { return }

    // The store refuses any change that would count a resident twice.
    @counted.add_unique((link.quake, link.revision, key.0))
    @by_level.add((link.quake, report.town, link.revision, report.shaking.strength))
  }
}

// A resident posted a report, which may since have been removed. Its key is the resident, the time
// and the report's id. Those that are too old to count toward a limit go when they next post.
pub data Posting {}

pub type Postings = store.Table<(Text, Moment, Text), Posting, store.Unsaved>

pub type Period = (Moment, Moment)  // It includes both ends.

pub fn overlap(one: Period, other: Period) -> Bool { one.0 <= other.1 and other.0 <= one.1 }

pub type Place = (Moment, Text)  // in the order of `by_time`

// What has changed, and so which earthquakes a sweep tries its reports against. It's `general`
// after new formulas or a town's move, when any earthquake may fit differently. Otherwise the
// reports have already been tried against those that last changed before that time.
pub type Scope = general | changed_since(Moment)

// What a sweep has to do. `called_at` is when the first change that called for it was made.
pub data SweepPlan { scope: Scope, called_at: Moment }

// A rematch that's under way, of the reports that were felt in the period that's its key. It goes
// through them in the order of `by_time`.
pub data Sweep { plan: SweepPlan, next: Place, due: Moment }

pub data SweepIndexes { due: store.Due }

pub SweepIndexes is store.Indexes<Period, Sweep> {
  fn add_keys(edit self, _period: Period, sweep: Sweep) { @due.add(sweep.due) }
}

// The rest of this is for sweeps that an earlier release saved.
pub SweepPlan is store.Row {
  version = 2

  // Before there was a `changed_since`, a sweep tried every earthquake, whenever it had changed.
  fn upgrade(take old: QueuedSweepV1) -> SweepPlan {
    changed_since = old.changed_since else Moment.epoch()
    scope: Scope = if old.is_general { :general } else { :changed_since(changed_since) }
    SweepPlan { scope, called_at: old.since }
  }
}

pub Sweep is store.Row {
  version = 2

  fn upgrade(take old: SweepV1) -> Sweep {
    SweepV1 { next, due, is_general, since, changed_since } = old
    Sweep { plan: SweepPlan.upgrade(QueuedSweepV1 { is_general, since, changed_since }), next, due }
  }
}

data QueuedSweepV1 {
  is_general: Bool = true,
  since: Moment = Moment.epoch(),
  changed_since: Moment? = none,
}

data SweepV1 {
  next: Place,
  due: Moment,
  is_general: Bool = true,
  since: Moment = Moment.epoch(),
  changed_since: Moment? = none,
}

pub QueuedSweepV1 is store.Row
pub SweepV1 is store.Row

pub type ThreadKey = (Text, Text)  // the quake, and the town

// `opened_by` is the number of its first notice, and `told` is the picture in its latest.
pub data Thread { opened_by: Int, told: Picture, told_at: Moment }

// A town's picture may have changed since its thread was last looked at.
pub data Recheck {
  due: Moment,
  waiting_since: Moment? = none,  // when the thread's opening began to wait
  is_promised: Bool = false,      // by a merge or a confirmation, even if no resident counts
}

pub data RecheckIndexes { due: store.Due }

pub RecheckIndexes is store.Indexes<ThreadKey, Recheck> {
  fn add_keys(edit self, _key: ThreadKey, recheck: Recheck) { @due.add(recheck.due) }
}

pub type TremorStatus = unconfirmed | confirmed | retracted

// A town's thread about shaking that no listed earthquake explained. Its key is its own id.
// `opened_by` and `told_by` are the numbers of its first and latest notices.
pub data Tremor {
  town: Text,
  covers: Period,
  status: TremorStatus = :unconfirmed,
  opened_by: Int,
  told: TremorPicture,
  told_by: Int,
  told_at: Moment,
}

pub data TremorIndexes {
  by_start: store.Index<(Text, Moment)>,  // the town, and `covers.0`
  unconfirmed: store.Index<Int>,          // by `opened_by`
}

pub TremorIndexes is store.Indexes<Text, Tremor> {
  fn add_keys(edit self, _id: Text, tremor: Tremor) {
    @by_start.add((tremor.town, tremor.covers.0))
    if tremor.status is :unconfirmed { @unconfirmed.add(tremor.opened_by) }
  }
}

// How many of a resident's reports a tremor covers, by their strength if they're unexplained, and
// otherwise by the earthquake that they're linked to. No count is 0, and no tally is empty.
pub data Tally { unexplained: Map<Int, Int> = Map(), assigned: Map<Text, Int> = Map() }

pub type TallyKey = (Text, Text)  // the tremor, and the resident

pub fn Tally.strongest(self) -> Int? { @unexplained.keys().max() }

pub data TallyIndexes {
  by_level: store.Index<(Text, Int)>,  // the tremor, and the strongest
  assigned: store.Index<Text>,         // the tremor, if any report is assigned
}

pub TallyIndexes is store.Indexes<TallyKey, Tally> {
  fn add_keys(edit self, key: TallyKey, tally: Tally) {
    if tally.strongest() is some(strength) { @by_level.add((key.0, strength)) }
    if not tally.assigned.is_empty() { @assigned.add(key.0) }
  }
}

// A tremor's tallies have changed since it was last looked at. Its key is the tremor's id.
pub data TremorRecheck { due: Moment }

pub data TremorRecheckIndexes { due: store.Due }

pub TremorRecheckIndexes is store.Indexes<Text, TremorRecheck> {
  fn add_keys(edit self, _id: Text, recheck: TremorRecheck) { @due.add(recheck.due) }
}

pub type News =
  | opened(town: Text, picture: Picture)
  | corrected(town: Text, was: Picture, picture: Picture)
  | merged(into: Text)
  | withdrawn
  | unconfirmed(town: Text, was: TremorPicture?, picture: TremorPicture)
  | confirmed(town: Text, quake: Text)
  | retracted(town: Text)

// Notices are numbered from 1. Each is stored once, however many people it's for.
// `subject` is the id of the earthquake or the tremor that it's about.
pub data Notice { at: Moment, subject: Text, news: News }
pub Notice is store.Row { subject as "quake" }

// The earthquake's thread that it opens or corrects.
pub fn Notice.thread(self) -> ThreadKey? {
  (:opened(town, _) | :corrected(town, _, _)) = @news else return none
  (@subject, town)
}

pub fn Notice.tremor(self) -> Text? {
  if @news is :unconfirmed(_, _, _) | :confirmed(_, _) | :retracted(_) { @subject } else { none }
}

pub data NoticeIndexes {
  by_town: store.Index<(Text, Bool)>,  // and whether it's early word
  openings: store.Index<Text>,         // by town, if it opened a thread
  closings: store.Index<Int>,
  endings: store.Index<Text>,  // by town, if it ended an unconfirmed thread
  confirmations: store.Index<ThreadKey>,
}

pub NoticeIndexes is store.Indexes<Int, Notice> {
  fn add_keys(edit self, number: Int, notice: Notice) {
    match notice.news {
      :opened(town, _) | :corrected(town, _, _) => @by_town.add((town, false))
      :unconfirmed(town, _, _) => @by_town.add((town, true))
      :merged(_) | :withdrawn => @closings.add(number)
      :confirmed(town, _) | :retracted(town) => @endings.add(town)
    }

    if notice.news is :opened(town, _) | :unconfirmed(town, none, _) { @openings.add(town) }
    if notice.news is :confirmed(town, quake) { @confirmations.add((quake, town)) }
  }
}

// A resident was told of an earthquake, by a report of theirs being linked to it. This outlasts the
// link and the report. Its key is the resident and the quake.
pub data Witness {}

// It's `off` if it has been for a whole spell, and otherwise `off_after` the notice that was the
// latest when it was turned off. To turn it on after any later notice takes a new spell.
pub type EarlyWord = on | off | off_after(Int)

// One spell of following a town. It's measured in notices and not in time, so that a clock can't
// put them out of order: `after` was the latest when it began, and `through` when it ended.
pub data Follow { town: Text, after: Int, through: Int? = none, early_word: EarlyWord = :on }

pub type FollowKey = (Text, Text, Int)  // the resident, the town, and `after`

// Staff have reviewed a cluster, and found no earthquake. Its key is the cluster's id.
pub data Dismissal { reason: Label }

pub type State {
  pub towns: store.Table<Text, Town> = store.Table(),
  pub formulas: Formulas? = none,
  pub quakes: store.Table<Text, Quake, store.InMemory, QuakeIndexes> = store.Table(),
  pub reports: store.Table<ReportKey, Report, store.InMemory, ReportIndexes> = store.Table(),
  pub postings: Postings = store.Table(),
  pub removals: Postings = store.Table(),  // of the reports that have been removed
  pub sweeps: store.Table<Period, Sweep, store.InMemory, SweepIndexes> = store.Table(),
  pub queued_sweeps: store.Table<Period, SweepPlan> = store.Table(),  // behind overlapping sweeps
  pub threads: store.Table<ThreadKey, Thread> = store.Table(),
  pub rechecks: store.Table<ThreadKey, Recheck, store.InMemory, RecheckIndexes> = store.Table(),
  pub tremors: store.Table<Text, Tremor, store.InMemory, TremorIndexes> = store.Table(),
  pub tallies: store.Table<TallyKey, Tally, store.InMemory, TallyIndexes> = store.Table(),
  pub tremor_rechecks: store.Table<Text, TremorRecheck, store.InMemory, TremorRecheckIndexes> =
    store.Table(),
  pub notices: store.Table<Int, Notice, store.InMemory, NoticeIndexes> = store.Table(),
  pub follows: store.Table<FollowKey, Follow> = store.Table(),
  pub witnesses: store.Table<(Text, Text), Witness> = store.Table(),
  pub dismissals: store.Table<Text, Dismissal> = store.Table(),
}

pub State is store.Tables

pub const database = saved_state.Database<State>.new()

// These look a row up by an id that was stored or checked.
pub fn State.town(self, id: Str) -> Town { @towns.get(id) else panic("towns are never removed") }

pub fn State.quake(self, id: Str) -> Quake {
  @quakes.get(id) else panic("quakes are never removed")
}

pub fn State.tremor(self, id: Str) -> Tremor {
  @tremors.get(id) else panic("tremors are never removed")
}

pub fn State.report(self, key: ReportKey) -> Report {
  @reports.get(key) else panic("the report was just found")
}

pub fn State.had_begun_by(self, id: Str, time: Moment) -> Bool {
  @quakes.get(id) is some(quake) and quake.source.began_at <= time
}

pub fn State.latest_notice(self) -> Int { @notices.size() }

// The latest notice as of when the spell last had early word on, if it ever did.
pub fn State.early_word_through(self, follow: Follow) -> Int? {
  match follow.early_word {
    :on => follow.through else @latest_notice()
    :off_after(number) => number
    :off => none
  }
}

// Returns the report's link, unless the earthquake has changed since it was made.
pub fn State.current_link(self, report: Report) -> Link? {
  // The earthquake is still listed, and began by the time that the report was posted.
  claim if @has_sound_link(report) and result is some(current) {
    @quakes.row(current.quake) is some(quake)
      and quake.standing is :listed
      and quake.source.began_at <= report.shaking.posted_at
  }

  link = try report.link
  if @quakes.get(link.quake)?.revision == some(link.revision) { link } else { none }
}

pub State is saved_state.Stored {
  keeps_members = true

  fn rules(before: State, after: State, edit tx: Tx) {
    // A new table won't compile until it's listed here.
    State {
      towns,
      formulas,
      quakes,
      reports,
      postings: _,
      removals: _,
      sweeps: _,
      queued_sweeps: _,
      threads,
      rechecks: _,
      tremors,
      tallies: _,
      tremor_rechecks: _,
      notices,
      follows,
      witnesses,
      dismissals,
    } = after

    is_same_list = formulas == before.formulas
      and towns.all_changes(before.towns, (_, _, _) => false)
      and quakes.all_changes(before.quakes, (_, _, _) => false)
      and dismissals.all_changes(before.dismissals, (_, _, _) => false)
      and tremors.all_changes(before.tremors, (_, _, now) => now?.status != some(:retracted))

    tx.guard_rule("only staff change what's official", tx.role >= staff_role or is_same_list)

    revised_in_order = quakes.all_changes(before.quakes, (_, was, now) => is_revision(was, now))
    kept_revised_in_order = tx.keeps_rule(
      "an earthquake changes only by a revision, and only while listed",
      revised_in_order,
    )
    proved require kept_revised_in_order

    only_own_reports = reports.all_changes(before.reports, ((resident, _), was, now) => {
      resident == tx.user_id or (was?.town == now?.town and was?.shaking == now?.shaking)
    })

    kept_only_own_reports =
      tx.keeps_rule("only its resident adds, alters or removes a report", only_own_reports)
    proved require kept_only_own_reports

    are_links_sound = reports.all_changes(before.reports, (_, _, now) => {
      if now is some(report) { after.has_sound_link(report) } else { true }
    })

    tx.guard_rule(
      "a report goes only to a listed earthquake that began by its posting",
      are_links_sound,
    )

    is_posted_now =
      reports.all_new_values(before.reports, it => it.shaking.posted_at, at => at == tx.now)
    kept_is_posted_now = tx.keeps_rule("a report's posting time is our clock's", is_posted_now)
    proved require kept_is_posted_now

    is_history_kept = notices.all_old_rows(before.notices, _ => false)
      and threads.all_changes(before.threads, (_, was, now) => {
        was is none or was?.opened_by == now?.opened_by
      })
      and tremors.all_changes(before.tremors, (_, was, now) => {
        earlier = was else return true
        now is some(later) and later.goes_on_from(earlier)
      })

    kept_is_history_kept =
      tx.keeps_rule("a notice never changes, and a thread opens once", is_history_kept)
    proved require kept_is_history_kept

    are_closings_announced = quakes.all_changes(before.quakes, (id, _, now) => {
      now?.standing == some(:listed) or after.has_just_announced(id)
    })

    kept_are_closings_announced =
      tx.keeps_rule("a withdrawal or a merge is saved with its notice", are_closings_announced)
    proved require kept_are_closings_announced

    is_news_true = notices.all_changes(before.notices, (number, _, now) => {
      now is some(notice) and tells_of_change(before, after, number, notice)
    })
      and threads.all_changes(before.threads, (key, _, _) => {
        notices.get(after.latest_notice()) is some(notice)
          and not before.notices.has(after.latest_notice())
          and notice.thread() == some(key)
      })
      and tremors.all_changes(before.tremors, (id, _, now) => {
        now is some(tremor)
          and not before.notices.has(tremor.told_by)
          and notices.get(tremor.told_by)?.tremor() == some(id)
      })

    kept_is_news_true = tx.keeps_rule(
      "a thread changes with a notice, and a notice tells of a real change",
      is_news_true,
    )
    proved require kept_is_news_true

    are_causes_in_time = notices.all_changes(before.notices, (_, _, now) => {
      notice = now else return true
      :confirmed(_, quake) = notice.news else return true
      tremors.get(notice.subject) is some(tremor)
        and notices.get(tremor.opened_by) is some(opening)
        and after.had_begun_by(quake, opening.at)
    })

    kept_are_causes_in_time = tx.keeps_rule(
      "shaking is confirmed only as an earthquake that had begun when its thread opened",
      are_causes_in_time,
    )
    proved require kept_are_causes_in_time

    are_duplicates_kept = quakes.all_changes(before.quakes, (id, was, now) => {
      quake = now else return false
      (if was is some(earlier) { quake.has_duplicates_of(earlier) } else { true })
        and if quake.standing is :merged(into) {
          quakes.get(into) is some(kept)
            and kept.standing is :listed
            and kept.duplicates.has(id)
            and kept.has_duplicates_of(quake)
        } else {
          true
        }
    })

    kept_are_duplicates_kept = tx.keeps_rule(
      "an earthquake keeps its duplicates, and a merge passes them on",
      are_duplicates_kept,
    )
    proved require kept_are_duplicates_kept

    are_witnesses_kept = reports.all_changes(before.reports, ((resident, _), was, now) => {
      link = now?.link else return true
      was?.link == some(link) or witnesses.has((resident, link.quake))
    })
      and witnesses.all_changes(
        before.witnesses,
        (key, was, _) => was is none or is_forgetting(tx, key.0),
      )

    kept_are_witnesses_kept =
      tx.keeps_rule("we remember whose reports an earthquake has had", are_witnesses_kept)
    proved require kept_are_witnesses_kept

    only_own_follows = follows.all_changes(before.follows, (key, _, _) => key.0 == tx.user_id)
    kept_only_own_follows = tx.keeps_rule("only its resident changes a follow", only_own_follows)
    proved require kept_only_own_follows

    are_follows_kept = follows.all_changes(before.follows, (key, was, now) => {
      spell = was else return true
      is_forgetting(tx, key.0) or (now is some(later) and after.goes_on_from(spell, later))
    })

    kept_are_follows_kept =
      tx.keeps_rule("we remember when a resident followed a town", are_follows_kept)
    proved require kept_are_follows_kept

    own_follows = follows.count_under(tx.user_id)
    tx.guard_rule(
      "a resident's follows are limited",
      own_follows <= max_follows_each or own_follows <= before.follows.count_under(tx.user_id),
      message: "You have started following towns too many times.",
    )

    own_reports = reports.count_under(tx.user_id)
    tx.guard_rule(
      "a resident's reports are limited",
      own_reports <= max_reports_each or own_reports <= before.reports.count_under(tx.user_id),
      message: "You have too many reports. Remove some old ones.",
    )

    // These cover the rows that a change doesn't touch, too. src/specs says what they mean.
    if not tx.skips_proof {
      proved require if before.has_sound_links() { after.has_sound_links() }
      proved require if before.has_sound_links() and counts_each_once(before) {
        counts_each_once(after)
      }

      proved require if are_all_matched_or_waiting(before) { are_all_matched_or_waiting(after) }
      proved require if is_in_order(before) { is_in_order(after) }
      proved require if are_apart(before) { are_apart(after) }
      proved require loses_no_tremor(before, after)

      // `told.adding_keeps_told` shows that this brings each resident their notices.
      proved require every resident: Text {
        if not is_forgetting(tx, resident) { only_adds(before, after, resident) }
      }
    }
  }
}

// Whether a new notice says what has just happened. A correction has to be material.
fn tells_of_change(before: State, after: State, number: Int, notice: Notice) -> Bool {
  if notice.tremor() is some(id) {
    tremor = after.tremors.get(id) else return false
    return tremor.told_by == number
      and after.tells_of_tremor(before.tremors.get(id), tremor, notice.news)
  }

  if before.quakes.get(notice.subject)?.standing != some(:listed) { return false }
  standing = after.quakes.get(notice.subject)?.standing
  match notice.news {
    :opened(town, now) => not before.threads.has((notice.subject, town))
      and after.threads.get((notice.subject, town))
        == some(Thread { opened_by: number, told: now, told_at: notice.at })
    :corrected(town, was, now) => before.threads.get((notice.subject, town))?.told == some(was)
      and after.threads.get((notice.subject, town))?.told == some(now)
      and picture.is_material_change(was, now)
    :merged(into) => standing == some(:merged(into))
    :withdrawn => standing == some(:withdrawn)
    else => false
  }
}

fn State.tells_of_tremor(self, was: Tremor?, now: Tremor, news: News) -> Bool {
  earlier = was
    else return now.status is :unconfirmed
      and now.opened_by == now.told_by
      and news == :unconfirmed(now.town, none, now.told)

  match now.status {
    :unconfirmed => news == :unconfirmed(now.town, earlier.told, now.told)
      and picture.is_material_for_tremor(earlier.told, now.told)
    :confirmed => news is :confirmed(town, quake)
      and town == now.town
      and @quakes.get(quake)?.standing == some(:listed)
      and (@threads.has((quake, town)) or @rechecks.get((quake, town))?.is_promised == some(true))
    :retracted => news == :retracted(now.town)
  }
}

// A thread keeps its town, its time and what it covers for good, and an ending is final.
pub fn Tremor.goes_on_from(self, was: Tremor) -> Bool {
  was.status is :unconfirmed
    and @town == was.town
    and @covers == was.covers
    and @opened_by == was.opened_by
    and @told.felt_at == was.told.felt_at
}

// Whether this is the change that deletes the rows of a resident who has left. No request makes it.
pub fn is_forgetting(tx: Tx, resident: Str) -> Bool {
  resident == tx.user_id and tx.caller_id == "" and tx.members.get(resident) is none
}

// A spell may end at the latest notice, or go on again if there's been none since it ended. So may
// its early word, which may also begin if there's been none since the spell did.
pub fn State.goes_on_from(self, was: Follow, now: Follow) -> Bool {
  latest = @latest_notice()
  begins_early_word = was.early_word is :off and now.early_word is :on and was.after == latest
  now.town == was.town
    and now.after == was.after
    and (now.through else latest) == (was.through else latest)
    and (@early_word_through(now) == @early_word_through(was) or begins_early_word)
}

fn Quake.has_duplicates_of(self, other: Quake) -> Bool {
  own = Set.of(@duplicates)
  other.duplicates.all(name => own.has(name))
}

// Whether the latest notice says that the earthquake has been merged or withdrawn, as it has.
pub fn State.has_just_announced(self, id: Str) -> Bool {
  notice = @notices.get(@latest_notice()) else return false
  notice.subject == id and match (@quakes.get(id)?.standing, notice.news) {
    (some(:withdrawn), :withdrawn) => true
    (some(:merged(into)), :merged(announced)) => into == announced
    else => false
  }
}

pub spec fn State.has_sound_links(self) -> Bool {
  every key: ReportKey {
    if @reports.row(key) is some(report) { @has_sound_link(report) }
  }
}

pub proof fn new_state_has_sound_links() { claim State {}.has_sound_links() }

// A link is sound if it's out of date, or else to a listed earthquake that began by the posting.
pub fn State.has_sound_link(self, report: Report) -> Bool {
  link = report.link else return true
  quake = @quakes.get(link.quake) else return false
  if link.revision != quake.revision { return link.revision < quake.revision }
  quake.standing is :listed and quake.source.began_at <= report.shaking.posted_at
}

fn is_revision(before: Quake?, after: Quake?) -> Bool {
  now = after else return false
  was = before else return now.standing is :listed
  is_same = now.source == was.source and now.standing == was.standing
  was.standing is :listed
    and if is_same { now.revision == was.revision } else { now.revision > was.revision }
}
