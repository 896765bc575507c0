// Residents' reports, and what's remembered of them.
part of state

pub const max_reports_each = 5_000

// Ties a report to one revision of an earthquake. So a revision, a merge or a withdrawal frees all
// of its reports at once, however many there are, by moving on to the next.
pub data Link { quake: Text, revision: Int, mismatch: Int }

pub type ReportKey = (Text, Text)  // the resident, and the report's id

// Only one of a resident's reports with the same quake and revision is counted.
pub data Report { town: Text, shaking: Shaking, link: Link? = none, is_counted: Bool = false }

pub data ReportIndexes {
  by_time: store.Index<(Moment, Text)>,           // when it was felt, and its id
  unexplained: store.Index<(Moment, Text)>,       // the same, if it has no link
  by_fit: store.Index<(Text, Int, Text, Int)>,    // quake, revision, resident and mismatch
  counted: store.Index<(Text, Int, Text)>,        // quake, revision and resident
  by_level: store.Index<(Text, Text, Int, Int)>,  // quake, town, revision and strength, if counted

  // Each report is in just one of these, to spare memory.
  unexplained_by_town: store.Index<(Text, Int, Text, Moment)>,  // town, slot, resident and time
  linked_by_town: store.Index<(Text, Moment)>,
}

// Groups times, so that a resident's reports from a few seconds are next to each other.
pub fn slot_of(time: Moment) -> Int { time.ms().floor_div(10_000) }

pub ReportIndexes is store.Indexes<ReportKey, Report> {
  fn add_keys(edit self, key: ReportKey, report: Report) {
    felt_at = report.shaking.felt_at
    @by_time.add((felt_at, key.1))
    link = report.link else {
      @unexplained.add((felt_at, key.1))
      @unexplained_by_town.add((report.town, slot_of(felt_at), key.0, felt_at))
      return
    }

    @linked_by_town.add((report.town, felt_at))
    @by_fit.add((link.quake, link.revision, key.0, link.mismatch))
    if not report.is_counted { return }

    // The store refuses any change that would count a resident twice.
    @counted.add_unique((link.quake, link.revision, key.0))
    @by_level.add((link.quake, report.town, link.revision, report.shaking.strength))
  }
}

// A resident posted a report, which may since have been removed. Its key is the resident, the time
// and the report's id. Those that are too old to count toward a limit go when they next post.
pub data Posting {}

pub type Postings = store.Table<(Text, Moment, Text), Posting, store.Unsaved>

// A resident was told of an earthquake, by a report of theirs being linked to it. This outlasts the
// link and the report. Its key is the resident and the quake.
pub data Witness {}

pub fn State.report(self, key: ReportKey) -> Report {
  @reports.get(key) else panic("the report was just found")
}

// Returns the report's link, unless the earthquake has changed since it was made.
pub fn State.current_link(self, report: Report) -> Link? {
  // The earthquake is still listed, and began by the time that the report was posted.
  claim if @has_sound_link(report) and result is some(current) {
    @quakes.row(current.quake) is some(quake)
      and quake.standing is :listed
      and quake.source.began_at <= report.shaking.posted_at
  }

  link = try report.link
  if @quakes.get(link.quake)?.revision == some(link.revision) { link } else { none }
}

fn guard_reports(before: State, after: State, edit tx: Tx) {
  are_own = after.reports.all_changes(before.reports, ((resident, _), was, now) => {
    resident == tx.user_id or (was?.town == now?.town and was?.shaking == now?.shaking)
  })

  kept_are_own = tx.keeps_rule("only its resident adds, alters or removes a report", are_own)
  proved require kept_are_own

  are_links_sound = after.reports.all_changes(before.reports, (_, _, now) => {
    if now is some(report) { after.has_sound_link(report) } else { true }
  })

  tx.guard_rule(
    "a report goes only to a listed earthquake that began by its posting",
    are_links_sound,
  )

  is_posted_now =
    after.reports.all_new_values(before.reports, it => it.shaking.posted_at, at => at == tx.now)
  kept_is_posted_now = tx.keeps_rule("a report's posting time is our clock's", is_posted_now)
  proved require kept_is_posted_now

  own_reports = after.reports.count_under(tx.user_id)
  tx.guard_rule(
    "a resident's reports are limited",
    own_reports <= max_reports_each or own_reports <= before.reports.count_under(tx.user_id),
    message: "You have too many reports. Remove some old ones.",
  )
}

fn guard_witnesses(before: State, after: State, edit tx: Tx) {
  are_remembered = after.reports.all_changes(before.reports, ((resident, _), was, now) => {
    link = now?.link else return true
    was?.link == some(link) or after.witnesses.has((resident, link.quake))
  })
    and after.witnesses.all_changes(
      before.witnesses,
      (key, was, _) => was is none or is_forgetting(tx, key.0),
    )

  kept_are_remembered =
    tx.keeps_rule("we remember whose reports an earthquake has had", are_remembered)
  proved require kept_are_remembered
}

pub spec fn State.has_sound_links(self) -> Bool {
  every key: ReportKey {
    if @reports.row(key) is some(report) { @has_sound_link(report) }
  }
}

pub proof fn new_state_has_sound_links() { claim State {}.has_sound_links() }

// A link is sound if it's out of date, or else to a listed earthquake that began by the posting.
pub fn State.has_sound_link(self, report: Report) -> Bool {
  link = report.link else return true
  quake = @quakes.get(link.quake) else return false
  if link.revision != quake.revision { return link.revision < quake.revision }
  quake.standing is :listed and quake.source.began_at <= report.shaking.posted_at
}
