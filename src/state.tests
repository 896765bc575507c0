// These tests break each rule in `State.rules` on purpose. The routes never do, so nothing else
// would notice if a rule were weakened or removed.
import server/members
import ./samples { plain_formulas, second, source_at }

const norcia = Town { name: "Norcia", center: Point { latitude: 42.8, longitude: 13.1 } }

fn sample_state() -> State {
  var state = State {}
  state.quakes.put("a", Quake { source: source_at(0, 4) })
  state.quakes.put("kept", Quake { source: source_at(0, 4), duplicates: ["twin"] })
  state.quakes.put("gone", Quake { source: source_at(0, 4), standing: :withdrawn, revision: 2 })
  state.reports.put(("ann", "1"), Report { ..report_of("a", 1), is_counted: true })
  state.notices.put(1, Notice {
    at: second(0),
    subject: "a",
    news: :opened("norcia", one_resident()),
  })

  state.threads.put(("a", "norcia"), Thread {
    opened_by: 1,
    told: one_resident(),
    told_at: second(0),
  })

  for resident in ["ann", "bo"] { state.witnesses.put((resident, "a"), Witness {}) }
  state.follows.put(("ann", "norcia", 0), Follow { town: "norcia", after: 0 })
  state.follows.put(("ann", "visso", 0), Follow { town: "visso", after: 0, through: 1 })
  state.follows.put(("ann", "milan", 0), Follow { town: "milan", after: 0, through: 0 })
  state
}

fn one_resident() -> Picture {
  Picture { began_at: second(0), magnitude: 4, residents: 1, average_strength: 4.0 }
}

fn report_of(quake: Str, revision: Int, posted: Int = 0) -> Report {
  shaking = Shaking { felt_at: second(0), posted_at: second(posted), strength: 4 }
  Report { town: "norcia", shaking, link: Link { quake, revision, mismatch: 0 } }
}

fn edit_quake(edit state: State, id: Str, make_edit: fn(edit Quake)) {
  expect state.quakes.update(id, make_edit)
}

// Returns the rule that `user` would break by making this edit, or "" if it's allowed.
fn broken_by(user: Str, make_edit: fn(edit State)) -> Text {
  role = if user == "chief" { staff_role } else { 0 }
  broken_in(saved_state.fake_tx(user, second(0), role), sample_state(), make_edit)
}

fn broken_in(take tx: Tx, before: State, make_edit: fn(edit State)) -> Text {
  var after = copy before
  make_edit(edit after)
  saved_state.run_rules(before, after, edit tx)
  if tx.broken_rule is some(rule) { "{rule.text()}" } else { "" }
}

test "only staff change what's official" {
  rule = "only staff change what's official"
  expect broken_by("chief", state => state.towns.put("norcia", norcia)) == ""
  expect broken_by("ann", state => state.towns.put("norcia", norcia)) == rule
  expect broken_by("ann", state => state.formulas = plain_formulas()) == rule
  expect broken_by("ann", state => state.dismissals.put("c", Dismissal { reason: "no" })) == rule
  expect broken_by("ann", state => state.quakes.put("b", Quake { source: source_at(0, 4) })) == rule
}

test "an earthquake changes only by a revision, and only while listed" {
  rule = "an earthquake changes only by a revision, and only while listed"
  revised = Quake { source: source_at(9, 4), revision: 3 }
  expect broken_by("chief", state => state.quakes.put("a", revised)) == ""
  expect broken_by("chief", state => state.quakes.put("gone", revised)) == rule
  expect broken_by("chief", state => state.quakes.remove("a")) == rule
  expect broken_by("chief", state => edit_quake(edit state, "a", it => it.source = revised.source))
    == rule
  expect broken_by("chief", state => edit_quake(edit state, "a", it => it.standing = :withdrawn))
    == rule
}

test "only its resident adds, alters or removes a report" {
  rule = "only its resident adds, alters or removes a report"
  expect broken_by("ann", state => state.reports.remove(("ann", "1"))) == ""
  expect broken_by("chief", state => state.reports.remove(("ann", "1"))) == rule
  expect broken_by("bo", state => state.reports.put(("ann", "2"), report_of("a", 1))) == rule
  expect broken_by("", state => state.reports.put(("ann", "1"), report_of("a", 1, posted: 5)))
    == rule
}

test "a report goes only to a listed earthquake that began by its posting" {
  rule = "a report goes only to a listed earthquake that began by its posting"
  expect broken_by("bo", state => state.reports.put(("bo", "1"), report_of("a", 1))) == ""
  bad = each(
    report_of("a", 1, posted: -1),
    report_of("a", 2),
    report_of("gone", 2),
    report_of("z", 1),
  )
  expect broken_by("bo", state => state.reports.put(("bo", "1"), bad)) == rule
}

test "the store won't count a resident twice for one earthquake" {
  counted = Report { ..report_of("a", 1), town: "visso", is_counted: true }
  expect sample_state().reports.has_conflict(("ann", "2"), counted)
  expect not sample_state().reports.has_conflict(("bo", "2"), counted)
}

test "a resident's reports are limited" {
  count = each(5_000, 5_001)
  broken = broken_by("bo", state => {
    for i in 0..count { state.reports.put(("bo", "{i}"), report_of("a", 1)) }
  })

  expect broken.starts_with("You have too many reports") == (count == 5_001)
}

test "a notice never changes, and a thread opens once" {
  rule = "an earthquake's thread opens once, and stays"
  reopened = Thread { opened_by: 2, told: one_resident(), told_at: second(0) }
  expect broken_by("chief", state => state.notices.remove(1)) == "a notice never changes"
  expect broken_by("chief", state => state.threads.remove(("a", "norcia"))) == rule
  expect broken_by("chief", state => state.threads.put(("a", "norcia"), reopened)) == rule
}

test "a resident changes only their own follows, which are limited" {
  follow = Follow { town: "norcia", after: 0 }
  expect broken_by("bo", state => state.follows.put(("cy", "norcia", 0), follow))
    == "only its resident changes a follow"

  count = each(1_000, 1_001)
  broken =
    broken_by("bo", state => for i in 0..count { state.follows.put(("bo", "norcia", i), follow) })
  expect broken.starts_with("You have started following") == (count == 1_001)
}

test "a withdrawal or a merge is saved with its notice" {
  (quake, news) = each(("a", News.withdrawn), ("gone", News.withdrawn), ("a", News.merged("b")))
  broken = broken_by("chief", state => {
    state.quakes.put("a", Quake { source: source_at(0, 4), standing: :withdrawn, revision: 2 })
    state.notices.put(2, Notice { at: second(0), subject: quake, news })
  })

  is_right = quake == "a" and news is :withdrawn
  expect broken == if is_right { "" } else { "a withdrawal or a merge is saved with its notice" }
}

test "we remember whose reports an earthquake has had" {
  rule = "we remember whose reports an earthquake has had"
  expect broken_by("cy", state => state.reports.put(("cy", "1"), report_of("a", 1))) == rule
  expect broken_by("chief", state => state.witnesses.remove(("ann", "a"))) == rule
  expect broken_by("ann", state => state.witnesses.remove(("ann", "a"))) == rule
}

// Returns the rule that Ann would break by editing her spell of following a town.
fn broken_by_spell(town: Str, make_edit: fn(edit Follow)) -> Text {
  broken_by("ann", state => _ = state.follows.update(("ann", town, 0), make_edit))
}

test "we remember when a resident followed a town" {
  rule = "we remember when a resident followed a town"
  expect broken_by_spell("norcia", it => it.through = 1) == ""
  expect broken_by_spell("visso", it => it.through = none) == ""
  expect broken_by_spell("milan", it => it.through = none) == rule

  town = each("norcia", "visso")
  expect broken_by("ann", state => state.follows.remove(("ann", town, 0))) == rule
  expect broken_by_spell(town, it => it.through = 0) == rule
  expect broken_by_spell(town, it => it.after = 1) == rule
  expect broken_by_spell(town, it => it.town = "milan") == rule
}

test "we remember when a resident had early word on" {
  // The latest notice is 1.
  (after, was, now, is_allowed) = each(
    (0, EarlyWord.on, EarlyWord.off_after(1), true),
    (0, EarlyWord.on, EarlyWord.off_after(0), false),
    (0, EarlyWord.on, EarlyWord.off_after(2), false),
    (1, EarlyWord.on, EarlyWord.off, false),
    (0, EarlyWord.off_after(1), EarlyWord.on, true),
    (0, EarlyWord.off_after(0), EarlyWord.on, false),
    (1, EarlyWord.off_after(1), EarlyWord.off, false),
    (1, EarlyWord.off, EarlyWord.on, true),
    (0, EarlyWord.off, EarlyWord.on, false),
    (0, EarlyWord.off, EarlyWord.off_after(0), false),
  )

  var before = sample_state()
  before.follows.put(("bo", "norcia", after), Follow { town: "norcia", after, early_word: was })
  broken = broken_in(saved_state.fake_tx("bo", second(0)), before, state => {
    _ = state.follows.update(("bo", "norcia", after), it => it.early_word = now)
  })

  expect broken == if is_allowed { "" } else { "we remember when a resident followed a town" }
}

test "what a resident was told is forgotten only once their account has gone" {
  var tx = saved_state.fake_tx("", second(0)), before = State {}
  id = members.add_account(edit tx, "di", members.no_password(), database).id
  saved_state.act_as(edit tx, id)
  has_left = each(false, true)
  if has_left {
    members.remove_account(edit tx, id, members.allowed_by_app(), database)
  }

  if each(false, true) {
    before.witnesses.put((id, "a"), Witness {})
  } else {
    before.follows.put((id, "norcia", 0), Follow { town: "norcia", after: 0 })
  }

  broken = broken_in(tx, before, state => {
    state.witnesses.remove((id, "a"))
    state.follows.remove((id, "norcia", 0))
  })

  expect if has_left { broken == "" } else { broken.starts_with("we remember") }
}

// Returns the rule that's broken by merging "kept" into another, which is left with these
// duplicates.
fn broken_by_merge(into: Str, duplicates: List<Text>) -> Text {
  broken_by("chief", state => {
    edit_quake(edit state, "kept", it => it = Quake { ..it, standing: :merged(into), revision: 2 })
    if into == "a" {
      edit_quake(edit state, into, it => it.duplicates = duplicates)
    }

    state.notices.put(2, Notice { at: second(0), subject: "kept", news: :merged(into) })
  })
}

test "an earthquake keeps its duplicates, and a merge passes them on" {
  rule = "an earthquake keeps its duplicates, and a merge passes them on"
  expect broken_by("chief", state => edit_quake(edit state, "kept", it => it.duplicates = []))
    == rule
  expect broken_by_merge("a", ["twin", "kept"]) == ""
  expect broken_by_merge("a", [each("twin", "kept")]) == rule
  expect broken_by_merge(each("gone", "z"), []) == rule
}

test "a report's posting time is our clock's" {
  postdated = report_of("a", 1, posted: 5)
  expect broken_by("ann", state => state.reports.put(("ann", each("1", "2")), postdated))
    == "a report's posting time is our clock's"
}

// Returns the rule that a job would break by adding this notice of "a", and saving this picture in
// a town's thread.
fn broken_by_news(news: News, town: Str, told: Picture) -> Text {
  broken_by("", state => {
    state.notices.put(2, Notice { at: second(0), subject: "a", news })
    opened_by = state.threads.get(("a", town))?.opened_by else 2
    state.threads.put(("a", town), Thread { opened_by, told, told_at: second(0) })
  })
}

test "a thread changes with a notice, and a notice tells of a real change" {
  rule = "a notice tells of a real change"
  was = one_resident()
  (slight, great) = (Picture { ..was, magnitude: 4.1 }, Picture { ..was, magnitude: 5 })
  expect broken_by_news(:opened("visso", was), "visso", was) == ""
  expect broken_by_news(:opened("visso", was), "visso", great) == rule
  expect broken_by_news(:opened("norcia", great), "norcia", great) == rule

  expect broken_by_news(:corrected("norcia", was, great), "norcia", great) == ""
  expect broken_by_news(:corrected("norcia", was, great), "norcia", was) == rule
  expect broken_by_news(:corrected("norcia", was, slight), "norcia", slight) == rule
  expect broken_by_news(:corrected("norcia", slight, great), "norcia", great) == rule

  expect broken_by_news(each(News.withdrawn, News.merged("kept")), "norcia", was) == rule
  expect broken_by("", state => _ = state.threads.update(("a", "norcia"), it => it.told = great))
    == "an earthquake's thread changes only with a notice"
  repeated = Notice { at: second(0), subject: "gone", news: :withdrawn }
  expect broken_by("chief", state => state.notices.put(2, repeated)) == rule
}

// It was opened by notice 2.
fn sample_tremor() -> Tremor {
  Tremor {
    town: "norcia",
    covers: (second(-300), second(300)),
    opened_by: 2,
    told: TremorPicture { felt_at: second(0), residents: 3, average_strength: 4.0 },
    told_by: 2,
    told_at: second(0),
  }
}

fn save_tremor(edit state: State, tremor: Tremor, news: News) {
  state.notices.put(state.latest_notice() + 1, Notice { at: second(0), subject: "t", news })
  state.tremors.put("t", tremor)
}

// Returns the rule that `user` would break by editing the sample tremor, with this notice.
fn broken_by_tremor(user: Str, news: News, make_edit: fn(edit Tremor)) -> Text {
  var before = sample_state(), tremor = Tremor { ..sample_tremor(), told_by: 3 }
  save_tremor(edit before, sample_tremor(), :unconfirmed("norcia", none, tremor.told))
  make_edit(edit tremor)
  tx = saved_state.fake_tx(user, second(0), if user == "chief" { staff_role } else { 0 })
  broken_in(tx, before, state => save_tremor(edit state, tremor, news))
}

test "an unconfirmed thread opens once, with a notice that gives its picture" {
  rule = "a notice tells of a real change"
  tremor = sample_tremor()
  opening = News.unconfirmed("norcia", none, tremor.told)
  expect broken_by("ann", state => save_tremor(edit state, tremor, opening)) == ""
  expect broken_by("ann", state => state.tremors.put("t", tremor))
    == "an unconfirmed thread changes only with a notice"
  wrong = each(
    Tremor { ..tremor, town: "visso" },
    Tremor { ..tremor, opened_by: 1 },
    Tremor { ..tremor, status: :confirmed },
    Tremor { ..tremor, told: TremorPicture { ..tremor.told, residents: 4 } },
  )
  expect broken_by("ann", state => save_tremor(edit state, wrong, opening)) == rule
  expect broken_by_tremor("ann", opening, _ => {}) == rule
}

test "an unconfirmed thread keeps its town, its time and what it covers" {
  part = each(0..4)
  broken = broken_by_tremor("chief", :withdrawn, it => match part {
    0 => it.town = "visso"
    1 => it.told.felt_at = second(1)
    2 => it.covers.1 = second(301)
    else => it.opened_by = 3
  })

  expect broken == "an unconfirmed thread stays as it opened, and ends once"
}

test "an unconfirmed thread's correction is material, and says what it was" {
  rule = "a notice tells of a real change"
  was = sample_tremor().told
  (slight, great) = (TremorPicture { ..was, residents: 4 }, TremorPicture { ..was, residents: 13 })
  expect broken_by_tremor("", :unconfirmed("norcia", was, great), it => it.told = great) == ""
  expect broken_by_tremor("", :unconfirmed("norcia", was, slight), it => it.told = slight) == rule
  expect broken_by_tremor("", :unconfirmed("norcia", slight, great), it => it.told = great) == rule
  expect broken_by_tremor("", :unconfirmed("norcia", none, great), it => it.told = great) == rule
}

test "a confirmation is saved with its notice, and leaves the town a listed earthquake's thread" {
  rule = "a notice tells of a real change"
  expect broken_by_tremor("", :confirmed("norcia", "a"), it => it.status = :confirmed) == ""
  expect broken_by_tremor("", :confirmed("norcia", "a"), _ => {}) == rule
  wrong = each(
    News.confirmed("norcia", "gone"),
    News.confirmed("norcia", "kept"),
    News.confirmed("visso", "a"),
  )
  expect broken_by_tremor("", wrong, it => it.status = :confirmed) == rule
  expect broken_by_tremor("", :withdrawn, it => it.status = :confirmed)
    == "an unconfirmed thread changes only with a notice"
}

test "shaking is confirmed only as an earthquake that had begun when its thread opened" {
  rule = "shaking is confirmed only as an earthquake that had begun when its thread opened"
  var before = sample_state()
  lateness = each(-1s, 0s, 1us)
  edit_quake(edit before, "a", it => it.source.began_at = second(0) + lateness)
  save_tremor(edit before, sample_tremor(), :unconfirmed("norcia", none, sample_tremor().told))
  confirmed = Tremor { ..sample_tremor(), status: :confirmed, told_by: 3 }
  broken = broken_in(saved_state.fake_tx("", second(9)), before, state => {
    save_tremor(edit state, confirmed, :confirmed("norcia", "a"))
  })

  expect broken == if lateness > 0s { rule } else { "" }
}

test "an unconfirmed thread's ending is final" {
  var before = sample_state()
  status = each(TremorStatus.confirmed, TremorStatus.retracted)
  save_tremor(edit before, Tremor { ..sample_tremor(), status }, :confirmed("norcia", "a"))
  again = Tremor { ..sample_tremor(), status: each(TremorStatus.all), told_by: 3 }
  tx = saved_state.fake_tx("chief", second(0), staff_role)
  expect broken_in(tx, before, state => save_tremor(edit state, again, :confirmed("norcia", "a")))
    == "an unconfirmed thread stays as it opened, and ends once"
}

test "only staff retract a thread, and with a notice" {
  retraction = News.retracted("norcia")
  expect broken_by_tremor("chief", retraction, it => it.status = :retracted) == ""
  expect broken_by_tremor(each("ann", ""), retraction, it => it.status = :retracted)
    == "only staff change what's official"
  expect broken_by_tremor("chief", :confirmed("norcia", "a"), it => it.status = :retracted)
    == "a notice tells of a real change"
}

test "a sweep that an earlier release saved keeps its place, its times and what it has to try" {
  (is_general, changed_since, scope) = each<(Bool, Moment?, Scope)>(
    (true, none, Scope.general),
    (false, some(second(2)), Scope.changed_since(second(2))),
    (false, none, Scope.changed_since(Moment.epoch())),
  )

  (since, due, plan) = (second(1), second(3), SweepPlan { scope, called_at: second(1) })
  expect SweepPlan.upgrade(QueuedSweepV1 { is_general, since, changed_since }) == plan
  expect Sweep.upgrade(SweepV1 { next: (second(0), "r"), due, is_general, since, changed_since })
    == Sweep { plan, next: (second(0), "r"), due }
}
