// Links each report to the earthquake that fits it best, and counts one report for each resident.
import ./matching { Matcher, Shaking }
import ./publishing
import ./specs/counts { counts_each_once, counts_once, Group }
import ./specs/fits { are_all_matched_or_waiting, is_best_link, is_matched, is_no_worse }
import ./specs/promises
import ./state { Link, Period, Quake, Report, ReportKey, Scope, State, Witness }
import ./tallies

// Returns none until staff have supplied the formulas. No earthquake is listed before then.
pub fn matcher_for(state: State) -> Matcher? {
  Matcher(try state.formulas) catch _ { panic("formulas are read before they're saved") }
}

pub fn add_report(edit state: State, key: ReportKey, town: Str, shaking: Shaking) {
  claim if counts_each_once(old state) { counts_each_once(state) }
  claim if are_all_matched_or_waiting(old state) { are_all_matched_or_waiting(state) }

  state.reports.insert(key, Report { town, shaking })
  tallies.update(edit state, key.0, none, Report { town, shaking })
  proof counts.unlinked_report_is_ignored(old state, state, key)
  if matcher_for(state) is some(matcher) { _ = assign(edit state, matcher, key) }
  proof fits.other_reports_stay_as_they_were(old state, state, key)
}

pub fn remove_report(edit state: State, key: ReportKey) {
  claim state.reports.row(key) is none
  claim every other: ReportKey {
    if state.reports.row(other) is some(left) {
      (old state).reports.row(other) is some(was) and was.link == left.link
    }
  }

  claim fits.changes_only(old state, state, key)
  claim if counts_each_once(old state) { counts_each_once(state) }
  claim if are_all_matched_or_waiting(old state) { are_all_matched_or_waiting(state) }

  relink(edit state, key, none)
  tallies.update(edit state, key.0, state.report(key), none)
  state.reports.remove(key)
  proof fits.other_reports_stay_as_they_were(old state, state, key)
}

// Brings a report up to date with the list, and returns how many earthquakes it tried.
pub fn assign(edit state: State, matcher: Matcher, key: ReportKey) -> Int {
  claim only_relinks(old state, state)
  claim if counts_each_once(old state) { counts_each_once(state) }
  claim state.reports.row(key) is some(linked) and is_best_link(state, matcher, linked, linked.link)
  claim if identical(matcher_for(state), some(matcher)) { is_matched(state, key) }
  claim keeps_other_links(old state, state, key)

  report = state.report(key)
  felt_at = report.shaking.felt_at
  nearby = quakes_near(state, (felt_at, felt_at), matcher.window)
  (link, tried) = best_link(state, matcher, report, held: none, rivals: nearby)
  relink(edit state, key, link)
  tried
}

// Does as `assign` does, for a report that has been tried against all the earthquakes outside the
// scope. Unless it has lost its own, only one of those that have `changed` could take it.
pub fn reassign(
  edit state: State,
  matcher: Matcher,
  key: ReportKey,
  scope: Scope,
  changed: [(Text, Quake)],
) -> Int {
  proved require identical(matcher_for(state), some(matcher))
  proved require are_listed(state, changed)
  proved require if state.reports.row(key) is some(stored) {
    has_all_changed(state, scope, changed, stored.shaking.felt_at, matcher.window)
  }

  claim only_relinks(old state, state)
  claim if counts_each_once(old state) { counts_each_once(state) }
  claim fits.keeps_matches(old state, state, scope)
  claim if fits.is_matched_but_for(old state, key, scope) { is_matched(state, key) }

  report = state.report(key)
  has_lost_quake = report.link != state.current_link(report)
  if scope is :general or has_lost_quake { return assign(edit state, matcher, key) }

  (link, tried) = best_link(state, matcher, report, held: report.link, rivals: changed)
  relink(edit state, key, link)
  tried
}

// An earthquake that fits a report.
data Fit { link: Link, began_at: Moment }

// The least mismatch is the best. A tie goes to the earthquake that began first, and then by id.
fn Fit.beats(self, other: Fit) -> Bool {
  (@link.mismatch, @began_at, @link.quake[..])
    < (other.link.mismatch, other.began_at, other.link.quake[..])
}

// The best of the link that's `held` and those to the `rivals`, and how many of them were tried.
fn best_link(
  state: State,
  matcher: Matcher,
  report: Report,
  held: Link?,
  rivals: [(Text, Quake)],
) -> (Link?, Int) {
  proved require are_listed(state, rivals)
  claim state.towns.row(report.town) is not none
  claim improves_on(state, matcher, report, held, result.0)
  claim every (_, quake) in rivals { is_no_worse(state, matcher, report, result.0, quake) }
  claim every (id, quake) in rivals { wins_tie(state, matcher, report, result.0, id, quake) }

  place = state.town(report.town).center
  var best = held.map(link => Fit { link, began_at: state.quake(link.quake).source.began_at })
  var tried = 0
  for done, (id, quake) in rivals {
    invariant if best is some(fit) {
      state.quakes.row(fit.link.quake)?.source.began_at == some(fit.began_at)
    }

    invariant improves_on(state, matcher, report, held, best?.link)
    invariant every i in 0..done { is_no_worse(state, matcher, report, best?.link, rivals[i].1) }
    invariant every i in 0..done {
      wins_tie(state, matcher, report, best?.link, rivals[i].0, rivals[i].1)
    }

    if not matcher.is_in_window(quake.source, report.shaking) { continue }
    tried += 1
    mismatch = matcher.mismatch_with(quake.source, place, report.shaking) else continue
    link = Link { quake: id, revision: quake.revision, mismatch }
    rival = Fit { link, began_at: quake.source.began_at }
    if best is some(fit) and not rival.beats(fit) { continue }
    best = rival
  }

  (best?.link, tried)
}

// The changed earthquakes in the scope that could explain what was felt in a period. A general
// scope needs no such list, since its reports are matched afresh.
pub fn changed_near(
  state: State,
  felt: Period,
  window: Duration,
  scope: Scope,
) -> List<(Text, Quake)> {
  claim are_listed(state, result)
  claim every time: Moment {
    if felt.0 <= time <= felt.1 { has_all_changed(state, scope, result, time, window) }
  }

  :changed_since(changed_since) = scope else return []
  quakes_near(state, felt, window).filter(((_, quake)) => quake.changed_at >= changed_since)
}

// The listed earthquakes that began within `window` of a period.
fn quakes_near(state: State, felt: Period, window: Duration) -> List<(Text, Quake)> {
  claim are_quakes_near(state, felt, window, result)

  (first, last) = (felt.0 - window, felt.1 + window)
  found = state.quakes.all_by(it => it.listed).from(first).through(last).to_list()
  spec ids = found.map(row => row.0)
  prove every id: Text {
    if state.quakes.row(id) is some(quake)
        and quake.standing is :listed
        and first <= quake.source.began_at <= last {
      ids.has(id)
    }
  }

  found
}

fn relink(edit state: State, key: ReportKey, link: Link?) {
  proved require if state.reports.row(key) is some(stored) {
    link == stored.link or state.has_sound_link(Report { ..stored, link })
  }

  claim only_relinks(old state, state)
  claim if counts_each_once(old state) { counts_each_once(state) }
  claim state.reports.row(key) is some(linked) and linked.link == link
  claim keeps_other_links(old state, state, key)

  report = state.report(key)
  if report.link == link { return }

  state.reports.put(key, Report { ..report, link, is_counted: false })
  tallies.update(edit state, key.0, report, Report { ..report, link })
  if state.current_link(report) is some(left) and report.is_counted {
    publishing.recheck_soon(edit state, (left.quake, report.town))
    count_best(edit state, key.0, left)
  }

  if link is some(joined) {
    witness = (key.0, joined.quake)
    if not state.witnesses.has(witness) { state.witnesses.insert(witness, Witness {}) }
    count_best(edit state, key.0, joined)
  }
}

// Of a resident's reports of one earthquake, counts the one that fits best, and in a tie the first.
fn count_best(edit state: State, resident: Str, link: Link) {
  claim only_relinks(old state, state)
  claim every key: ReportKey {
    state.reports.row(key)?.link == (old state).reports.row(key)?.link
  }

  spec own = Group { resident, quake: link.quake, revision: link.revision }
  claim counts_once(state, own)
  claim every key: ReportKey {
    counts.is_in(old state, own, key) or state.reports.row(key) == (old state).reports.row(key)
  }

  group = (link.quake, link.revision, copy resident)
  best = state.reports.all_by(it => it.by_fit).under(group).limit(1).keys().first()
  counted = state.reports.find(it => it.counted, group)?.0
  prove if best is some(key) { counts.is_in(state, own, key) }
  prove every key: ReportKey {
    if counts.is_in(state, own, key) {
      best is some(first) and counts.mismatch(state, first) <= counts.mismatch(state, key)
    }
  }

  prove every key: ReportKey {
    (counts.is_in(state, own, key) and counts.is_counted(state, key)) == (counted == some(key))
  }

  if best == counted { return }

  if counted is some(key) { set_counted(edit state, key, link, false) }
  if best is some(key) { set_counted(edit state, key, link, true) }
}

fn set_counted(edit state: State, key: ReportKey, link: Link, is_counted: Bool) {
  report = state.report(key)
  state.reports.put(key, Report { ..report, is_counted })
  publishing.recheck_soon(edit state, (link.quake, report.town))
}

// All that matching may do: give reports sound links, and remember each resident who gets one. It
// drops no thread that a merge or a confirmation has promised.
pub spec fn only_relinks(before: State, after: State) -> Bool {
  identical(after.quakes, before.quakes)
    and promises.are_kept(before, after)
    and (every key: ReportKey { is_relinked(after, key, before.reports.row(key)) })
    and (every key: (Text, Text) {
      if before.witnesses.row(key) is not none { after.witnesses.row(key) is not none }
    })
}

spec fn is_relinked(state: State, key: ReportKey, before: Report?) -> Bool {
  was = before else return state.reports.row(key) is none
  now = state.reports.row(key) else return false
  if now.town != was.town or now.shaking != was.shaking { return false }
  link = now.link else return true
  was.link == now.link
    or (state.has_sound_link(now) and state.witnesses.row((key.0, link.quake)) is not none)
}

pub spec fn keeps_other_links(before: State, after: State, key: ReportKey) -> Bool {
  every other: ReportKey {
    other == key or after.reports.row(other)?.link == before.reports.row(other)?.link
  }
}

// The choice is the link that was held, or a true one that fits at least as well.
spec fn improves_on(
  state: State,
  matcher: Matcher,
  report: Report,
  held: Link?,
  choice: Link?,
) -> Bool {
  if choice == held { return true }
  link = choice else return false
  chosen = state.quakes.row(link.quake) else return false
  fits.is_true_link(state, matcher, report, choice)
    and chosen.source.began_at <= report.shaking.posted_at
    and if held is some(own) {
      state.quakes.row(own.quake) is some(left)
        and (link.mismatch, chosen.source.began_at) <= (own.mismatch, left.source.began_at)
    }
}

// If the other earthquake fits just as well as the choice, and began with it, its id isn't less.
spec fn wins_tie(
  state: State,
  matcher: Matcher,
  report: Report,
  choice: Link?,
  id: Text,
  other: Quake,
) -> Bool {
  place = state.towns.row(report.town)?.center else return false
  if choice is some(link)
      and state.quakes.row(link.quake)?.source.began_at == some(other.source.began_at)
      and matcher.mismatch_with(other.source, place, report.shaking) returns some(rival)
      and rival == link.mismatch {
    link.quake <= id
  }
}

pub spec fn are_listed(state: State, found: [(Text, Quake)]) -> Bool {
  every (id, quake) in found {
    identical(state.quakes.row(id), some(quake)) and quake.standing is :listed
  }
}

// It has each listed earthquake that has changed, of those within `window` of that time.
pub spec fn has_all_changed(
  state: State,
  scope: Scope,
  changed: [(Text, Quake)],
  time: Moment,
  window: Duration,
) -> Bool {
  :changed_since(changed_since) = scope else return true
  every id: Text {
    if state.quakes.row(id) is some(quake)
        and quake.standing is :listed
        and quake.changed_at >= changed_since
        and time - window <= quake.source.began_at <= time + window {
      any row in changed { row.0 == id }
    }
  }
}

spec fn are_quakes_near(
  state: State,
  felt: Period,
  window: Duration,
  found: [(Text, Quake)],
) -> Bool {
  are_listed(state, found)
    and (every id: Text {
      if state.quakes.row(id) is some(quake)
          and quake.standing is :listed
          and felt.0 - window <= quake.source.began_at <= felt.1 + window {
        found.map(row => row.0).has(id)
      }
    })
}
