// Links each report to the earthquake that fits it best, and counts one report for each resident.
import ./matching { Matcher, Shaking }
import ./publishing
import ./specs/counts { counts_each_once, counts_once, Group }
import ./specs/fits { is_best_link, is_matched }
import ./specs/promises
import ./state { Link, Quake, Report, ReportKey, State, Witness }
import ./tallies

// Returns none until staff have supplied the formulas. No earthquake is listed before then.
pub fn matcher_for(state: State) -> Matcher? {
  Matcher(try state.formulas) catch _ { panic("formulas are read before they're saved") }
}

pub fn add_report(edit state: State, key: ReportKey, town: Str, shaking: Shaking) {
  claim if counts_each_once(old state) { counts_each_once(state) }

  state.reports.insert(key, Report { town, shaking })
  tallies.update(edit state, key.0, none, Report { town, shaking })
  proof counts.unlinked_report_is_ignored(old state, state, key)
  if matcher_for(state) is some(matcher) { _ = assign(edit state, matcher, key) }
}

pub fn remove_report(edit state: State, key: ReportKey) {
  claim state.reports.row(key) is none
  claim every other: ReportKey {
    if state.reports.row(other) is some(left) {
      (old state).reports.row(other) is some(was) and was.link == left.link
    }
  }

  relink(edit state, key, none)
  tallies.update(edit state, key.0, state.report(key), none)
  state.reports.remove(key)
}

// Brings a report up to date with the list, and returns how many earthquakes it tried.
pub fn assign(edit state: State, matcher: Matcher, key: ReportKey) -> Int {
  claim only_relinks(old state, state)
  claim if counts_each_once(old state) { counts_each_once(state) }
  claim state.reports.row(key) is some(linked) and is_best_link(state, matcher, linked, linked.link)
  claim if identical(matcher_for(state), some(matcher)) { is_matched(state, key) }
  claim every other: ReportKey {
    if other != key and is_matched(old state, other) { is_matched(state, other) }
  }

  report = state.report(key)
  candidates = quakes_near(state, report.shaking.felt_at, matcher.window)
  relink(edit state, key, best_link(state, matcher, report, candidates))
  candidates.size
}

// The listed earthquakes that began within `window` of a time, in order of time and then of id.
fn quakes_near(state: State, time: Moment, window: Duration) -> List<(Text, Quake)> {
  claim are_quakes_near(state, time, window, result)

  found = state.quakes.all_by(it => it.listed).from(time - window).through(time + window).to_list()
  spec ids = found.map(row => row.0)
  prove every id: Text {
    if state.quakes.row(id) is some(quake)
        and quake.standing is :listed
        and time - window <= quake.source.began_at <= time + window {
      ids.has(id)
    }
  }

  found
}

fn best_link(state: State, matcher: Matcher, report: Report, candidates: [(Text, Quake)]) -> Link? {
  proved require are_quakes_near(state, report.shaking.felt_at, matcher.window, candidates)
  claim is_best_link(state, matcher, report, result)

  sources = candidates.map(((_, quake)) => quake.source)
  best = try matcher.best_fit(sources, state.town(report.town).center, report.shaking)
  (id, quake) = candidates[best.position]
  Link { quake: id, revision: quake.revision, mismatch: best.mismatch }
}

fn relink(edit state: State, key: ReportKey, link: Link?) {
  proved require if state.reports.row(key) is some(stored) {
    state.has_sound_link(Report { ..stored, link })
  }

  claim only_relinks(old state, state)
  claim if counts_each_once(old state) { counts_each_once(state) }
  claim state.reports.row(key) is some(linked) and linked.link == link
  claim every other: ReportKey {
    other == key or state.reports.row(other)?.link == (old state).reports.row(other)?.link
  }

  report = state.report(key)
  if report.link == link { return }

  state.reports.put(key, Report { ..report, link, is_counted: false })
  tallies.update(edit state, key.0, report, Report { ..report, link })
  if state.current_link(report) is some(left) and report.is_counted {
    publishing.recheck_soon(edit state, (left.quake, report.town))
    count_best(edit state, key.0, left)
  }

  if link is some(joined) {
    witness = (key.0, joined.quake)
    if not state.witnesses.has(witness) { state.witnesses.insert(witness, Witness {}) }
    count_best(edit state, key.0, joined)
  }
}

// Of a resident's reports of one earthquake, counts the one that fits best, and in a tie the first.
fn count_best(edit state: State, resident: Str, link: Link) {
  claim only_relinks(old state, state)
  claim every key: ReportKey {
    state.reports.row(key)?.link == (old state).reports.row(key)?.link
  }

  spec own = Group { resident, quake: link.quake, revision: link.revision }
  claim counts_once(state, own)
  claim every key: ReportKey {
    counts.is_in(old state, own, key) or state.reports.row(key) == (old state).reports.row(key)
  }

  group = (link.quake, link.revision, copy resident)
  best = state.reports.all_by(it => it.by_fit).under(group).limit(1).keys().first()
  counted = state.reports.find(it => it.counted, group)?.0
  prove if best is some(key) { counts.is_in(state, own, key) }
  prove every key: ReportKey {
    if counts.is_in(state, own, key) {
      best is some(first) and counts.mismatch(state, first) <= counts.mismatch(state, key)
    }
  }

  prove every key: ReportKey {
    (counts.is_in(state, own, key) and counts.is_counted(state, key)) == (counted == some(key))
  }

  if best == counted { return }

  if counted is some(key) { set_counted(edit state, key, link, false) }
  if best is some(key) { set_counted(edit state, key, link, true) }
}

fn set_counted(edit state: State, key: ReportKey, link: Link, is_counted: Bool) {
  report = state.report(key)
  state.reports.put(key, Report { ..report, is_counted })
  publishing.recheck_soon(edit state, (link.quake, report.town))
}

// All that matching may do: give reports sound links, and remember each resident who gets one. It
// drops no thread that a merge has promised.
pub spec fn only_relinks(before: State, after: State) -> Bool {
  identical(after.quakes, before.quakes)
    and promises.are_kept(before, after)
    and (every key: ReportKey { is_relinked(after, key, before.reports.row(key)) })
    and (every key: (Text, Text) {
      if before.witnesses.row(key) is not none { after.witnesses.row(key) is not none }
    })
}

spec fn is_relinked(state: State, key: ReportKey, before: Report?) -> Bool {
  was = before else return state.reports.row(key) is none
  now = state.reports.row(key) else return false
  if now.town != was.town or now.shaking != was.shaking { return false }
  link = now.link else return true
  was.link == now.link
    or (state.has_sound_link(now) and state.witnesses.row((key.0, link.quake)) is not none)
}

spec fn are_quakes_near(
  state: State,
  time: Moment,
  window: Duration,
  found: [(Text, Quake)],
) -> Bool {
  (every (id, quake) in found {
    identical(state.quakes.row(id), some(quake)) and quake.standing is :listed
  })
    and (every id: Text {
      if state.quakes.row(id) is some(quake)
          and quake.standing is :listed
          and time - window <= quake.source.began_at <= time + window {
        found.map(row => row.0).has(id)
      }
    })
    and (every j in 0..found.size {
      every i in 0..j { found[i].1.source.began_at <= found[j].1.source.began_at }
    })
}
