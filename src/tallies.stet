// Keeps count of each resident's reports that an unconfirmed thread covers. So neither posting a
// report nor reading the thread has to go through the others.
import ./coverage
import ./unconfirmed
import ./picture { Level, TremorPicture }
import ./state { Period, Report, slot_of, State, Tally }

// Counts the reports that a new thread covers.
pub fn fill(edit state: State, id: Str, town: Str, covers: Period) {
  (first, last) = covers
  var found = Map<Text, Tally>()
  unexplained = state.reports.all_by(it => it.unexplained_by_town)
  for row in unexplained.from((town, slot_of(first))).through((town, slot_of(last))) {
    report = row.value()
    if first <= report.shaking.felt_at <= last {
      count(edit found.get_or_insert(row.key().0, Tally {}), report, 1)
    }
  }

  linked = state.reports.all_by(it => it.linked_by_town)
  for row in linked.from((town, first)).through((town, last)) {
    count(edit found.get_or_insert(row.key().0, Tally {}), row.value(), 1)
  }

  for resident, tally in found { state.tallies.insert((id, resident), tally) }
}

// Call this whenever a report is added, removed or given another link.
pub fn update(edit state: State, resident: Str, was: Report?, now: Report?) {
  report = (was else now) else return
  (id, tremor) = coverage.thread_at(state, report.town, report.shaking.felt_at) else return

  // The tally stays as it is, but a revision may have moved the earthquake to before the opening.
  if was is some(before) and now is some(after) and before.link?.quake == after.link?.quake {
    return unconfirmed.recheck_soon(edit state, id, tremor)
  }

  var tally = state.tallies.get((id, resident)) else Tally {}
  earlier = say_of(tally)
  if was is some(before) { count(edit tally, before, -1) }
  if now is some(after) { count(edit tally, after, 1) }
  if tally == Tally {} {
    state.tallies.remove((id, resident))
  } else {
    state.tallies.put((id, resident), tally)
  }

  if say_of(tally) != earlier { unconfirmed.recheck_soon(edit state, id, tremor) }
}

// All that a resident's tally adds to the thread. Most of their repeats leave it as it is.
fn say_of(tally: Tally) -> (Int?, List<Text>) { (tally.strongest(), tally.assigned.keys()) }

fn count(edit tally: Tally, report: Report, change: Int) {
  if report.link is some(link) {
    add_to(edit tally.assigned, copy link.quake, change)
  } else {
    add_to(edit tally.unexplained, Int(report.shaking.strength), change)
  }
}

fn add_to<K: Key + Copy + Owned>(edit counts: Map<K, Int>, key: K, change: Int) {
  total = (counts.get(key) else 0) + change
  if total == 0 { _ = counts.swap_remove(key) } else { counts[key] = total }
}

// The strengths of each resident's strongest unexplained report, weakest first.
pub fn levels_in(state: State, id: Str) -> List<Level> {
  var levels = List<Level>()
  for strength in 1..=12 {
    residents = state.tallies.count_by(it => it.by_level, (id, strength))
    if residents > 0 { levels.push(Level { strength, residents }) }
  }

  levels
}

pub fn picture_of(felt_at: Moment, levels: [Level]) -> TremorPicture {
  TremorPicture {
    felt_at,
    residents: levels.sum(level => level.residents),
    average_strength: picture.average_strength(levels),
  }
}

// Whether more than half of the thread's residents have a report in it that's assigned. This is
// quick, and holds whenever there's a `confirming_quake`.
pub fn is_mostly_assigned(state: State, id: Str) -> Bool {
  2 * state.tallies.count_by(it => it.assigned, id) > state.tallies.count_under(id)
}

// If over half of the thread's residents are assigned, this is the earthquake that has the most of
// them, with a tie settled as for a report. Reports that are assigned to one which began after the
// thread opened are left out of all that.
pub fn confirming_quake(state: State, id: Str, opened_at: Moment) -> Text? {
  claim if result is some(quake) { state.had_begun_by(quake, opened_at) }

  if not is_mostly_assigned(state, id) { return none }
  var totals = Map<Text, Int>(), assigned = 0, residents = state.tallies.count_under(id)
  for row in state.tallies.all_with_key(it => it.assigned, id) {
    invariant every quake, _ in totals { state.had_begun_by(quake, opened_at) }

    tally = row.value()
    causes = tally.assigned.keys().filter(quake => state.had_begun_by(quake, opened_at))
    for quake in causes { totals.increment(quake) }
    if not causes.is_empty() {
      assigned += 1
    } else if tally.unexplained.is_empty() {
      residents -= 1
    }
  }

  if 2 * assigned <= residents { return none }
  totals.map((quake, total) => (-total, state.quake(quake).source.began_at, copy quake)).min()?.2
}
