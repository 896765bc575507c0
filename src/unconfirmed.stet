// Opens a town's thread about shaking that no listed earthquake explains, and corrects it until
// an earthquake confirms it or staff retract it. Such a thread is stored as a `Tremor`. Whether a
// follower sees it is their early word setting, which is in follows.stet.
import error
import server/http
import server/jobs
import ./coverage
import ./picture
import ./publishing { announce, quiet_time }
import ./specs/fits
import ./specs/told { is_in_order, only_retracts }
import ./state { database, Period, ReportKey, slot_of, State, Tremor, TremorRecheck }
import ./sweeps
import ./tallies

// An opening takes this many residents, who felt it within `agreement` of the report that opens it.
const min_residents = 3
const agreement = 2m

// A report that's posted later than this opens nothing.
const freshness = 1h

// Nor does one that was felt this close to an earthquake that its town has a thread about.
const known_quake_reach = 5m

pub fn run_in_background(edit router: http.Router<Text>) {
  router.background(() => {
    jobs.when_due(
      database,
      state => state.tremor_rechecks.times(it => it.due),
      (state, tx, id) => { recheck(edit state, id, tx.now) },
    )
  })
}

// Call this in the change that posts the report, once it has been matched.
pub fn open_if_due(edit state: State, key: ReportKey, now: Moment, new_id: fn() -> Text) {
  claim if fits.are_all_matched_or_waiting(old state) { fits.are_all_matched_or_waiting(state) }

  report = state.report(key)
  (town, felt_at) = (report.town, report.shaking.felt_at)
  if report.link is not none or report.shaking.posted_at - felt_at > freshness { return }

  covers = coverage.uncovered_around(state, town, felt_at) else return
  close_by = (max(covers.0, felt_at - agreement), min(covers.1, felt_at + agreement))
  if knows_of_quake(state, town, felt_at) or not have_enough_felt(state, town, close_by) { return }

  id = new_id()
  tallies.fill(edit state, id, town, covers)
  told = tallies.picture_of(felt_at, tallies.levels_in(state, id))
  opened_by = announce(edit state, id, :unconfirmed(town, none, told), now)
  tremor = Tremor { town, covers, opened_by, told, told_by: opened_by, told_at: now }
  state.tremors.insert(id, tremor)

  // Most of those whom it covers may be assigned already.
  if tallies.is_mostly_assigned(state, id) { recheck_soon(edit state, id, tremor) }
}

// A thread that has been promised counts too, or a merge could leave a moment for a second to open.
fn knows_of_quake(state: State, town: Str, time: Moment) -> Bool {
  near = state.quakes.all_by(it => it.unmerged).from(time - known_quake_reach)
  near.through(time + known_quake_reach).keys().any(id => {
    state.threads.has((id, town)) or state.rechecks.get((id, town))?.is_promised == some(true)
  })
}

// Whether enough residents have unexplained reports from that period. This looks at each resident
// once for each slot, since one or two may have posted thousands.
fn have_enough_felt(state: State, town: Str, period: Period) -> Bool {
  (first, last) = period
  var residents = Set<Text>(), slot = slot_of(first), resident = ""
  while residents.size < min_residents {
    ahead = state.reports.all_by(it => it.unexplained_by_town).after((town, slot, resident))
    (key, next) = ahead.through((town, slot_of(last))).limit(1).to_list().first() else return false
    (slot, resident) = (slot_of(next.shaking.felt_at), key.0)
    own = state.reports.all_by(it => it.unexplained_by_town).from((town, slot, resident, first))
    if own.through((town, slot, resident, last)).count() > 0 { residents.add(resident) }
  }

  true
}

// Call this in any change that may alter the thread's picture, or confirm it.
pub fn recheck_soon(edit state: State, id: Str, tremor: Tremor) {
  if tremor.status is not :unconfirmed { return }
  due = if tallies.is_mostly_assigned(state, id) {
    Moment.epoch()
  } else {
    tremor.told_at + quiet_time
  }

  if state.tremor_rechecks.get(id) is some(waiting) and waiting.due <= due { return }
  state.tremor_rechecks.put(id, TremorRecheck { due })
}

pub fn recheck(edit state: State, id: Str, now: Moment) {
  // It's neither corrected nor confirmed while a report from its period waits to be matched.
  claim if state.latest_notice() != (old state).latest_notice()
      and (old state).tremors.row(id) is some(was) {
    every key: ReportKey {
      if fits.was_felt_in(old state, key, was.covers.0, was.covers.1) {
        not fits.is_waiting(old state, key)
      }
    }
  }

  state.tremor_rechecks.remove(id)
  tremor = state.tremor(id)
  if tremor.status is not :unconfirmed { return }

  // Halfway through a sweep, the tallies would call for news that's soon wrong.
  if sweeps.will_rematch(state, tremor.covers) {
    return state.tremor_rechecks.insert(id, TremorRecheck { due: now + 1s })
  }

  opening = state.notices.get(tremor.opened_by) else panic("notices are never removed")
  if tallies.confirming_quake(state, id, opening.at) is some(quake) {
    return confirm(edit state, id, tremor, quake, now)
  }

  told = tallies.picture_of(tremor.told.felt_at, tallies.levels_in(state, id))
  if not picture.is_material_for_tremor(tremor.told, told) { return }

  // It was looked at early, for a confirmation that has come to nothing.
  due = tremor.told_at + quiet_time
  if now < due {
    return state.tremor_rechecks.insert(id, TremorRecheck { due })
  }

  told_by = announce(edit state, id, :unconfirmed(tremor.town, tremor.told, told), now)
  state.tremors.put(id, Tremor { ..tremor, told, told_by, told_at: now })
}

fn confirm(edit state: State, id: Str, tremor: Tremor, quake: Str, now: Moment) {
  if state.quake(quake).standing is not :listed { panic("a sweep frees a closed quake's reports") }

  told_by = announce(edit state, id, :confirmed(tremor.town, quake), now)
  state.tremors.put(id, Tremor { ..tremor, status: :confirmed, told_by, told_at: now })
  publishing.promise(edit state, (quake, tremor.town), now)
}

// A second retraction changes nothing.
pub fn retract(edit state: State, id: Str, now: Moment) {
  claim if (old state).tremors.row(id)?.status is some(:unconfirmed | :retracted) { succeeds }
  claim if succeeds { state.tremors.row(id)?.status == some(:retracted) }

  tremor = error.found(state.tremors.get(id))
  if tremor.status is :confirmed {
    fail error.conflict("that shaking has been confirmed", "confirmed")
  }

  retract_if_unconfirmed(edit state, id, now)
}

// Retracts each of these towns' unconfirmed threads whose `felt_at` is in the period.
pub fn retract_all(edit state: State, towns: [Text], felt: Period, now: Moment) {
  claim only_retracts(old state, state)
  claim if is_in_order(old state) { is_in_order(state) }

  ids = towns.flat_map(town => coverage.threads_felt_in(state, town, felt))
  for id in ids {
    invariant only_retracts(old state, state)
    invariant if is_in_order(old state) { is_in_order(state) }

    retract_if_unconfirmed(edit state, id, now)
  }
}

fn retract_if_unconfirmed(edit state: State, id: Str, now: Moment) {
  tremor = state.tremor(id)
  if tremor.status is not :unconfirmed { return }
  told_by = announce(edit state, id, :retracted(tremor.town), now)
  state.tremors.put(id, Tremor { ..tremor, status: :retracted, told_by, told_at: now })
}
