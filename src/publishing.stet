// Opens a town's thread about an earthquake, and corrects it when the town's picture changes.
import server/http
import server/jobs
import ./picture { Level, Picture }
import ./specs/fits
import ./specs/promises { is_open_or_promised }
import ./specs/summaries { is_summary }
import ./state { database, News, Notice, Quake, Recheck, ReportKey, State, Thread, ThreadKey }
import ./sweeps

// While reports pour in, a thread's notices are at least this far apart.
pub const quiet_time = 30s

// An opening may wait 10 seconds for sweeps. This leaves one for the job to be late.
const longest_wait = 9s

pub fn run_in_background(edit router: http.Router<Text>) {
  router.background(() => {
    jobs.when_due(
      database,
      state => state.rechecks.times(it => it.due),
      (state, tx, key) => { recheck(edit state, key, tx.now) },
    )
  })
}

// Call this in any change that may alter the town's picture.
pub fn recheck_soon(edit state: State, key: ThreadKey) {
  if state.rechecks.has(key) { return }
  due = if state.threads.get(key) is some(thread) {
    thread.told_at + quiet_time
  } else {
    Moment.epoch()
  }

  state.rechecks.insert(key, Recheck { due })
}

// Each town that has a thread about a duplicate, or was promised one, is to have one about `into`.
pub fn pass_threads_on(edit state: State, duplicate: Str, into: Str, now: Moment) {
  claim promises.are_kept(old state, state)
  claim every town: Text {
    if is_open_or_promised(old state, (duplicate, town)) {
      is_open_or_promised(state, (into, town))
    }
  }

  opened = state.threads.keys_in(:under(duplicate))
  for done, (_, town) in opened {
    invariant promises.are_kept(old state, state)
    invariant every i in 0..done { is_open_or_promised(state, (into, opened[i].1)) }

    promise(edit state, (into, town), now)
  }

  spec halfway = state
  rechecked = state.rechecks.keys_in(:under(duplicate))
  for done, key in rechecked {
    invariant promises.are_kept(halfway, state)
    invariant every i in 0..done {
      if halfway.rechecks.row(rechecked[i])?.is_promised == some(true) {
        is_open_or_promised(state, (into, rechecked[i].1))
      }
    }

    waiting = state.rechecks.get(key) else panic("the recheck was just found")
    if waiting.is_promised {
      promise(edit state, (into, key.1), waiting.waiting_since else now)
    }
  }
}

// An opening that was waiting already doesn't start to wait afresh.
pub fn promise(edit state: State, key: ThreadKey, since: Moment) {
  claim is_open_or_promised(state, key) and promises.are_kept(old state, state)

  if state.threads.has(key) { return }
  waiting_since = min(since, state.rechecks.get(key)?.waiting_since else since)
  state.rechecks.put(key, Recheck { due: Moment.epoch(), waiting_since, is_promised: true })
}

pub fn recheck(edit state: State, key: ThreadKey, now: Moment) {
  // A sweep only puts it off, and only one that could change the counts.
  claim if state.quakes.row(key.0) is some(quake) and quake.standing is :listed {
    summaries.is_up_to_date(state, key)
      or (sweeps.updating_since(old state, quake) is not none
        and state.rechecks.row(key) is not none)
  }

  // It puts an opening off until 10 seconds after it first did, at most.
  claim if state.quakes.row(key.0)?.standing == some(:listed)
      and state.threads.row(key) is none
      and state.rechecks.row(key) is some(again) {
    since = (old state).rechecks.row(key)?.waiting_since else now
    again.waiting_since is some(kept) and kept <= since and now < again.due <= since + 10s
  }

  // A notice gives the town's picture as it is.
  claim if state.latest_notice() != (old state).latest_notice() {
    state.threads.row(key) is some(thread) and summaries.is_picture(state, key, thread.told)
  }

  // No correction is made while a report that the earthquake could explain waits to be matched.
  claim if state.latest_notice() != (old state).latest_notice()
      and (old state).threads.row(key) is not none
      and state.quakes.row(key.0) is some(quake) {
    every report: ReportKey {
      if fits.is_near(old state, report, quake.source.began_at) {
        not fits.is_waiting(old state, report)
      }
    }
  }

  waiting = state.rechecks.get(key) else panic("the recheck is due")
  state.rechecks.remove(key)
  (id, town) = key
  quake = state.quake(id)
  if quake.standing is not :listed { return }

  updating_since = sweeps.updating_since(state, quake)
  is_updating = updating_since is not none
  latest = picture_of(quake, levels_in(state, town, id, quake))
  if state.threads.get(key) is some(thread) {
    // Halfway through a sweep, the counts would call for a correction that's soon taken back.
    if is_updating { return state.rechecks.insert(key, Recheck { due: now + 1s }) }
    if not picture.is_material_change(thread.told, latest) { return }
    _ = announce(edit state, id, :corrected(town, thread.told, latest), now)
    state.threads.put(key, Thread { ..thread, told: latest, told_at: now })
  } else if waiting.is_promised
      or latest.residents > 0
      or (is_updating and has_counted(state, key)) {
    // The time that a sweep took to reach the town's first report is part of the wait.
    waiting_since = waiting.waiting_since else min(updating_since else now, now)
    deadline = waiting_since + longest_wait
    if is_updating and now < deadline {
      due = min(now + 1s, deadline)
      return state.rechecks.insert(key, Recheck { ..waiting, due, waiting_since })
    }

    opened_by = announce(edit state, id, :opened(town, latest), now)
    state.threads.insert(key, Thread { opened_by, told: latest, told_at: now })
  }
}

// Whether a report counts in the town, or did until a revision that it has yet to be matched with.
// Under steady revisions, it may never be counted just when we look.
fn has_counted(state: State, key: ThreadKey) -> Bool {
  not state.reports.all_by(it => it.by_level).under(key).limit(1).keys().is_empty()
}

// Adds a notice, and returns its number.
pub fn announce(edit state: State, subject: Str, news: News, now: Moment) -> Int {
  number = state.latest_notice() + 1
  state.notices.insert(number, Notice { at: now, subject, news })
  number
}

// The strengths that a town's counted reports give, weakest first.
pub fn levels_in(state: State, town: Str, id: Str, quake: Quake) -> List<Level> {
  proved require identical(state.quakes.row(id), some(quake))
  claim is_summary(state, town, id, result)

  var levels = List<Level>()
  for strength in 1..=12 {
    residents = state.reports.count_by(it => it.by_level, (id, town, quake.revision, strength))
    if residents > 0 { levels.push(Level { strength, residents }) }
  }

  levels
}

pub fn picture_of(quake: Quake, levels: [Level]) -> Picture {
  Picture {
    began_at: quake.source.began_at,
    magnitude: quake.source.magnitude,
    residents: levels.sum(level => level.residents),
    average_strength: picture.average_strength(levels),
  }
}
