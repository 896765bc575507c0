// Opens a town's thread about an earthquake, and corrects it when the town's picture changes.
import server/http
import server/jobs
import ./picture { Level, Picture }
import ./specs/summaries { is_summary }
import ./state { database, News, Notice, Quake, Recheck, State, Thread, ThreadKey }

// While reports pour in, a thread's notices are at least this far apart.
const quiet_time = 30s

pub fn run_in_background(edit router: http.Router<Text>) {
  router.background(() => {
    jobs.when_due(
      database,
      state => state.rechecks.times(it => it.due),
      (state, tx, key) => { recheck(edit state, key, tx.now) },
    )
  })
}

// Call this in any change that may alter the town's picture.
pub fn recheck_soon(edit state: State, key: ThreadKey) {
  if state.rechecks.has(key) { return }
  due = if state.threads.get(key) is some(thread) {
    thread.told_at + quiet_time
  } else {
    Moment.epoch()
  }

  state.rechecks.insert(key, Recheck { due })
}

pub fn recheck(edit state: State, key: ThreadKey, now: Moment) {
  // A sweep only puts it off.
  claim if state.quakes.row(key.0)?.standing == some(:listed) {
    if (old state).is_sweeping() {
      state.rechecks.row(key) is not none
    } else {
      summaries.is_up_to_date(state, key)
    }
  }

  // A notice gives the town's picture as it is.
  claim if state.latest_notice() != (old state).latest_notice() {
    state.threads.row(key) is some(thread) and summaries.is_picture(state, key, thread.told)
  }

  state.rechecks.remove(key)
  (id, town) = key
  quake = state.quake(id)
  if quake.standing is not :listed { return }

  // Halfway through a sweep, the counts would call for a correction that's soon taken back.
  if state.is_sweeping() {
    state.rechecks.insert(key, Recheck { due: now + 1s })
    return
  }

  latest = picture_of(quake, levels_in(state, town, id, quake))
  if state.threads.get(key) is some(thread) {
    if not picture.is_material_change(thread.told, latest) { return }
    _ = announce(edit state, id, :corrected(town, thread.told, latest), now)
    state.threads.put(key, Thread { ..thread, told: latest, told_at: now })
  } else if latest.residents > 0 {
    opened_by = announce(edit state, id, :opened(town, latest), now)
    state.threads.insert(key, Thread { opened_by, told: latest, told_at: now })
  }
}

// Adds a notice, and returns its number.
pub fn announce(edit state: State, quake: Str, news: News, now: Moment) -> Int {
  number = state.latest_notice() + 1
  state.notices.insert(number, Notice { at: now, quake, news })
  number
}

// The strengths that a town's counted reports give, weakest first.
pub fn levels_in(state: State, town: Str, id: Str, quake: Quake) -> List<Level> {
  proved require identical(state.quakes.row(id), some(quake))
  claim is_summary(state, town, id, result)

  var levels = List<Level>()
  for strength in 1..=12 {
    residents = state.reports.count_by(it => it.by_level, (id, quake.revision, town, strength))
    if residents > 0 { levels.push(Level { strength, residents }) }
  }

  levels
}

pub fn picture_of(quake: Quake, levels: [Level]) -> Picture {
  Picture {
    began_at: quake.source.began_at,
    magnitude: quake.source.magnitude,
    residents: levels.sum(level => level.residents),
    average_strength: picture.average_strength(levels),
  }
}
