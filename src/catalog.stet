// Changes to the official list of earthquakes. Each starts a sweep, and does one `batch` of it.
import error
import ./matching { Source }
import ./publishing
import ./specs/counts { counts_each_once }
import ./specs/fits { are_all_matched_or_waiting }
import ./specs/promises
import ./specs/told { is_in_order }
import ./state { Quake, Standing, State }
import ./sweeps { usual_batch }

// Adds an earthquake, or revises it. The same details again change nothing, so a feed can be sent
// twice.
pub fn list(edit state: State, id: Str, source: Source, now: Moment, batch: Int = usual_batch) {
  claim if (old state).has_sound_links() and counts_each_once(old state) { counts_each_once(state) }
  claim if are_all_matched_or_waiting(old state) { are_all_matched_or_waiting(state) }
  claim if is_in_order(old state) { is_in_order(state) }
  claim promises.are_kept(old state, state)

  if state.formulas is none {
    fail error.conflict("supply the formulas first", "no_formulas")
  }

  if not state.quakes.has(id) {
    state.quakes.insert(id, Quake { source, changed_at: now })
    proof fits.a_change_upsets_only_what_is_near(old state, state, id, now)
    sweeps.around(edit state, source.began_at, source.began_at, now, batch)
    return
  }

  quake = listed_quake(state, id)
  if quake.source == source { return }
  state.quakes.put(id, Quake { ..quake, source, revision: quake.revision + 1, changed_at: now })
  proof fits.a_change_upsets_only_what_is_near(old state, state, id, now)
  for key in state.threads.keys_in(:under(id)) { publishing.recheck_soon(edit state, key) }
  sweeps.around(edit state, quake.source.began_at, source.began_at, now, batch)
}

pub fn withdraw(edit state: State, id: Str, now: Moment, batch: Int = usual_batch) {
  claim if (old state).quakes.row(id)?.standing == some(:listed) { succeeds }
  claim if succeeds { state.quakes.row(id)?.standing == some(:withdrawn) }
  claim if are_all_matched_or_waiting(old state) { are_all_matched_or_waiting(state) }

  if state.quakes.get(id)?.standing == some(:withdrawn) { return }
  close(edit state, id, :withdrawn, now, batch)
  _ = publishing.announce(edit state, id, :withdrawn, now)
}

// Says that `id` was a duplicate of `into`.
pub fn merge(edit state: State, id: Str, into: Str, now: Moment, batch: Int = usual_batch) {
  claim if are_all_matched_or_waiting(old state) { are_all_matched_or_waiting(state) }

  if id == into {
    fail error.bad_request("an earthquake can't be merged into itself")
  }

  if state.quakes.get(id)?.standing == some(:merged(into)) { return }

  survivor = listed_quake(state, into)
  duplicates = survivor.duplicates + listed_quake(state, id).duplicates + [id]
  state.quakes.put(into, Quake { ..survivor, duplicates })
  proof fits.duplicates_upset_nothing(old state, state, into)
  publishing.pass_threads_on(edit state, id, into, now)
  close(edit state, id, :merged(into), now, batch)
  _ = publishing.announce(edit state, id, :merged(into), now)
}

fn close(edit state: State, id: Str, standing: Standing, now: Moment, batch: Int) {
  proved require standing is not :listed
  claim if are_all_matched_or_waiting(old state) { are_all_matched_or_waiting(state) }

  quake = listed_quake(state, id)
  state.quakes.put(id, Quake { ..quake, standing, revision: quake.revision + 1 })
  proof fits.a_change_upsets_only_what_is_near(old state, state, id, now)
  sweeps.around(edit state, quake.source.began_at, quake.source.began_at, now, batch)
}

fn listed_quake(state: State, id: Str) -> Quake {
  quake = error.found(state.quakes.get(id))
  if quake.standing is not :listed {
    fail error.conflict("that earthquake has been merged or withdrawn", "not_listed")
  }

  quake
}
