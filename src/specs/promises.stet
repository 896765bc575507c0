// What it means for no town to lose an earthquake's thread. Only proofs use this.
import ../state { State, ThreadKey }

// The town has the thread, or a merge or a confirmation has promised it one, which the job has yet
// to open.
pub spec fn is_open_or_promised(state: State, key: ThreadKey) -> Bool {
  state.threads.row(key) is not none or state.rechecks.row(key)?.is_promised == some(true)
}

// What every change has to do. A merge passes each such thread on to the earthquake that's kept,
// and only a withdrawal ends one.
pub spec fn loses_no_thread(before: State, after: State) -> Bool {
  every key: ThreadKey {
    if before.quakes.row(key.0)?.standing == some(:listed) and is_open_or_promised(before, key) {
      match after.quakes.row(key.0)?.standing {
        some(:merged(into)) => is_open_or_promised(after, (into, key.1))
        some(:withdrawn) => true
        else => is_open_or_promised(after, key)
      }
    }
  }
}

pub spec fn are_kept(before: State, after: State) -> Bool {
  every key: ThreadKey {
    if is_open_or_promised(before, key) { is_open_or_promised(after, key) }
  }
}
