// What it means for no report to be covered twice. Only proofs use this.
import ../state { Period, State }

// No two of a town's unconfirmed threads cover the same moment, even if they have ended.
pub spec fn are_apart(state: State) -> Bool {
  every id: Text {
    if state.tremors.row(id) is some(tremor) {
      is_short(tremor.covers) and every other: Text {
        other == id or avoids(state, other, tremor.town, tremor.covers)
      }
    }
  }
}

pub proof fn new_state_is_apart() { claim are_apart(State {}) }

pub spec fn is_short(covers: Period) -> Bool { covers.0 <= covers.1 <= covers.0 + 10m }

// The thread covers nothing that was felt in that town and period.
pub spec fn avoids(state: State, id: Text, town: Text, felt: Period) -> Bool {
  tremor = state.tremors.row(id) else return true
  tremor.town != town or tremor.covers.1 < felt.0 or felt.1 < tremor.covers.0
}
