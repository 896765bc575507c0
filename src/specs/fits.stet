// What it means for a report to be assigned to the right earthquake. Only proofs use this.
import ../matching { Matcher }
import ../state { Link, Report, State }

// The choice is the listed earthquake that fits the report best, or none if none fits. A tie
// goes to the one that began first.
pub spec fn is_best_link(state: State, matcher: Matcher, report: Report, choice: Link?) -> Bool {
  link = choice else return every id: Text { mismatch_of(state, matcher, report, id) is none }
  chosen = state.quakes.row(link.quake) else return false
  link.revision == chosen.revision
    and mismatch_of(state, matcher, report, link.quake) == some(link.mismatch)
    and every id: Text {
      if mismatch_of(state, matcher, report, id) is some(rival)
          and state.quakes.row(id) is some(other) {
        (link.mismatch, chosen.source.began_at) <= (rival, other.source.began_at)
      }
    }
}

// It's none unless that earthquake is listed, and fits.
spec fn mismatch_of(state: State, matcher: Matcher, report: Report, id: Text) -> Int? {
  quake = try state.quakes.row(id)
  town = try state.towns.row(report.town)
  if quake.standing is :listed {
    matcher.mismatch_with(quake.source, town.center, report.shaking)
  } else {
    none
  }
}
