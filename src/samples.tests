// Sample data that the tests share.
import ./assignment
import ./geo { Latitude, Point }
import ./matching { Formulas, Magnitude, Shaking, Source, Strength }
import ./state { ReportKey, State, Town }
import ./sweeps

// Simple enough to work out by hand. At an epicenter the expected strength is the magnitude. A
// report fits if it's a minute off, or three levels, or some of each.
pub fn plain_formulas() -> Formulas {
  Formulas {
    travel_seconds: "distance / 4",
    expected_strength: "magnitude - distance / 50",
    mismatch: "abs(lag) / 60 + abs(felt - expected) / 3",
    window_seconds: 600,
  }
}

// The samples' places are all on the prime meridian, where a degree is 111 km.
pub fn place_at(latitude: Latitude) -> Point { Point { latitude, longitude: 0.0 } }

pub fn second(n: Int) -> Moment { Moment.from_seconds(1_800_000_000 + n) }

pub fn source_at(began: Int, magnitude: Magnitude, latitude: Latitude = 0.0) -> Source {
  Source { began_at: second(began), epicenter: place_at(latitude), depth_km: 10.0, magnitude }
}

// Visso is 11 km from Norcia, and Milan is 556 km away.
pub const towns: List<(Text, Latitude)> = [("norcia", 0.0), ("visso", 0.1), ("milan", 5.0)]

// Has those towns and the plain formulas.
pub fn empty_state() -> State {
  var state = State { formulas: plain_formulas() }
  for (id, latitude) in towns {
    state.towns.put(id, Town { name: id, center: place_at(latitude) })
  }

  state
}

// Saves and matches a report, which was posted as it was felt unless that's given. Its id starts
// with the resident, so a sweep takes those of one moment in that order.
pub fn add_report(
  edit state: State,
  resident: Str,
  town: Str = "norcia",
  felt: Int = 0,
  strength: Strength = 4,
  posted: Int? = none,
) -> ReportKey {
  key = (copy resident, "{resident} {town} {felt} {strength}")
  shaking = Shaking { felt_at: second(felt), posted_at: second(posted else felt), strength }
  assignment.add_report(edit state, key, town, shaking)
  key
}

pub fn is_sweeping(state: State) -> Bool { state.sweeps.size() > 0 }

pub fn finish_sweeps(edit state: State) {
  while state.sweeps.all().keys().first() is some(period) {
    sweeps.advance(edit state, period, second(0))
  }
}
