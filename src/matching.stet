// Works out how well an earthquake explains a report, by the staff's formulas.
import json { Json }
import ./formula { Formula }
import ./geo { Point }

pub type Magnitude = Decimal(2) where -3 <= it <= 10
pub type Depth = F64 where -10.0 <= it <= 1000.0  // in km below sea level

// How hard the ground shook, on a scale such as Modified Mercalli.
pub type Strength = Int where 1 <= it <= 12

// What the seismologists say of an earthquake.
pub data Source { began_at: Moment, epicenter: Point, depth_km: Depth, magnitude: Magnitude }

// What a resident says that they felt, and when they said so.
pub data Shaking { felt_at: Moment, posted_at: Moment, strength: Strength }

pub type FormulaText = Text where it.size <= 500
pub type WindowSeconds = Int where 1 <= it <= 86_400

// README.md says what each of these means.
pub data Formulas {
  travel_seconds: FormulaText,
  expected_strength: FormulaText,
  mismatch: FormulaText,
  window_seconds: WindowSeconds,
}

pub Formulas is Json

pub fn Formulas.window(self) -> Duration { Duration.from_seconds(@window_seconds) }

const path_names: [Str] = ["magnitude", "depth", "distance"]
const fit_names: [Str] = ["magnitude", "depth", "distance", "lag", "expected", "felt"]

// The formulas, ready to use.
pub type Matcher {
  travel_seconds: Formula,
  expected_strength: Formula,
  mismatch: Formula,
  pub readonly window: Duration,
}

// `field` names the formula, if the fault is in just one.
pub data BadFormula { message: Text, field: Text? = none }

pub fn Matcher.new(formulas: Formulas) -> Matcher {
  Matcher {
    travel_seconds: parse_field("travel_seconds", formulas.travel_seconds, path_names),
    expected_strength: parse_field("expected_strength", formulas.expected_strength, path_names),
    mismatch: parse_field("mismatch", formulas.mismatch, fit_names),
    window: formulas.window(),
  }
}

fn parse_field(field: Str, text: Str, names: [Str]) -> Formula {
  formula.parse(text, names) catch e {
    fail BadFormula { message: "column {e.column}: {e.message}", field }
  }
}

// Fails unless the formulas have a value for some ordinary earthquakes. Otherwise a slip
// such as `log10(distance)` would silently leave out the town that's right on top of one.
pub fn Matcher.try_out(self) {
  for magnitude in [1.0, 5.0, 9.0] {
    for depth in [0.0, 10.0, 600.0] {
      for distance in [0.0, 50.0, 1000.0] {
        if [-60.0, 0.0, 60.0].all(
          seconds => @score(magnitude, depth, distance, seconds, 4.0) is not none
        ) {
          continue
        }

        place = "magnitude {magnitude}, depth {depth} and distance {distance}"
        fail BadFormula { message: "the formulas have no value at {place}" }
      }
    }
  }
}

// Works the formulas out for shaking that was felt `seconds` after the earthquake began.
fn Matcher.score(self, magnitude: F64, depth: F64, distance: F64, seconds: F64, felt: F64) -> F64? {
  lag = seconds - try @travel_seconds.evaluate([magnitude, depth, distance])
  expected = try @expected_strength.evaluate([magnitude, depth, distance])
  @mismatch.evaluate([magnitude, depth, distance, lag, expected, felt])
}

pub fn Matcher.is_in_window(self, source: Source, shaking: Shaking) -> Bool {
  shaking.felt_at - source.began_at <= @window and source.began_at - shaking.felt_at <= @window
}

// How badly the earthquake fits shaking in that place, as a `rank`. It's none if the earthquake
// can't be the cause.
pub fn Matcher.mismatch_with(self, source: Source, place: Point, shaking: Shaking) -> Int? {
  // No formula can overrule this.
  claim if result is not none { source.began_at <= shaking.posted_at }
  claim if result is not none {
    shaking.felt_at - @window <= source.began_at <= shaking.felt_at + @window
  }

  if source.began_at > shaking.posted_at or not @is_in_window(source, shaking) { return none }

  delay = shaking.felt_at - source.began_at
  magnitude = F64(source.magnitude.units) / 100.0
  distance = source.epicenter.km_to(place)
  score =
    try @score(magnitude, source.depth_km, distance, delay.float_seconds(), F64(shaking.strength))
  if score <= 1.0 { rank(score) } else { none }
}

// Puts mismatches in order. It's in millionths, so that a float's error doesn't break a tie. Those
// would overflow far below 0, so from there on it counts floats, whose bits are in order of size.
fn rank(score: F64) -> Int {
  far = 1e12
  millionths = (max(score, -far) * 1e6).round().to_int() else panic("a fit is at most 1")
  millionths - Int(max(-score, far).bits() - far.bits())
}
