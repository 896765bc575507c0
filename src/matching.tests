import ./samples { add_report, empty_state, plain_formulas, second, source_at }
import ./state { Quake }

// The position of the earthquake that a report from Norcia goes to.
fn chosen(
  sources: [Source],
  felt: Int,
  strength: Strength,
  posted: Int = 1000,
  mismatch: FormulaText? = none,
) -> Int? {
  var state = empty_state()
  state.formulas = Formulas {
    ..plain_formulas(),
    mismatch: mismatch else plain_formulas().mismatch,
  }

  for position, source in sources { state.quakes.insert("{position}", Quake { source }) }
  key = add_report(edit state, "ann", "norcia", felt, strength, posted)
  (try state.report(key).link).quake.to_int()
}

test "time, distance and strength each tell two earthquakes apart" {
  expect chosen([source_at(0, 4), source_at(40, 4)], felt: 15, strength: 4) == 0
  expect chosen([source_at(0, 4), source_at(40, 4)], felt: 25, strength: 4) == 1
  expect chosen([source_at(0, 3), source_at(0, 5)], felt: 0, strength: 3) == 0
  expect chosen([source_at(0, 3), source_at(0, 5)], felt: 0, strength: 5) == 1

  // Shaking from the second takes 28 seconds to come, and is 2.2 levels weaker by then.
  expect chosen([source_at(0, 4), source_at(0, 6.2, 1.0)], felt: 0, strength: 4) == 0
  expect chosen([source_at(0, 4), source_at(0, 6.2, 1.0)], felt: 28, strength: 4) == 1
}

test "a mismatch of 1 fits, and anything worse is unexplained" {
  expect chosen([source_at(0, 4)], felt: 60, strength: 4) == 0
  expect chosen([source_at(0, 4)], felt: 61, strength: 4) is none
  expect chosen([source_at(0, 4)], felt: 0, strength: 8) is none
  expect chosen([], felt: 0, strength: 4) is none
}

test "a tie goes to the first, and a mismatch below 0 is better still" {
  expect chosen([source_at(0, 4), source_at(40, 4)], felt: 20, strength: 4) == 0
  expect chosen([source_at(0, 4), source_at(0, 5)], 0, 4, mismatch: "-magnitude") == 1
}

test "a resident's watch may be slow, but no formula reaches past the posting or the window" {
  expect chosen([source_at(30, 4)], felt: 20, strength: 4, posted: 30) == 0
  expect chosen([source_at(30, 4)], felt: 20, strength: 4, posted: 29, mismatch: "0") is none
  expect chosen([source_at(0, 4)], felt: each(-600, 600), strength: 4, mismatch: "0") == 0
  expect chosen([source_at(0, 4)], felt: each(-601, 601), strength: 4, mismatch: "0") is none
}

test "an earthquake that the formulas have no value for doesn't fit" {
  expect chosen([source_at(0, 4), source_at(0, 3)], 0, 4, mismatch: "1 / (magnitude - 4)") == 1
}

test "the best fit isn't passed over when its mismatch is very far below 0" {
  steep = "1 - exp(40 - abs(lag))"
  expect chosen([source_at(0, 4)], felt: 0, strength: 4, mismatch: steep) == 0
  expect chosen([source_at(0, 4), source_at(15, 4)], felt: 15, strength: 4, mismatch: steep) == 1
  expect chosen([source_at(0, 4), source_at(5, 4)], felt: 5, strength: 4, mismatch: steep) == 1
}

type Power = Int where 0 <= it <= 900

// Depth takes this mismatch from just under 1 down to -10^295.
test "any mismatch up to 1 fits, and the lesser of two wins" (power: Power, other: Power) {
  steep = "1 - 10^(depth / 3 - 5)"
  powers = [power, each(other, min(power + 1, 900))]
  sources = powers.map(it => Source { ..source_at(0, 4), depth_km: F64(it) })
  expect chosen(sources, 0, 4, mismatch: steep) == if powers[1] > powers[0] { 1 } else { 0 }
}
