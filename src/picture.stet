// A town's picture of an earthquake, and when it has changed enough for a correction.
import json { Json }
import ./matching { Magnitude }

pub type AverageStrength = Decimal(1) where 1 <= it <= 12

pub data Picture {
  began_at: Moment,
  magnitude: Magnitude,
  residents: Size,
  average_strength: AverageStrength?,  // none if no resident counts
}

// The same, of shaking that isn't confirmed.
pub data TremorPicture { felt_at: Moment, residents: Size, average_strength: AverageStrength? }

// `told` is the picture in the last notice, so small changes add up until they're material.
pub fn is_material_change(told: Picture, now: Picture) -> Bool {
  // Nobody is corrected over nothing, or left believing in reports that have all gone.
  claim if told == now { not result }
  claim if (told.average_strength is none) != (now.average_strength is none) { result }

  is_crowd_different(told.residents, now.residents)
    or is_strength_different(told.average_strength, now.average_strength)
    or max(told.magnitude, now.magnitude) - min(told.magnitude, now.magnitude) >= 0.5
    or max(told.began_at, now.began_at) - min(told.began_at, now.began_at) >= 1m
}

pub fn is_material_for_tremor(told: TremorPicture, now: TremorPicture) -> Bool {
  claim if told == now { not result }
  claim if (told.average_strength is none) != (now.average_strength is none) { result }

  is_crowd_different(told.residents, now.residents)
    or is_strength_different(told.average_strength, now.average_strength)
}

fn is_crowd_different(told: Size, now: Size) -> Bool {
  (fewer, more) = (min(told, now), max(told, now))
  more >= 2 * fewer and more - fewer >= 10
}

fn is_strength_different(told: AverageStrength?, now: AverageStrength?) -> Bool {
  match (told, now) {
    (some(a), some(b)) => max(a, b) - min(a, b) >= 1
    (none, none) => false
    else => true
  }
}

// How many residents felt one strength.
pub data Level { strength: Int, residents: Size }
pub Level is Json

pub fn average_strength(levels: [Level]) -> AverageStrength? {
  claim is_average(result, levels)

  residents = levels.sum(level => level.residents)
  if residents == 0 { return none }

  total = levels.sum(level => level.strength * level.residents)
  tenths = (20 * total + residents) / (2 * residents)  // rounded half up
  AverageStrength.units(tenths)
}

// It's within half a tenth of the exact average, and is none only if there are no residents.
pub spec fn is_average(average: AverageStrength?, levels: [Level]) -> Bool {
  residents = levels.sum(level => level.residents)
  total = levels.sum(level => level.strength * level.residents)
  tenths = average?.units else return residents == 0
  residents > 0 and (2 * tenths - 1) * residents <= 20 * total < (2 * tenths + 1) * residents
}
