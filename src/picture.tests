const told = Picture {
  began_at: Moment.epoch(),
  magnitude: 4,
  residents: 20,
  average_strength: 4.0,
}

fn is_material(now: Picture) -> Bool {
  expect is_material_change(told, now) == is_material_change(now, told)
  is_material_change(told, now)
}

fn of_tremor(picture: Picture) -> TremorPicture {
  Picture { began_at, residents, average_strength, .. } = picture
  TremorPicture { felt_at: began_at, residents, average_strength }
}

test "an unconfirmed thread has the same thresholds for residents and strength" {
  average_strength = each(none, some(AverageStrength.units(49)), some(AverageStrength.units(50)))
  now = Picture { ..told, residents: each(10, 11, 39, 40), average_strength }
  expect is_material_for_tremor(of_tremor(told), of_tremor(now)) == is_material(now)
}

test "each part of the picture has its threshold, in both directions" {
  expect not is_material(told)
  expect not is_material(Picture { ..told, residents: each(11, 39) })
  expect is_material(Picture { ..told, residents: each(10, 40) })
  expect not is_material(Picture { ..told, average_strength: 4.9 })
  expect is_material(Picture { ..told, average_strength: 5.0 })
  expect not is_material(Picture { ..told, magnitude: 4.49 })
  expect is_material(Picture { ..told, magnitude: 4.5 })
  expect not is_material(Picture { ..told, began_at: told.began_at + 59s })
  expect is_material(Picture { ..told, began_at: told.began_at + 60s })
}

test "a handful more residents isn't material, but losing the only one is" {
  alone = Picture { ..told, residents: 1 }
  expect not is_material_change(alone, Picture { ..alone, residents: 10 })
  expect is_material_change(alone, Picture { ..alone, residents: 11 })
  expect is_material_change(alone, Picture { ..alone, residents: 0, average_strength: none })
}

test "the average is rounded to a tenth" {
  expect average_strength([]) is none
  levels = [Level { strength: 3, residents: 3 }, Level { strength: 4, residents: 1 }]
  expect average_strength(levels) == some(3.3)
  expect average_strength([Level { strength: 12, residents: 7 }]) == some(12.0)
}
