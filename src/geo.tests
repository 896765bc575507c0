fn km_between(a: (Latitude, Longitude), b: (Latitude, Longitude)) -> F64 {
  Point { latitude: a.0, longitude: a.1 }.km_to(Point { latitude: b.0, longitude: b.1 }).round()
}

test "distances are right, even over the date line and a pole" {
  expect km_between((51.5074, -0.1278), (48.8566, 2.3522)) == 344.0  // London to Paris
  expect km_between((0.0, 179.5), (0.0, -179.5)) == 111.0
  expect km_between((89.5, 0.0), (89.5, 180.0)) == 111.0
  expect km_between((12.0, 30.0), (-12.0, -150.0)) == 20_015.0
}

test "any two places are a real distance apart" (a: Point, b: Point) {
  expect 0.0 <= a.km_to(b) <= 20_016.0
  expect a.km_to(a) == 0.0
}

test "a vicinity has just the places that are close to one of its points" (
  points: List<Point>,
  place: Point,
) {
  km = each(50.0, 5_000.0)
  expect Vicinity(points, km).has(place) == points.any(it => it.km_to(place) <= km)
}
