import ./samples { place_at, second }

// These are 44 km apart in a row, so only those next to each other are close.
type Village = north | middle | south
type Resident = ann | bo | cy | di
type HalfMinutes = Int where 0 <= it <= 20
data Felt { resident: Resident, village: Village, at: HalfMinutes }
type AllFelt = List<Felt> where it.size <= 14

// Returns each cluster as the positions of its reports.
fn clusters_of(felt: [Felt]) -> List<List<Int>> {
  sightings = List.filled_by(felt.size, i => {
    time = second(30 * felt[i].at)
    shaking = Shaking { felt_at: time, posted_at: time, strength: 3 }
    Sighting { id: "{i}", resident: felt[i].resident.name, town: felt[i].village.name, shaking }
  })

  clusters = clusters_in(sightings, town => {
    place_at(0.4 * F64(Int(Village.from_name(town) else panic("it's a village"))))
  })

  clusters.map(cluster => cluster.map(position => Int(position)))
}

fn felt(resident: Resident, village: Village, at: HalfMinutes) -> Felt {
  Felt { resident, village, at }
}

test "it takes three residents, connected in time and place" {
  (ann, bo) = (felt(:ann, :north, 0), felt(:bo, :middle, 4))
  expect clusters_of([ann, bo, felt(:cy, :south, 8)]) == [[0, 1, 2]]
  expect clusters_of([ann, bo, felt(:cy, :south, 9)]) == []
  expect clusters_of([ann, bo, felt(:ann, :south, 8)]) == []
  expect clusters_of([ann, felt(:bo, :north, 0), felt(:cy, :south, 0)]) == []
}

test "clusters agree with comparing every pair of reports" (unsorted: AllFelt) {
  all = unsorted.sorted_by(it => it.at)

  // Each report takes the lowest position that it's connected to.
  var lowest = List.filled_by(all.size, i => Int(i))
  for _ in all {
    for i, a in all {
      for j, b in all {
        are_neighbors = (a.at - b.at).abs() <= 4 and (Int(a.village) - Int(b.village)).abs() <= 1
        if are_neighbors { lowest[i] = min(lowest[i], lowest[j]) }
      }
    }
  }

  groups = List.filled_by(all.size, i => Int(i)).group_by(i => lowest[i]).values()
  expect clusters_of(all)
    == groups.filter(group => Set.of(group.map(i => all[i].resident)).size >= 3)
}

// Counts the reports in each cluster, when a different resident reports at once from each place.
fn cluster_sizes(places: [Point]) -> List<Int> {
  shaking = Shaking { felt_at: second(0), posted_at: second(0), strength: 3 }
  sightings =
    List.filled_by(places.size, i => Sighting { id: "{i}", resident: "{i}", town: "{i}", shaking })
  clusters = clusters_in(sightings, town => places[town.to_int() else panic("it's a position")])
  clusters.map(cluster => Int(cluster.size))
}

// There are as many as France has, and as far apart.
test "shaking that's felt in 35,000 towns can still be reviewed" {
  places = List.filled_by(35_000, i => {
    Point { latitude: 43.0 + 0.036 * F64(i / 187), longitude: 0.05 * F64(i % 187) }
  })

  expect cluster_sizes(places) == [35_000]
}

test "clustering takes no time for each pair of towns, however a map lays them out" {
  // How many towns each row has, the degrees between rows and between towns, and the clusters.
  (columns, north, east, clusters) = each(
    (10, 0.03, 0.03, 1),     // a coast that runs north
    (3_000, 0.03, 0.03, 1),  // one that runs east
    (3_000, 1.0, 0.03, 10),  // valleys that are far apart
    (300, 0.6, 0.6, 0),      // lone towns
  )

  places = List.filled_by(30_000, i => {
    Point { latitude: north * F64(i / columns) - 30.0, longitude: east * F64(i % columns) }
  })

  expect cluster_sizes(places) == List.filled_by(clusters, _ => 30_000 / clusters)
}

type Offset = Int where -8 <= it <= 8

test "towns are neighbors by their distance, anywhere on Earth" (
  around: Point,
  north: Offset,
  east: Offset,
) {
  here = each(
    around,
    Point { ..around, latitude: each(-89.9, 89.9) },
    Point { ..around, longitude: 179.9 },
  )
  latitude = (here.latitude + F64(north) / 16.0).clamp(-90.0, 90.0)
  longitude = here.longitude + F64(east) / 16.0 / max(here.latitude.to_radians().cos(), 0.003)
  there = Point { latitude, longitude: longitude - 360.0 * (longitude / 360.0).round() }
  expect cluster_sizes([here, there, here]).is_empty() == (here.km_to(there) > 50.0)
}
