// Groups reports that no listed earthquake explains.
//
// Two reports are neighbors if they were felt close together in time, in towns that are close
// together. A cluster is all the reports that neighbors connect, if enough residents posted them.
import graph { UnionFind }
import ./geo { Cell, Point }
import ./matching { Shaking }

pub const max_gap = 2m
pub const max_km = 50.0
pub const min_residents = 3

pub data Sighting { id: Text, resident: Text, town: Text, shaking: Shaking }

// Reports from one town, each a neighbor of the next. Comparing these, and not every pair of
// reports, keeps a crowd cheap.
data Run { place: Point, first: Moment, last: Moment }

// Takes reports in the order that they were felt, and returns each cluster as its reports'
// positions. Clusters come in the order of their first reports.
pub fn clusters_in(sightings: [Sighting], place_of: fn(Str) -> Point) -> List<List<Size>> {
  var runs = List<Run>(), run_of = List<Size>(), latest_run = Map<Text, Size>()
  for sighting in sightings {
    felt_at = sighting.shaking.felt_at
    if latest_run.get(sighting.town) is some(run) and felt_at - runs[run].last <= max_gap {
      runs[run].last = felt_at
      run_of.push(run)
    } else {
      latest_run[sighting.town] = runs.size
      run_of.push(runs.size)
      runs.push(Run { place: place_of(sighting.town), first: felt_at, last: felt_at })
    }
  }

  var joined = join_neighbors(runs), groups = Map<Int, List<Size>>()
  for i, run in run_of { groups.get_or_insert(joined.find(run), []).push(i) }
  groups.values().filter(group => has_enough_residents(sightings, group))
}

fn has_enough_residents(sightings: [Sighting], positions: [Size]) -> Bool {
  var residents = Set<Text>()
  for i in positions {
    residents.add(sightings[i].resident)
    if residents.size >= min_residents { return true }
  }

  false
}

// Takes runs in the order that they began. Each is compared only with recent ones in nearby cells.
fn join_neighbors(runs: [Run]) -> UnionFind {
  var joined = UnionFind(), recent = Map<Cell, List<Size>>()
  for i, run in runs {
    cell = run.place.cell(max_km)
    for nearby in geo.cells_around(cell) {
      edit others = recent.get(nearby) else continue
      others.retain(j => run.first - runs[j].last <= max_gap)
      for j in others {
        if joined.find(i) != joined.find(j) and runs[j].place.km_to(run.place) <= max_km {
          _ = joined.union(i, j)
        }
      }
    }

    recent.get_or_insert(cell, []).push(i)
  }

  joined
}
