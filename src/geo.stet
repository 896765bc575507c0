// Places on the Earth.

pub type Latitude = F64 where -90.0 <= it <= 90.0
pub type Longitude = F64 where -180.0 <= it <= 180.0

pub data Point { latitude: Latitude, longitude: Longitude }

const earth_radius_km = 6371.0

// The distance along the surface, by the haversine formula.
pub fn Point.km_to(self, other: Point) -> F64 {
  (from, to) = (@latitude.to_radians(), other.latitude.to_radians())
  across = (other.longitude - @longitude).to_radians()
  haversine =
    ((to - from) / 2.0).sin().powi(2) + from.cos() * to.cos() * (across / 2.0).sin().powi(2)

  // Rounding can take it just past 1, for points on opposite sides of the Earth.
  2.0 * earth_radius_km * min(haversine, 1.0).sqrt().asin()
}

// One of the equal cubes that space is cut into. Unlike squares on a map, they need no special case
// for the poles or the date line.
pub type Cell = (Int, Int, Int)

pub fn Point.cell(self, side_km: F64) -> Cell {
  (north, east) = (@latitude.to_radians(), @longitude.to_radians())
  radius = earth_radius_km / side_km
  (
    round_down(radius * north.cos() * east.cos()),
    round_down(radius * north.cos() * east.sin()),
    round_down(radius * north.sin()),
  )
}

fn round_down(x: F64) -> Int { x.floor().to_int() else panic("a cell has a size") }

// The cell and those that touch it. They hold every place that's within a side's length of it.
pub fn cells_around(cell: Cell) -> List<Cell> {
  List.filled_by(27, i => (cell.0 + i / 9 - 1, cell.1 + i / 3 % 3 - 1, cell.2 + i % 3 - 1))
}

// All the places that are within `km` of any of some points.
pub type Vicinity { km: F64, points: Map<Cell, List<Point>> }

pub fn Vicinity.new(points: [Point], km: F64) -> Vicinity {
  Vicinity { km, points: points.group_by(it => it.cell(km)) }
}

pub fn Vicinity.has(self, place: Point) -> Bool {
  cells_around(place.cell(@km)).any(cell => {
    @points.get(cell) is some(points) and points.any(it => it.km_to(place) <= @km)
  })
}
