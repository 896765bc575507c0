// Places on the Earth.

pub type Latitude = F64 where -90.0 <= it <= 90.0
pub type Longitude = F64 where -180.0 <= it <= 180.0

pub data Point { latitude: Latitude, longitude: Longitude }

const earth_radius_km = 6371.0

// The distance along the surface, by the haversine formula.
pub fn Point.km_to(self, other: Point) -> F64 {
  (from, to) = (@latitude.to_radians(), other.latitude.to_radians())
  across = (other.longitude - @longitude).to_radians()
  haversine =
    ((to - from) / 2.0).sin().powi(2) + from.cos() * to.cos() * (across / 2.0).sin().powi(2)

  // Rounding can take it just past 1, for points on opposite sides of the Earth.
  2.0 * earth_radius_km * min(haversine, 1.0).sqrt().asin()
}
