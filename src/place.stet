// Places on the Earth, and whether two are close.

pub type Latitude = F64 where -90.0 <= it <= 90.0
pub type Longitude = F64 where -180.0 <= it <= 180.0

// In meters. Up to this size, a straight line is within 9 m of the way over the surface.
pub type Radius = Int where 0 <= it <= 200_000

const earth_radius = 6_371_000
pub type Coordinate = Int where -earth_radius <= it <= earth_radius

// Whole meters from the Earth's center. Comparing two places then takes no rounding, and the poles
// and the date line aren't special.
pub data Place { x: Coordinate, y: Coordinate, z: Coordinate }

pub fn Place.at(latitude: Latitude, longitude: Longitude) -> Place {
  (north, east) = (latitude.to_radians(), longitude.to_radians())
  Place {
    x: coordinate(north.cos() * east.cos()),
    y: coordinate(north.cos() * east.sin()),
    z: coordinate(north.sin()),
  }
}

fn coordinate(fraction: F64) -> Coordinate {
  meters = (fraction * F64(earth_radius)).round()
  meters.to_int(-earth_radius, earth_radius) else panic("a sine is between -1 and 1")
}

pub fn Place.is_within(self, radius: Radius, other: Place) -> Bool {
  (x, y, z) = (@x - other.x, @y - other.y, @z - other.z)
  x * x + y * y + z * z <= radius * radius
}
