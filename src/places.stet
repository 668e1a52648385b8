// Points on the Earth, and the distances between them.

const earth_radius_metres = 6_371_000.0

pub type Latitude = F64 where -90.0 <= it <= 90.0, "must be from -90 to 90"
pub type Longitude = F64 where -180.0 <= it <= 180.0, "must be from -180 to 180"
pub data Place { latitude: Latitude, longitude: Longitude }

// The great-circle distance, to the nearest metre. Whole metres add up to the same total in any
// order, so two routes can be compared exactly.
pub fn Place.metres_to(self, other: Place) -> u32 {
  north = ((other.latitude - @latitude).to_radians() / 2.0).sin()
  east = ((other.longitude - @longitude).to_radians() / 2.0).sin()
  narrowing = @latitude.to_radians().cos() * other.latitude.to_radians().cos()

  // Rounding can take this just past 1 for places on opposite sides of the Earth.
  haversine = min(north * north + narrowing * east * east, 1.0)
  metres = (2.0 * earth_radius_metres * haversine.sqrt().asin()).round()
  u32(metres.to_int() else panic("a distance on the Earth is a finite number"))
}

pub Place is Shown {
  fn text(self) -> Text { "{@latitude},{@longitude}" }
}

pub Place is FromText {
  misfit = "must be a latitude and a longitude, as in -1.2864,36.8172"

  fn read(text: Str) -> Place? {
    (north, east) = text.cut(',')
    latitude = try Latitude.of(try north.trim().to_float())
    longitude = try Longitude.of(try (try east).trim().to_float())
    Place { latitude, longitude }
  }
}
