type Latitude = Int where -90 <= it <= 90
type Longitude = Int where -179 <= it <= 179

fn station_at(latitude: F64, longitude: F64) -> Station {
  Station(Place { latitude, longitude }, 0.0)
}

// This is example 12.b in Meeus's Astronomical Algorithms: 10 April 1987, at 19:21 UT.
expect turn_at(545_080_860).is_near(128.73787, 0.0001)

test "the Earth is wider than it's tall" {
  expect station_at(0.0, 0.0).position.x.is_near(6378.137, 0.001)
  expect station_at(90.0, 0.0).position.z.is_near(6356.752, 0.001)
}

test "bearings run clockwise from north" {
  station = station_at(0.0, 0.0)
  for (y, z, bearing) in [
    (0.0, 100.0, 0.0),
    (100.0, 0.0, 90.0),
    (0.0, -100.0, 180.0),
    (-100.0, 0.0, 270.0),
  ] {
    look = station.look_at(vec3(radius_km + 100.0, y, z))
    expect look.bearing.is_near(bearing, 1e-9)
    expect look.elevation.is_near(45.0, 1e-9)
    expect look.range_km.is_near(141.421, 0.001)
  }
}

test "angles are shown to the nearest degree" {
  look = Look { bearing: 359.6, elevation: -0.03, range_km: 1.0 }
  expect (look.whole_bearing(), look.whole_elevation()) == (0, 0)
}

test "the horizon is level" {
  station = station_at(0.0, 0.0)
  expect station.is_above_horizon(vec3(radius_km + 1.0, 2000.0, 0.0))
  expect not station.is_above_horizon(vec3(radius_km - 1.0, 2000.0, 0.0))
}

test "a point is overhead at the place below it" (latitude: Latitude, longitude: Longitude) {
  place = Place { latitude: F64(latitude), longitude: F64(longitude) }
  position = Station(place, 500.0).position
  look = Station(place_below(position), 0.0).look_at(position)
  expect look.elevation.is_near(90.0, 1e-6)
  expect look.range_km.is_near(500.0, 1e-6)
}
