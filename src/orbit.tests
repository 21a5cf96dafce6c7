// Returns a circle that starts northward over latitude 0 and longitude 0.
fn from_greenwich(altitude_km: F64, inclination: F64) -> Circle {
  Circle { altitude_km, inclination, node: earth.turn_at(0), phase: 0.0, epoch: 0 }
}

fn below(circle: Circle, second: Int) -> earth.Place {
  earth.place_below(circle.position_at(second))
}

test "the space station goes round in 93 minutes" {
  expect (from_greenwich(420.0, 51.6).period_seconds() / 60.0).is_near(92.97, 0.01)
}

test "a geostationary satellite stays over one place" {
  place = below(from_greenwich(35_786.03, 0.0), each(0, 20_000, 86_400, 864_000))
  expect place.latitude.is_near(0.0, 1e-9)
  expect place.longitude.is_near(0.0, 0.01)
}

test "the Earth turns east under a polar orbit" {
  // This orbit takes 100 minutes, in which the Earth turns 25.07 degrees.
  circle = from_greenwich(758.4985, 90.0)
  expect below(circle, 1500).latitude.is_near(90.0, 0.01)
  expect below(circle, 6000).latitude.is_near(0.0, 0.01)
  expect below(circle, 6000).longitude.is_near(-25.07, 0.01)
}

test "a quarter of the way round, the satellite is furthest north" {
  eastward = below(Circle { ..from_greenwich(500.0, 30.0), phase: 90.0 }, 0)
  expect eastward.latitude.is_near(30.0, 0.2) and eastward.longitude.is_near(90.0, 1e-6)

  westward = below(Circle { ..from_greenwich(500.0, 150.0), phase: 90.0 }, 0)
  expect westward.latitude.is_near(30.0, 0.2) and westward.longitude.is_near(-90.0, 1e-6)
}
