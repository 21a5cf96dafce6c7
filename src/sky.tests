import ./orbit { Circle }
import ./samples { equatorial, equatorial_sky, pass_at_zero }

// From the horizon to the zenith is acos(6378.137 / 6878.137) = 21.981 degrees of orbit, and the
// satellite gains 0.059236 degrees a second on the ground, so that takes 371.1 seconds.
test "an overhead pass lasts as long as it does on paper" {
  sky = equatorial_sky("0,0,")
  pass = pass_at_zero(sky)
  expect (pass.rise, sky.peak_of(pass), pass.set) == (-371, 0, 372)
  expect pass.blocked_seconds() == 0
  expect sky.look_at(-100).bearing.is_near(270.0, 1e-6)
  expect sky.look_at(100).bearing.is_near(90.0, 1e-6)
}

// At an elevation of 30 degrees, it's 6.575 degrees of orbit from the zenith, or 111.01 seconds.
test "a building in the east hides the end of the pass" {
  pass = pass_at_zero(equatorial_sky("80,0,\n80,30,\n100,30,\n100,0,"))
  expect pass.stretches.map(stretch => (stretch.is_clear, Int(stretch.end)))
    == [(true, 112), (false, 372)]
}

test "the skyline and the pointing both go by the compass" {
  sky = Sky { ..equatorial_sky("70,0,\n70,90,\n80,90,\n80,0,"), declination: 15.0 }
  expect sky.look_at(100).bearing.is_near(75.0, 1e-6)
  expect sky.sight_at(100) == :blocked
  expect Sky { ..sky, declination: -15.0 }.sight_at(100) == :clear
}

type Tilt = Int where 30 <= it <= 150
type Miss = Int where -8 <= it <= 8
type NearPeak = Int where -200 <= it <= 200
type Tenths = Int where 1 <= it <= 9
type Degrees = Int where -180 <= it < 180

// Returns where the satellite is part of the way through a second, by moving its orbit on.
fn look_within(sky: Sky, second: Int, share: F64) -> Look {
  :circle(circle) = sky.orbit else panic("it's on a circle")
  phase = circle.phase + share * 360.0 / circle.period_seconds()
  node = circle.node - share * 360.0 / 86_164.1
  Sky { ..sky, orbit: :circle(Circle { ..circle, phase, node }) }.look_at(second)
}

test "a mast blocks just the second in which it hides the satellite, however thin it is" (
  tilt: Tilt,
  miss: Miss,
  second: NearPeak,
  tenths: Tenths,
  declination: Degrees,
  other_reading: Degrees,
  start: u8,
  is_taller: Bool,
) {
  // The satellite goes either way round, and `miss` says how far from overhead.
  flat = equatorial_sky("0,0,")
  orbit = Orbit.circle(Circle {
    ..equatorial,
    inclination: F64(tilt),
    node: equatorial.node + F64(miss) + 0.5,
  })

  open = Sky { ..flat, orbit, declination: F64(declination) }

  look = look_within(open, second, F64(tenths) / 10.0)
  top = look.elevation + if is_taller { 0.05 } else { -0.05 }
  readings = [
    (look.bearing, 0.0),
    (look.bearing, top),
    (look.bearing, 0.0),
    (F64(other_reading + 180), 0.0),
  ]
  rows = readings.sorted_by(reading => reading.0).map(((bearing, up)) => "{bearing},{up},\n")
  cut = Int(start) % rows.size
  sky = Sky { ..open, skyline: equatorial_sky((rows[cut..] + rows[..cut]).join("")).skyline }

  expect (sky.sight_at(second) == :blocked) == is_taller
  expect sky.sight_at(second - 1) == :clear and sky.sight_at(second + 1) == :clear
}
