import ./orbit { Circle }
import ./samples { equatorial, equatorial_sky, library, pass_at_zero, starting_anywhere }

// From the horizon to the zenith is acos(6378.137 / 6878.137) = 21.981 degrees of orbit, and the
// satellite gains 0.059236 degrees a second on the ground, so that takes 371.1 seconds.
test "an overhead pass lasts as long as it does on paper" {
  sky = equatorial_sky("0,0,")
  pass = pass_at_zero(sky)
  expect (pass.rise, sky.peak_of(pass), pass.set) == (-371, 0, 372)
  expect pass.blocked_seconds() == 0
  expect sky.look_at(-100).bearing.is_near(270.0, 1e-6)
  expect sky.look_at(100).bearing.is_near(90.0, 1e-6)
}

// At an elevation of 30 degrees, it's 6.575 degrees of orbit from the zenith, or 111.01 seconds.
test "a building in the east hides the end of the pass" {
  pass = pass_at_zero(equatorial_sky(library))
  expect pass.stretches.map(stretch => (stretch.is_clear, Int(stretch.end)))
    == [(true, 112), (false, 372)]
}

test "the skyline and the pointing both go by the compass" {
  sky = Sky { ..equatorial_sky("70,0,\n70,90,\n80,90,\n80,0,"), declination: 15.0 }
  expect sky.look_at(100).bearing.is_near(75.0, 1e-6)
  expect sky.sight_at(100) == :blocked
  expect Sky { ..sky, declination: -15.0 }.sight_at(100) == :clear
}

type Tilt = Int where 30 <= it <= 150
type Miss = Int where -8 <= it <= 8
type NearPeak = Int where -200 <= it <= 200
type TenthBetweenSeconds = Int where 1 <= it <= 9
type Degrees = Int where -180 <= it < 180

// Returns where the satellite is part of the way through a second, by moving its orbit on.
fn look_within(sky: Sky, second: Int, share: F64) -> Look {
  :circle(circle) = sky.orbit else panic("it's on a circle")
  phase = circle.phase + share * 360.0 / circle.period_seconds()
  node = circle.node - share * 360.0 / 86_164.1
  Sky { ..sky, orbit: :circle(Circle { ..circle, phase, node }) }.look_at(second)
}

// Returns a skyline of these readings, in a survey that begins at any of them.
fn surveyed(readings: [(F64, F64, Str)], start: u8) -> Skyline {
  rows = readings
    .sorted_by(reading => reading.0.floor_mod(360.0))
    .map(((bearing, up, name)) => "{bearing.floor_mod(360.0)},{up},{name}\n")
  equatorial_sky(starting_anywhere(rows, start)).skyline
}

test "a mast blocks just the second in which it hides the satellite, however thin it is" (
  tilt: Tilt,
  miss: Miss,
  second: NearPeak,
  tenths: TenthBetweenSeconds,
  declination: Degrees,
  other_reading: Degrees,
  start: u8,
  is_taller: Bool,
) {
  // The satellite goes either way round, and `miss` says how far from overhead.
  flat = equatorial_sky("0,0,")
  circle = Circle { ..equatorial, inclination: F64(tilt), node: equatorial.node + F64(miss) + 0.5 }
  open = Sky { ..flat, orbit: :circle(circle), declination: F64(declination) }

  look = look_within(open, second, F64(tenths) / 10.0)
  top = look.elevation + if is_taller { 0.05 } else { -0.05 }
  skyline = surveyed(
    [
      (look.bearing, 0.0, ""),
      (look.bearing, top, ""),
      (look.bearing, 0.0, ""),
      (F64(other_reading + 180), 0.0, ""),
    ],
    start,
  )
  sky = Sky { ..open, skyline }

  expect (sky.sight_at(second) == :blocked) == is_taller
  expect sky.sight_at(second - 1) == :clear and sky.sight_at(second + 1) == :clear
}

type Lap = Int where 0 <= it < 20

test "a track within a millionth of a degree of a wall's edge is behind it, and no further off" (
  declination: Degrees,
  lap: Lap,
  start: u8,
) {
  // The satellite sets due east, which the compass may show as north.
  compass = F64(each(declination, 90))
  (side, width, gap) = (each(-1.0, 1.0), each(0.0, 20.0), each(0.0, 1e-9, 1e-6, 1.01e-6))
  (near, far) = (90.0 - compass + side * gap, 90.0 - compass + side * (gap + width))
  (left, right) = (min(near, far), max(near, far))
  skyline = surveyed(
    [
      (left, 0.0, ""),
      (left, 30.0, "Wall"),
      (right, 30.0, "Wall"),
      (right, 0.0, "Field"),
      (left + 180.0, 0.0, "Field"),
    ],
    start,
  )
  sky = Sky { ..equatorial_sky("0,0,"), skyline, declination: compass }

  // It's overhead every 6,077.4 seconds, and down to 30 degrees 111 seconds later.
  peak = lap * 60_774 / 10
  for second in peak + 5..peak + 360 by 20 {
    is_hidden = gap <= 1e-6 and second > peak + 111
    expect sky.sight_at(second) == if is_hidden { :blocked } else { :clear }
    if is_hidden { expect sky.hidden_by(second) == ["Wall"] }
  }
}
