import ./samples { equatorial_sky, pass_at_zero }

// From the horizon to the zenith is acos(6378.137 / 6878.137) = 21.981 degrees of orbit, and the
// satellite gains 0.059236 degrees a second on the ground, so that takes 371.1 seconds.
test "an overhead pass lasts as long as it does on paper" {
  sky = equatorial_sky("0,0,")
  pass = pass_at_zero(sky)
  expect (pass.rise, sky.peak_of(pass), pass.set) == (-371, 0, 372)
  expect pass.blocked_seconds() == 0
  expect sky.look_at(-100).bearing.is_near(270.0, 1e-6)
  expect sky.look_at(100).bearing.is_near(90.0, 1e-6)
}

// At an elevation of 30 degrees, it's 6.575 degrees of orbit from the zenith, or 111.01 seconds.
test "a building in the east hides the end of the pass" {
  pass = pass_at_zero(equatorial_sky("80,0,\n80,30,\n100,30,\n100,0,"))
  expect pass.stretches.map(stretch => (stretch.is_clear, Int(stretch.end)))
    == [(true, 112), (false, 372)]
}

test "the skyline and the pointing both go by the compass" {
  sky = Sky { ..equatorial_sky("70,0,\n70,90,\n80,90,\n80,0,"), declination: 15.0 }
  expect sky.look_at(100).bearing.is_near(75.0, 1e-6)
  expect sky.sight_at(100) == :blocked
  expect Sky { ..sky, declination: -15.0 }.sight_at(100) == :clear
}
