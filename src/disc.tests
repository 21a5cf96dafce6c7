import ./samples { equatorial_sky, pass_at_zero }

fn drawn(readings: Str) -> Text {
  sky = equatorial_sky(readings)
  draw(sky, pass_at_zero(sky), Zone { offset: 0 }).xml()
}

test "north is up, east is right, and the zenith is in the middle" {
  expect (point_at(0.0, 0.0) - vec2(0.0, -270.0)).length() < 1e-9
  expect (point_at(90.0, 30.0) - vec2(180.0, 0.0)).length() < 1e-9
  expect point_at(123.0, 90.0).length() == 0.0
}

test "the track turns from clear to blocked at the roof" {
  svg = drawn("80,0,\n80,30,Library\n100,30,\n100,0,")
  expect svg.contains("<path class='clear-track' d='M-270,0 ")
  expect svg.contains(" 180.8,0'/>\n<path class='blocked-track' d='M180.8,0 ")
  expect (svg.count("clear-mark"), svg.count("blocked-mark")) == (8, 5)
}

test "the minutes and the buildings are labelled" {
  svg = drawn("80,0,\n80,30,Library\n100,30,\n100,0,")
  expect svg.contains(">{each("23:54", "23:59", "00:00", "00:03", "rise", "set", "30°")}</text>")
  expect drawn("10,0,\n10,30,Library\n50,30,\n50,0,").contains(">Library</text>")
}
