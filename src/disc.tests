import ./orbit { Circle }
import ./samples { equatorial, equatorial_sky, library, pass_at_zero }
import ./shapes

fn drawn(readings: Str) -> Text {
  sky = equatorial_sky(readings)
  draw(sky, pass_at_zero(sky), Zone { offset: 0 }).xml()
}

test "north is up, east is right, and the zenith is in the middle" {
  expect (point_at(0.0, 0.0) - vec2(0.0, -270.0)).length() < 1e-9
  expect (point_at(90.0, 30.0) - vec2(180.0, 0.0)).length() < 1e-9
  expect point_at(123.0, 90.0).length() == 0.0
}

test "the track turns from clear to blocked at the roof" {
  svg = drawn(library)
  expect svg.contains("<path class='clear-track' d='M-270,0 ")
  expect svg.contains(" 180.8,0'/>\n<path class='blocked-track' d='M180.8,0 ")
  expect (svg.count("clear-mark"), svg.count("blocked-mark")) == (8, 5)
}

test "the minutes and the buildings are labelled" {
  svg = drawn(library)
  expect svg.contains(">{each("23:54", "23:59", "00:00", "00:03", "rise", "set", "30°")}</text>")
  expect drawn("10,0,\n10,30,Library\n50,30,\n50,0,").contains(">Library</text>")
}

// The satellite flies from the south-west to the north-east, and the buildings are lopsided, so a
// picture that's mirrored or turned doesn't look the same.
fn slanting_sky() -> Sky {
  flat =
    equatorial_sky("0,3,\n20,3,\n20,40,Library\n70,40,\n70,3,\n200,3,Hill\n230,12,Hill\n250,3,")
  Sky {
    ..flat,
    orbit: :circle(Circle { ..equatorial, inclination: 50.0, node: equatorial.node + 1.0 }),
  }
}

// Kathmandu's offset shows in both the hours and the minutes.
fn slanting_disc() -> Text {
  sky = slanting_sky()
  draw(sky, pass_at_zero(sky), Zone { offset: 345 }).xml()
}

// Returns where a student would aim for a point on the disc, whose rim is 270 pixels out.
fn bearing_of(point: Point) -> F64 { point.x.atan2(-point.y).to_degrees().floor_mod(360.0) }

fn elevation_of(point: Point) -> F64 { 90.0 - point.length() / 3.0 }

fn spot(bearing: F64, elevation: F64) -> Point {
  vec2(bearing.to_radians().sin(), -bearing.to_radians().cos()).scale(3.0 * (90.0 - elevation))
}

fn label_at(svg: Str, words: Str) -> Point {
  [label] = shapes.find(svg, "text", "label").filter(label => label.words == words)
    else panic("one label says {words}")
  label.centre()
}

test "the buildings are shaded where they were measured" {
  shade = shapes.find(slanting_disc(), "path", "buildings")[0].runs()
  (bearing, roof) =
    each((19.0, 3.0), (21.0, 40.0), (69.0, 40.0), (71.0, 3.0), (215.0, 7.5), (315.0, 3.0))
  expect shapes.is_filled(shade, spot(bearing, roof - 0.2))
  expect not shapes.is_filled(shade, spot(bearing, roof + 0.2))
}

test "a clear track never crosses a building, and a blocked one never leaves it" {
  svg = slanting_disc()
  shade = shapes.find(svg, "path", "buildings")[0].runs()
  (class, legs, is_shaded) = each(("clear-track", 1, false), ("blocked-track", 2, true))
  found = shapes.find(svg, "path", class)
  expect found.size == legs
  for leg in found {
    // A leg's ends are on the edge of the shade.
    points = leg.runs()[0]
    expect points.size > 10
    expect points[1..points.size - 1].all(point => shapes.is_filled(shade, point) == is_shaded)
  }
}

test "the rim is labelled clockwise from north" {
  labels = shapes.find(slanting_disc(), "text", "middle")
  expect labels.map(label => label.words).join(" ")
    == "N 030° 060° E 120° 150° S 210° 240° W 300° 330°"
  for at, label in labels {
    expect bearing_of(label.centre()).is_near(30.0 * F64(at), 1.0)
  }
}

test "the rim is the horizon, with a tick every 5 degrees and a spoke every 30" {
  svg = slanting_disc()
  expect shapes.find(svg, "circle", each("rim", "sky")).map(rim => rim.number("r")) == [270.0]

  (class, degrees) = each(("rim", 5), ("grid", 30))
  lines = shapes.find(svg, "path", class).flat_map(path => path.runs())
  expect lines.size == 360 / degrees
  for at, line in lines { expect bearing_of(line[1]).is_near(F64(at * degrees), 0.05) }
}

test "each ring is at the elevation that its label gives" {
  svg = slanting_disc()
  rings = shapes.find(svg, "circle", "grid").map(ring => elevation_of(vec2(ring.number("r"), 0.0)))
  expect rings == [15.0, 30.0, 45.0, 60.0, 75.0]

  labels = shapes.find(svg, "text", "quiet").filter(label => label.has_class("label"))
  expect labels.size >= 5
  for label in labels { expect label.words == "{elevation_of(label.centre())}°" }
}

test "the mark beside a local time is where the satellite is then" {
  svg = slanting_disc()
  (time, second, class) =
    each(("05:42", -180, "clear-mark"), ("05:45", 0, "clear-mark"), ("05:47", 120, "blocked-mark"))
  label = label_at(svg, time)
  mark = (
    shapes.find(svg, "circle", "clear-mark") + shapes.find(svg, "circle", "blocked-mark")
  ).min_by(mark => (mark.centre() - label).length()) else panic("there are marks")

  look = slanting_sky().look_at(second)
  expect bearing_of(mark.centre()).is_near(look.bearing, 0.2)
  expect elevation_of(mark.centre()).is_near(look.elevation, 0.1)
  expect mark.has_class(class)
}

test "the arrow is where the satellite sets, and points the way that it's going" {
  svg = slanting_disc()
  sky = slanting_sky()
  pass = pass_at_zero(sky)
  rise = spot(sky.look_at(pass.rise).bearing, 0.0)
  set = spot(sky.look_at(pass.set).bearing, 0.0)
  expect (label_at(svg, "rise") - rise).length() < 40.0
  expect (label_at(svg, "set") - set).length() < 40.0

  [left, tip, right] = shapes.find(svg, "path", "arrow")[0].runs()[0] else panic("it's a triangle")
  expect (left.mix(right, 0.5) - set).length() < 0.5
  expect (tip - set).normalize_or_zero().dot((set - rise).normalize_or_zero()) > 0.95
}

test "a building's name is at its bearing" {
  (name, bearing) = each(("Library", 45.0), ("Hill", 225.0))
  expect bearing_of(label_at(slanting_disc(), name)).is_near(bearing, 10.0)
}
