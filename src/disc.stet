// The compass disc: the whole sky, with the zenith in the middle and the horizon at the rim.
import markup
import vectors { vec2 }
import ./drawing { Point, circle, path, polar, text }
import ./labels { Labels }
import ./local_time { Zone }
import ./passes { Pass }
import ./sky { Sky }
import ./skyline { Skyline }
import ./track { Track }

const radius = 270.0
const numbers_radius = radius + 28.0
const middle = vec2(0.0, 0.0)

// The disc is centred on the origin.
pub fn draw(sky: Sky, pass: Pass, zone: Zone) -> Html {
  course = Track(pass, zone, second => satellite_at(sky, second))
  Html.join([
    circle("sky", middle, radius),
    draw_buildings(sky.skyline),
    draw_compass(),
    course.draw(4.0),
    draw_labels(sky.skyline, course),
  ])
}

fn point_at(bearing: F64, elevation: F64) -> Point {
  polar(bearing, radius * (90.0 - elevation) / 90.0)
}

fn satellite_at(sky: Sky, second: Int) -> Point {
  look = sky.look_at(second)
  point_at(look.bearing, look.elevation)
}

// Shades the ring between the horizon and the skyline.
fn draw_buildings(outline: Skyline) -> Html {
  horizon = List.filled_by(181, step => point_at(2.0 * F64(step), 0.0))
  var roofs = outline.outline().map(((bearing, elevation)) => point_at(bearing, elevation))
  roofs.push(roofs[0])
  path("buildings", [horizon, roofs])
}

fn draw_compass() -> Html {
  var parts: List<Html> = [circle("rim", middle, radius)]
  for elevation in 15..90 by 15 {
    parts.push(circle("grid", middle, point_at(0.0, F64(elevation)).length()))
  }

  var ticks = List<List<Point>>()
  for degrees in 0..360 by 5 {
    length = if degrees % 30 == 0 { 11.0 } else if degrees % 10 == 0 { 7.0 } else { 4.0 }
    ticks.push([polar(F64(degrees), radius), polar(F64(degrees), radius + length)])
  }

  parts.push(path("rim", ticks))

  for degrees in 0..360 by 30 {
    bearing = F64(degrees)
    parts.push(path("grid", [[middle, polar(bearing, radius)]]))
    at = polar(bearing, numbers_radius)
    parts.push(
      if degrees % 90 == 0 {
        text("cardinal middle", at + vec2(0.0, 7.0), ["N", "E", "S", "W"][degrees / 90])
      } else {
        text("quiet middle", at + vec2(0.0, 4.5), "{degrees.zero_pad(3)}°")
      }
    )
  }

  Html.join(parts)
}

// Times matter most, so they're placed first.
fn draw_labels(outline: Skyline, course: Track) -> Html {
  // A minute mark can be right on the horizon, so its label may hang over the rim.
  var names = Labels(radius + 36.0)
  for degrees in 0..360 by 30 { names.avoid(polar(F64(degrees), numbers_radius), 9.0) }
  course.keep_clear(edit names)
  for mark in course.marks { course.label(mark, edit names) }

  for (word, end) in [("rise", course.rise), ("set", course.set)] {
    at = end.at
    side = end.heading.perpendicular().scale(10.0)
    outward = at.normalize_or_zero().scale(12.0)
    names.add("event", word, at, [
      side.scale(-1.0),
      side,
      outward,
      side.scale(-2.2),
      side.scale(2.2),
    ])
  }

  // A name goes on its building if that's tall enough, and otherwise just above it.
  for (name, bearing) in outline.landmarks() {
    roof = outline.elevation_at(bearing)
    inward = polar(bearing, -1.0)
    if roof >= 15.0 {
      names.add("landmark", name, point_at(bearing, roof / 2.0), [
        middle,
        inward,
        inward.scale(-1.0),
        inward.scale(20.0),
      ])
    } else {
      names.add("landmark", name, point_at(bearing, roof), [inward.scale(3.0), inward.scale(20.0)])
    }
  }

  for elevation in 15..90 by 15 {
    for bearing in [0.0, 180.0] {
      names.add("quiet", "{elevation}°", point_at(bearing, F64(elevation)), [middle])
    }
  }

  names.draw()
}
