// The compass disc: the whole sky, with the zenith in the middle and the horizon at the rim.
import markup
import vectors { vec2 }
import ./drawing { Point, circle, path, polar, text }
import ./labels { Labels }
import ./local_time { Zone }
import ./passes { Pass }
import ./pointing
import ./sky { Sky }
import ./skyline { Skyline }

const radius = 270.0
const numbers_radius = radius + 28.0
const middle = vec2(0.0, 0.0)

// The disc is centred on the origin.
pub fn draw(sky: Sky, pass: Pass, zone: Zone) -> Html {
  Html.join([
    circle("sky", middle, radius),
    draw_buildings(sky.skyline),
    draw_compass(),
    draw_track(sky, pass, zone),
    draw_labels(sky, pass, zone),
  ])
}

fn point_at(bearing: F64, elevation: F64) -> Point {
  polar(bearing, radius * (90.0 - elevation) / 90.0)
}

fn satellite_at(sky: Sky, second: Int) -> Point {
  look = sky.look_at(second)
  point_at(look.bearing, look.elevation)
}

// Shades the ring between the horizon and the skyline.
fn draw_buildings(outline: Skyline) -> Html {
  horizon = List.filled_by(181, step => point_at(2.0 * F64(step), 0.0))
  var roofs = outline.outline().map(((bearing, elevation)) => point_at(bearing, elevation))
  roofs.push(roofs[0])
  path("buildings", [horizon, roofs])
}

fn draw_compass() -> Html {
  var parts: List<Html> = [circle("rim", middle, radius)]
  for elevation in 15..90 by 15 {
    parts.push(circle("grid", middle, point_at(0.0, F64(elevation)).length()))
  }

  var ticks = List<List<Point>>()
  for degrees in 0..360 by 5 {
    length = if degrees % 30 == 0 { 11.0 } else if degrees % 10 == 0 { 7.0 } else { 4.0 }
    ticks.push([polar(F64(degrees), radius), polar(F64(degrees), radius + length)])
  }

  parts.push(path("rim", ticks))

  for degrees in 0..360 by 30 {
    bearing = F64(degrees)
    parts.push(path("grid", [[middle, polar(bearing, radius)]]))
    at = polar(bearing, numbers_radius)
    parts.push(
      if degrees % 90 == 0 {
        text("cardinal middle", at + vec2(0.0, 7.0), ["N", "E", "S", "W"][degrees / 90])
      } else {
        text("quiet middle", at + vec2(0.0, 4.5), "{degrees.zero_pad(3)}°")
      }
    )
  }

  Html.join(parts)
}

// Blocked stretches are dashed and their marks hollow, so that they show in black and white too.
fn draw_track(sky: Sky, pass: Pass, zone: Zone) -> Html {
  var parts = List<Html>()
  for stretch in pass.stretches {
    points = pointing.samples(stretch, pass).map(second => satellite_at(sky, second))
    parts.push(path(if stretch.is_clear { "clear-track" } else { "blocked-track" }, [points]))
  }

  for second in pointing.marks(pass, zone) {
    parts.push(circle("{sky.sight_at(second).name}-mark", satellite_at(sky, second), 4.0))
  }

  parts.push(drawing.arrowhead("arrow", satellite_at(sky, pass.set), heading(sky, pass.set), 14.0))
  Html.join(parts)
}

// Times matter most, so they're placed first.
fn draw_labels(sky: Sky, pass: Pass, zone: Zone) -> Html {
  // A minute mark can be right on the horizon, so its label may hang over the rim.
  var names = Labels(radius + 36.0)
  for degrees in 0..360 by 30 { names.avoid(polar(F64(degrees), numbers_radius), 9.0) }
  for stretch in pass.stretches {
    for second in pointing.samples(stretch, pass) { names.avoid(satellite_at(sky, second), 2.0) }
  }

  for second in pointing.marks(pass, zone) {
    side = heading(sky, second).perpendicular().scale(8.0)
    names.add("strong", zone.minute(second), satellite_at(sky, second), [side, side.scale(-1.0)])
  }

  for (word, second) in [("rise", pass.rise), ("set", pass.set)] {
    at = satellite_at(sky, second)
    side = heading(sky, second).perpendicular().scale(10.0)
    outward = at.normalize_or_zero().scale(12.0)
    names.add("event", word, at, [
      side.scale(-1.0),
      side,
      outward,
      side.scale(-2.2),
      side.scale(2.2),
    ])
  }

  // A name goes on its building if that's tall enough, and otherwise just above it.
  for (name, bearing) in sky.skyline.landmarks() {
    roof = sky.skyline.elevation_at(bearing)
    inward = polar(bearing, -1.0)
    if roof >= 15.0 {
      names.add("landmark", name, point_at(bearing, roof / 2.0), [
        middle,
        inward,
        inward.scale(-1.0),
        inward.scale(20.0),
      ])
    } else {
      names.add("landmark", name, point_at(bearing, roof), [inward.scale(3.0), inward.scale(20.0)])
    }
  }

  for elevation in 15..90 by 15 {
    for bearing in [0.0, 180.0] {
      names.add("quiet", "{elevation}°", point_at(bearing, F64(elevation)), [middle])
    }
  }

  names.draw()
}

// Returns the direction in which the satellite is crossing the disc.
fn heading(sky: Sky, second: Int) -> Point {
  (satellite_at(sky, second + 1) - satellite_at(sky, second - 1)).normalize_or_zero()
}
