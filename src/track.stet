// A pass's timed line across a picture, which is either the compass disc or the map.
import markup
import ./drawing { Point }
import ./labels { Labels }
import ./local_time { Zone }
import ./passes { Pass }
import ./pointing

// This many points make a track look smooth.
const smooth_points = 300

// A pass of many days needs more, since the sky turns as the Earth does. In this many seconds it
// turns a little over a degree.
const longest_step = 300

// Where the satellite is at one time. `heading` is the way it's going, with a length of 1.
pub data Fix { at: Point, heading: Point, time: Text, is_clear: Bool }

type Leg { points: List<Point>, is_clear: Bool }

pub type Track {
  legs: List<Leg>,
  pub readonly rise: Fix,
  pub readonly marks: List<Fix>,
  pub readonly set: Fix,
}

pub fn Track.new(pass: Pass, zone: Zone, point_at: fn(Int) -> Point) -> Track {
  step = min(pass.seconds().ceil_div(smooth_points), longest_step)
  var legs = List<Leg>()
  for stretch in pass.stretches {
    var points = List<Point>()
    for second in stretch.start..stretch.end by step { points.push(point_at(second)) }
    points.push(point_at(stretch.end))
    legs.push(Leg { points, is_clear: stretch.is_clear })
  }

  Track {
    legs,
    rise: fix_at(pass.rise, pass, zone, point_at),
    marks: pointing.marks(pass, zone).map(second => fix_at(second, pass, zone, point_at)),
    set: fix_at(pass.set, pass, zone, point_at),
  }
}

fn fix_at(second: Int, pass: Pass, zone: Zone, point_at: fn(Int) -> Point) -> Fix {
  Fix {
    at: point_at(second),
    heading: (point_at(second + 1) - point_at(second - 1)).normalize_or_zero(),
    time: pointing.mark_label(pass, zone, second),
    is_clear: pass.stretches.any(
      stretch => stretch.is_clear and stretch.start <= second < stretch.end
    ),
  }
}

// Blocked legs are dashed and their marks hollow, so that they show in black and white too.
pub fn Track.draw(self, mark_radius: F64) -> Html {
  var parts = @legs.map(
    leg => drawing.path(if leg.is_clear { "clear-track" } else { "blocked-track" }, [leg.points])
  )
  for mark in @marks {
    parts.push(
      drawing.circle(
        if mark.is_clear { "clear-mark" } else { "blocked-mark" },
        mark.at,
        mark_radius,
      )
    )
  }

  parts.push(drawing.arrowhead("arrow", @set.at, @set.heading, 3.5 * mark_radius))
  Html.join(parts)
}

// Keeps labels off the line and its arrowhead.
pub fn Track.keep_clear(self, edit names: Labels) {
  for leg in @legs {
    for point in leg.points { names.avoid(point, 2.0) }
  }

  names.avoid(@set.at + @set.heading.scale(6.0), 5.0)
}

// Writes a mark's time beside it. Where there's room, all of them go on the side that faces the
// picture's middle, which keeps those of a low pass off the rim.
pub fn Track.label(self, mark: Fix, edit names: Labels) {
  is_clockwise = @rise.at.cross(@rise.heading) + @set.at.cross(@set.heading) >= 0.0
  inward = mark.heading.perpendicular().scale(if is_clockwise { 8.0 } else { -8.0 })
  names.add("strong", mark.time, mark.at, [inward, inward.scale(-1.0)])
}
