// A round map of the ground below a pass. It's centred on the station, with true north up, and
// bearings and distances from there are true (an azimuthal equidistant projection).
import markup
import vectors { vec2 }
import ./atlas
import ./drawing { Point, path, polar, text }
import ./earth { Place, Station }
import ./labels { Labels }
import ./local_time { Zone }
import ./passes { Pass }
import ./sky { Sky }
import ./track { Track }

const radius = 136.0
const middle = vec2(0.0, 0.0)

// The track reaches this far from the middle. On a circle, that's where it rises and sets.
const horizon_radius = 120.0

// The map never reaches this many degrees from the station, however high the orbit.
const out_of_sight = 110.0

type Projection { station: Station, pixels_per_degree: F64 }

// The map is centred on the origin, and has its caption on the right.
pub fn draw(sky: Sky, pass: Pass, zone: Zone) -> Html {
  view = Projection { station: sky.station, pixels_per_degree: horizon_radius / reach(sky, pass) }
  course = Track(pass, zone, second => view.point_at(place_below(sky, second)))
  ground = Html.join([
    drawing.circle("sea", middle, radius),
    path("land", view.shores()),
    path("grid", view.grid()),
  ])
  edge = drawing.circle("", middle, radius)
  Html.join([
    "<clipPath id='map-edge'>{edge}</clipPath><g clip-path='url(#map-edge)'>{ground}</g>\n",
    drawing.circle("rim", middle, radius),
    if sky.orbit is :circle(_) { drawing.circle("horizon", middle, horizon_radius) } else { "" },
    course.draw(2.6),
    draw_names(view, course),
    draw_station(middle),
    drawing.group("caption", vec2(radius + 24.0, -44.0), draw_caption(sky, pass)),
  ])
}

fn place_below(sky: Sky, second: Int) -> Place { earth.place_below(sky.orbit.position_at(second)) }

fn degrees_away(sky: Sky, second: Int) -> F64 { sky.station.route_to(place_below(sky, second)).1 }

// Returns how many degrees from the station the track goes. An oval orbit's can be furthest in the
// middle of the pass.
fn reach(sky: Sky, pass: Pass) -> F64 {
  if sky.orbit is :circle(circle) { return circle.reach() }

  var furthest = 0.0
  for second in pass.rise..=pass.set { furthest = max(furthest, degrees_away(sky, second)) }
  furthest
}

fn Projection.point_at(self, place: Place) -> Point {
  (bearing, degrees) = @station.route_to(place)
  polar(bearing, degrees * @pixels_per_degree)
}

// The outlines are filled by the even-odd rule, which leaves the lakes as holes.
fn Projection.shores(self) -> List<List<Point>> {
  var outlines = List<List<Point>>()
  for shore in atlas.shores {
    outlines.push(@outline(shore.places))

    // A shore that surrounds the point opposite the station comes out inside out, around the rest
    // of the Earth. Another outline, around the whole map, turns it back.
    if @share_of_earth_inside(shore.places) < -0.5 {
      outlines.push(List.filled_by(5, corner => polar(90.0 * F64(corner), 2.0 * radius)))
    }
  }

  outlines
}

fn Projection.outline(self, places: [Place]) -> List<Point> {
  var points = List<Point>()
  for at, place in places {
    (bearing, degrees) = @station.route_to(place)
    points.push(polar(bearing, degrees * @pixels_per_degree))

    // On the far side of the Earth, neighbours can be at very different bearings. A straight line
    // between them would cut across the map, so this goes around.
    turn = @turn_to_next(places, at)
    if degrees > out_of_sight and turn.abs() > 20.0 {
      for step in 1..9 {
        points.push(polar(bearing + turn * F64(step) / 9.0, degrees * @pixels_per_degree))
      }
    }
  }

  points.push(points[0])
  points
}

// Returns about how much of the Earth a shore encloses as it's drawn, which is negative if it comes
// out anticlockwise. The flat map's own areas are too distorted on the far side to tell.
fn Projection.share_of_earth_inside(self, places: [Place]) -> F64 {
  var share = 0.0
  for at, place in places {
    (_, degrees) = @station.route_to(place)
    (_, next_degrees) = @station.route_to(places[(at + 1) % places.size])
    cap = (1.0 - ((degrees + next_degrees) / 2.0).to_radians().cos()) / 2.0
    share += cap * @turn_to_next(places, at) / 360.0
  }

  share
}

// Returns how far the bearing turns clockwise from one point of a shore to the next.
fn Projection.turn_to_next(self, places: [Place], at: Int) -> F64 {
  (bearing, _) = @station.route_to(places[at])
  (next_bearing, _) = @station.route_to(places[(at + 1) % places.size])
  (next_bearing - bearing + 180.0).floor_mod(360.0) - 180.0
}

// Returns the parallels and meridians, every 10 degrees, as far as they're near the map.
fn Projection.grid(self) -> List<List<Point>> {
  var lines = List<List<Point>>()
  for latitude in -80..=80 by 10 {
    lines.push(List.filled_by(73, step => @point_at(Place {
      latitude: F64(latitude),
      longitude: 5.0 * F64(step),
    })))
  }

  for longitude in 0..360 by 10 {
    lines.push(List.filled_by(33, step => @point_at(Place {
      latitude: 5.0 * F64(step) - 80.0,
      longitude: F64(longitude),
    })))
  }

  near = radius + 6.0 * @pixels_per_degree
  var runs = List<List<Point>>()
  for line in lines {
    for run in line.split_where(point => point.length() > near) {
      if run.size > 1 { runs.push(copy run) }
    }
  }

  runs
}

// A mark near each end gets its time, and then the towns get what room is left.
fn draw_names(view: Projection, course: Track) -> Html {
  var names = Labels(radius), dots = List<Html>()
  course.keep_clear(edit names)
  if course.marks.size >= 4 {
    course.label(course.marks[1], edit names)
    course.label(course.marks[course.marks.size - 2], edit names)
  }

  names.avoid(middle, 4.0)
  for town in atlas.towns {
    at = view.point_at(town.place())
    gap = if at.length() < 4.0 { 7.0 } else { 4.0 }
    sides = [vec2(gap, 0.0), vec2(-gap, 0.0), vec2(0.0, -gap), vec2(0.0, gap)]
    if names.try_add("town", town.name, at, sides) {
      dots.push(drawing.circle("town", at, 1.8))
      names.avoid(at, 2.0)
    }
  }

  Html.join([Html.join(dots), names.draw()])
}

fn draw_station(at: Point) -> Html {
  drawing.arrowhead("station", at + vec2(0.0, 4.0), vec2(0.0, -1.0), 11.0)
}

fn rough_km(degrees: F64) -> F64 {
  (degrees.to_radians() * earth.radius_km / 50.0).round() * 50.0
}

fn draw_caption(sky: Sky, pass: Pass) -> Html {
  // A real satellite's height changes, so no one ring shows where it rises and sets.
  ends = match sky.orbit {
    :circle(circle) => Html.join([
      path("horizon", [[vec2(0.0, 40.0), vec2(21.0, 40.0)]]),
      text("small", vec2(28.0, 44.0), "rise and set, {rough_km(circle.reach())} km out"),
    ])
    :elements(_) => Html.join([
      text(
        "small",
        vec2(0.0, 40.0),
        "Rises about {rough_km(degrees_away(sky, pass.rise))} km out.",
      ),
      text("small", vec2(0.0, 54.0), "Sets about {rough_km(degrees_away(sky, pass.set))} km out."),
    ])
  }

  Html.join([
    text("subtitle strong", vec2(0.0, 0.0), "The ground below"),
    draw_station(vec2(10.0, 20.0)),
    text("small", vec2(28.0, 24.0), "you"),
    ends,
    text("small quiet", vec2(0.0, 68.0), "True north is up. The lines are"),
    text("small quiet", vec2(0.0, 82.0), "10° apart, and coasts are rough."),
  ])
}
