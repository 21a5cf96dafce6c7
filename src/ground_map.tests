import ./passes
import ./sample_sets { edited, vanguard }
import ./samples { equatorial_sky, pass_at_zero, sky_of_set }
import ./shapes

// The scale is that of a very high orbit, whose map shows the most.
fn view_from(latitude: F64, longitude: F64) -> Projection {
  Projection {
    station: Station(Place { latitude, longitude }, 0.0),
    pixels_per_degree: horizon_radius / 90.0,
  }
}

fn is_drawn_as_land(view: Projection, place: Place) -> Bool {
  shapes.is_filled(view.shores(), view.point_at(place))
}

test "from Nairobi, which is opposite open sea, every shore runs clockwise" {
  view = view_from(-1.3, 36.8)
  expect atlas.shores
      .filter(shore => view.share_of_earth_inside(shore.places) <= 0.0)
      .map(shore => shore.name)
    == []
}

table Spot       | latitude: F64 | longitude: F64 | is_land: Bool {
  nairobi        | -1.3          | 36.8           | true
  lake_victoria  | -1.2          | 33.0           | false
  indian_ocean   | -10.0         | 70.0           | false
  siberia        | 62.0          | 100.0          | true
  brazil         | -10.0         | -55.0          | true
  south_pacific  | -35.0         | -120.0         | false
  australia      | -25.0         | 135.0          | true
  north_atlantic | 35.0          | -40.0          | false
  north_pole     | 90.0          | 0.0            | false
  south_pole     | -90.0         | 0.0            | true
}

test "land is land and water is water, wherever the station is" {
  var mistakes = List<Text>()
  for latitude in -90..=90 by 15 {
    for longitude in -180..180 by 20 {
      view = view_from(F64(latitude), F64(longitude))
      for spot in Spot.all {
        place = Place { latitude: spot.latitude, longitude: spot.longitude }
        is_shown = view.point_at(place).length() < radius
        if is_shown and is_drawn_as_land(view, place) != spot.is_land {
          mistakes.push("{spot.name} from {latitude}, {longitude}")
        }
      }
    }
  }

  expect mistakes.join("; ") == ""
}

test "a pass along the equator crosses the map from west to east" {
  sky = equatorial_sky("0,0,")
  svg = draw(sky, pass_at_zero(sky), Zone { offset: 0 }).xml()
  expect svg.contains("<path class='clear-track' d='M-120,0 ")
  expect svg.contains(" 120.3,0'/>")
  expect svg.contains(">Lagos<") and not svg.contains(">Nairobi<")
}

// Lagos is 3.4 degrees east of the station and 6.5 north, and the ring is 21.98 degrees out.
test "the station is in the middle, and a town is placed to the ring's scale" {
  sky = equatorial_sky("0,0,")
  svg = draw(sky, pass_at_zero(sky), Zone { offset: 0 }).xml()
  expect shapes.find(svg, "circle", "horizon").map(ring => ring.number("r")) == [120.0]
  expect shapes.is_filled(shapes.find(svg, "path", "station")[0].runs(), vec2(0.0, 0.0))

  dots = shapes.find(svg, "circle", "town")
  lagos = shapes.find(svg, "text", "town").find_where(name => name.words == "Lagos")
    else panic("it's named")
  expect (dots[lagos].centre() - vec2(3.4, -6.5).scale(120.0 / 21.98)).length() < 0.5
}

// This is 2000-06-27T21:00:00Z, which is just after Vanguard's epoch.
const june_2000 = 962_139_600

test "an oval orbit's map holds its whole track, and has no ring for its rise and set" {
  very_oval = edited(edited(vanguard, "1859667", "4400000"), "10.8241", " 6.5241")
  sky = sky_of_set(each(vanguard, very_oval))
  found = passes.find(june_2000, june_2000 + 86_400, 86_400, second => sky.sight_at(second))
  expect found.size >= 4
  for pass in found {
    svg = draw(sky, pass, Zone { offset: 0 }).xml()
    [points] = shapes.find(svg, "path", "clear-track")[0].runs() else panic("it's one line")
    expect points.map(point => point.length()).max()?.is_near(120.0, 0.1) == true
    expect not svg.contains("horizon") and not svg.contains("rise and set")
  }
}

// Seen from a sphere, a satellite at a distance r from its centre is on the horizon when it's
// acos(6378 / r) radians away.
test "an oval orbit's caption says how far out it rises, and how far out it sets" {
  sky = sky_of_set(vanguard)
  last = june_2000 + 12 * 3600
  pass = passes.find(last - 1, last, 86_400, second => sky.sight_at(second))[0]
  [_, rises, sets, ..] = shapes.find(draw(sky, pass, Zone { offset: 0 }).xml(), "text", "small")
    else panic("there's a caption")
  expect rises.words != sets.words.replace("Sets", "Rises")
  for (line, verb, second) in [(rises, "Rises", pass.rise), (sets, "Sets", pass.set)] {
    km = 6378.0 * (6378.0 / sky.orbit.position_at(second).length()).acos()
    expect line.words == "{verb} about {(km / 50.0).round() * 50.0} km out."
  }
}
