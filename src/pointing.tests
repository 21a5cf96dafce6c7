import ./orbit
import ./samples { clear_pass, equatorial, equatorial_sky, library, pass_at_zero }

const utc = Zone { offset: 0 }

test "the table has each minute and each event, once and in order" {
  sky = equatorial_sky(library)
  found = rows(sky, pass_at_zero(sky), utc)
  expect found.map(row => row.second)
    == [-371, -360, -300, -240, -180, -120, -60, 0, 60, 112, 120, 180, 240, 300, 360, 372]
  expect found
      .filter(row => row.note != "")
      .map(row => "{row.sight.name} {row.look.whole_elevation()}: {row.note}")
    == [
      "clear 0: rises, clear for 483 s",
      "clear 90: highest",
      "blocked 30: blocked for 260 s by Library",
      "below_horizon 0: sets",
    ]
}

test "a skyline with no names still blocks" {
  sky = equatorial_sky("0,90,")
  expect rows(sky, pass_at_zero(sky), utc)[0].note == "rises, blocked for 743 s"
}

test "a mast that's passed between two seconds is named, and not what's beside it" {
  flat = equatorial_sky("0,0,Field\n315,0,\n315,80,Mast\n315,0,Field")
  sky = Sky {
    ..flat,
    orbit: :circle(orbit.Circle {
      ..equatorial,
      inclination: 10.0,
      phase: 20.0,
      node: equatorial.node - 20.0,
    }),
  }

  expect rows(sky, pass_at_zero(sky), utc).filter(row => row.sight == :blocked).map(row => row.note)
    == ["blocked for 1 s by Mast"]
}

// The satellite flies due east, and is `miss` degrees south of the zenith at `moment` seconds.
fn sky_overhead(readings: Str, altitude_km: F64, moment: F64, miss: F64) -> Sky {
  circle = orbit.Circle { ..equatorial, altitude_km }
  phase = moment * (360.0 / 86_164.1 - 360.0 / circle.period_seconds())

  // At the equator, a meridian curves with a radius of 6,335 km.
  latitude = miss * altitude_km / (6335.0 + altitude_km)
  Sky {
    ..equatorial_sky(readings),
    orbit: :circle(orbit.Circle { ..circle, phase }),
    station: earth.Station(earth.Place { latitude, longitude: 0.0 }, 0.0),
  }
}

fn blockages(sky: Sky) -> List<Text> {
  pass_at_zero(sky).stretches
    .filter(stretch => not stretch.is_clear)
    .map(stretch => describe(sky, stretch))
}

type TenthOfSecond = Int where 0 <= it <= 9
type Aside = Int where 10 <= it <= 170
type LowOrbit = Int where 100 <= it <= 800

test "crossing the zenith is blocked for a second by 90 degrees on either side, and by no less" (
  altitude: LowOrbit,
  tenths: TenthOfSecond,
  aside: Aside,
) {
  bearing = (90 + each(-aside, aside)).floor_mod(360)
  top = each(90.0, 89.9999)
  readings = "{bearing},0,Field\n{bearing},{top},Mast\n{bearing},0,Field"
  sky = sky_overhead(readings, F64(altitude), F64(tenths) / 10.0, each(0.0, -0.00099, 0.00099))
  expect blockages(sky) == if top == 90.0 { ["blocked for 1 s by Mast"] } else { [] }
}

test "a track that misses the zenith by more only meets the mast on its own side" {
  masts = "0,0,\n0,90,North\n0,0,\n180,0,\n180,90,South\n180,0,"
  (miss, name) = each((0.00101, "South"), (-0.00101, "North"))
  expect blockages(sky_overhead(masts, 500.0, each(0.1, 0.5), miss))
    == ["blocked for 1 s by {name}"]
}

test "every reading of 90 degrees is named, even if a wall blocks one side of the crossing" {
  (wall, top) = (each(80, 260), each("90", "89.99"))
  readings = "0,0,\n0,90,Mast\n0,0,\n20,0,\n20,90,Spire\n20,0,\n{wall},0,\n{wall},{top},Wall\n{wall + 20},{top},\n{wall + 20},0,"
  [note] = blockages(sky_overhead(readings, 500.0, each(0.0, 0.5), 0.0)) else panic("there's one")
  expect ["Mast", "Spire", "Wall"].all(name => note.count(name) == 1)
}

test "what stands at the zenith is named before a wall that it leads into, and after one that it leaves" {
  (wall, names) = each((80, "Spire, Wall"), (260, "Wall, Spire"))
  readings =
    "20,0,\n20,90,Spire\n20,0,\n{wall},0,\n{wall},89.99,Wall\n{wall + 20},89.99,\n{wall + 20},0,"
  [note] = blockages(sky_overhead(readings, 500.0, 0.5, 0.0)) else panic("there's one")
  expect note.ends_with(" s by {names}")
}

// This is a known limit, which the README gives. It errs towards blocked.
test "a pass that peaks at 89.9 degrees loses a second to a mast of 89.7" {
  sky = sky_overhead("180,0,\n180,89.7,Mast\n180,0,", 500.0, 0.5, 0.1)
  expect blockages(sky) == ["blocked for 1 s by Mast"]
}

// It crosses the sky at 0.00051 degrees a second.
test "a slow satellite is behind the mast for as long as it's at the zenith" {
  sky = sky_overhead("0,0,\n0,90,Mast\n0,0,", 33_100.0, 0.5, 0.0)
  expect [-2, -1, 0, 1, 2, 3].filter(second => sky.sight_at(second) == :blocked) == [-1, 0, 1, 2]
}

test "a peak that's behind a building says so" {
  sky = equatorial_sky("0,90,")
  expect rows(sky, pass_at_zero(sky), utc).first_where(row => row.second == 0)?.note
    == "highest, blocked"
}

test "long passes have fewer marks" {
  expect minutes_between_marks(each(1, 1800)) == 1
  expect minutes_between_marks(1801) == 2
  expect minutes_between_marks(12 * 3600) == 30
  expect minutes_between_marks(100 * 86_400) == 4 * 24 * 60
}

test "marks fall on the local clock's round times" {
  low = equatorial_sky("0,0,")
  pass = pass_at_zero(Sky {
    ..low,
    orbit: :circle(orbit.Circle { ..equatorial, altitude_km: 20_000.0 }),
  })

  kathmandu = Zone { offset: 345 }
  shown = marks(pass, kathmandu).map(second => kathmandu.time(second))

  // It's up for 4 h 57 min on each side of 05:45.
  expect (shown.size, shown[0], shown[1], shown[19]) == (20, "01:00:00", "01:30:00", "10:30:00")
}

test "no two marks of a pass have the same label" {
  pass = clear_pass(0, each(86_400, 86_401, 3 * 86_400))
  labels = marks(pass, utc).map(second => mark_label(pass, utc, second))
  expect Set.of(labels).size == labels.size
}

test "a mark says which day it's on only in a pass of over a day" {
  nairobi = Zone { offset: 180 }
  expect mark_label(clear_pass(0, 86_400), nairobi, 22 * 3600) == "01:00"
  expect mark_label(clear_pass(0, 86_401), nairobi, 22 * 3600) == "01:00+1d"
  expect mark_label(clear_pass(0, 86_401), nairobi, 3600) == "04:00"
}
