import ./samples { starting_anywhere }
import ./skyline_file { parse }

fn measured(rows: Str) -> Skyline { parse("bearing,elevation\n{rows}") }

test "one reading gives a level skyline" {
  expect measured("120,7.5").elevation_at(each(0.0, 119.9, 120.0, 359.9)) == 7.5
}

test "the skyline runs straight between readings, and across north" {
  skyline = measured("20,30\n120,5\n340,10")
  expect skyline.elevation_at(70.0) == 17.5
  expect skyline.elevation_at(0.0) == 20.0
  expect skyline.elevation_at(350.0) == 15.0
}

test "two readings at one bearing are a wall, whose edge blocks" {
  skyline = measured("40,5\n40,30\n60,30\n60,5")
  expect skyline.elevation_at(each(39.999, 60.001)) == 5.0
  expect skyline.elevation_at(each(40.0, 50.0, 60.0)) == 30.0
}

test "north is both 0 and 360" {
  skyline = measured(each("0,0\n360,36", "360,36\n0,0"))
  expect skyline.elevation_at(90.0) == 9.0
  expect skyline.elevation_at(each(0.0, 360.0)) == 36.0
}

test "a name lasts until the next reading" {
  skyline = parse("bearing,elevation,name\n350, 20, Library\n10,20,\n")
  expect skyline.name_at(each(350.0, 0.0, 9.0)) == "Library"
  expect skyline.name_at(each(10.0, 180.0, 349.0)) is none
}

test "the outline has both ends of a wall, and lies on the skyline" {
  skyline = measured("40,5\n40,30\n60,10")
  outline = skyline.outline()
  expect outline[..2] == [(40.0, 5.0), (40.0, 30.0)] and outline.size > 360
  expect outline[1..].all(((bearing, top)) => skyline.elevation_at(bearing).is_near(top, 1e-9))
}

test "a landmark's readings share one label" {
  skyline = parse("bearing,elevation,name\n10,5,Hall\n20,9,Hall\n50,5,\n300,5,Hills\n")
  expect skyline.landmarks() == [("Hall", 30.0), ("Hills", 335.0)]
}

type BearingInTenths = Int where 0 <= it < 3600
type Height = Int where 0 <= it <= 90

test "it doesn't matter where the survey starts" (
  points: List<(BearingInTenths, Height)>,
  start: u8,
  probe: BearingInTenths,
) {
  var readings = points.sorted_by(point => point.0)
  readings.dedup_by(point => point.0)
  if readings.is_empty() { return }

  rows = readings.map(((tenths, height)) => "{F64(tenths) / 10.0},{height}\n")
  from_north = measured(rows.join(""))
  from_elsewhere = measured(starting_anywhere(rows, start))
  bearing = F64(probe) / 10.0
  expect from_elsewhere.elevation_at(bearing).is_near(from_north.elevation_at(bearing), 1e-6)
  for (tenths, height) in readings {
    expect from_elsewhere.elevation_at(F64(tenths) / 10.0).is_near(F64(height), 1e-6)
  }
}

// So few bearings make many walls. Most of them round, and north is there as both 0 and 360.
const few_bearings = [0.0, 0.1, 33.3, 180.7, 359.9, 360.0]
type WhichBearing = Int where 0 <= it < 6

test "the edge of a wall is as high as its top, wherever the survey starts" (
  points: List<(WhichBearing, Height)>,
  start: u8,
) {
  if points.is_empty() { return }

  readings = points.sorted_by(point => point.0)
  rows = readings.map(((which, height)) => "{few_bearings[which]},{height}\n")
  skyline = measured(starting_anywhere(rows, start))
  for (which, _) in readings {
    bearing = few_bearings[which] % 360.0
    heights =
      readings.filter(point => few_bearings[point.0] % 360.0 == bearing).map(point => point.1)
    expect skyline.elevation_at(bearing) == F64(heights.max() else panic("there's this one"))
  }
}
