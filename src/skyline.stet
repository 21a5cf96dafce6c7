// The outline of what stands around the station, as measured by compass and protractor.
import csv

type Bearing = F64 where 0.0 <= it <= 360.0, "has to be from 0 to 360"
type Elevation = F64 where 0.0 <= it <= 90.0, "has to be from 0 to 90"

// A row of the file. The name is of what stands between this reading and the next.
data Reading { bearing: Bearing, elevation: Elevation, name: Text? }
Reading is csv.Csv

// `turn` is how far clockwise the corner is from the first one, in degrees.
type Corner { turn: F64, elevation: F64, name: Text? }

// The outline runs straight from corner to corner. The last corner is the first again, at a turn
// of 360.
pub type Skyline { first_bearing: F64, corners: List<Corner> } where corners.size >= 2

pub type Problem = no_readings | not_clockwise(line: Int)

Problem is Shown {
  fn text(self) -> LogLine {
    match self {
      :no_readings => "there are no readings"
      :not_clockwise(line) => "the readings have to go clockwise, once around, but by line {line} they've passed the first one"
    }
  }
}

// Readings aren't sorted, because their order says which side of a wall is the high one, and
// because a bearing that's out of order is most likely a slip.
pub fn parse(text: Str) -> Skyline {
  options = csv.RecordOptions { allow_missing: ["name"], trim_cells: true }
  var reader = csv.named_reader(text, ',')
  if not reader.next() { fail Problem.no_readings }

  first = reader.decode<Reading>(options)
  var corners: List<Corner> = [first.corner_at(0.0)]
  var previous: F64 = first.bearing, laps = 0.0
  while reader.next() {
    reading = reader.decode<Reading>(options)
    if reading.bearing < previous { laps += 1.0 }
    turn = reading.bearing - first.bearing + 360.0 * laps
    if turn > 360.0 { fail Problem.not_clockwise(reader.line) }
    corners.push(reading.corner_at(turn))
    previous = reading.bearing
  }

  corners.push(first.corner_at(360.0))
  Skyline { first_bearing: first.bearing, corners }
}

fn Reading.corner_at(self, turn: F64) -> Corner {
  Corner { turn, elevation: @elevation, name: @name }
}

// Exactly on a wall or a mast, this is the elevation of its top.
pub fn Skyline.elevation_at(self, bearing: F64) -> F64 {
  turn = @turn_to(bearing)
  at = @corner_before(turn)
  left = @corners[at]
  right = @corners[at + 1]
  if turn > left.turn {
    share = (turn - left.turn) / (right.turn - left.turn)
    return left.elevation + (right.elevation - left.elevation) * share
  }

  var top = left.elevation
  for corner in @corners {
    if corner.turn.floor_mod(360.0) == turn { top = max(top, corner.elevation) }
  }

  top
}

pub fn Skyline.name_at(self, bearing: F64) -> Text? {
  @corners[@corner_before(@turn_to(bearing))].name
}

// Returns bearings and elevations all the way round, with each corner, and at most a degree apart.
pub fn Skyline.outline(self) -> List<(F64, F64)> {
  var points = List<(F64, F64)>()
  for at in 1..@corners.size {
    left = @corners[at - 1]
    right = @corners[at]
    steps = (right.turn - left.turn).to_int(0, 360) else panic("corners are in order")
    for step in 0..=steps {
      share = F64(step) / F64(steps + 1)
      points.push(
        (
          @first_bearing + left.turn + (right.turn - left.turn) * share,
          left.elevation + (right.elevation - left.elevation) * share,
        )
      )
    }
  }

  points
}

// Returns each name, with the bearing of the middle of what it names.
pub fn Skyline.landmarks(self) -> List<(Text, F64)> {
  var found = List<(Text, F64)>(), start = 0
  for end in 1..@corners.size {
    if @corners[end].name == @corners[start].name and end + 1 < @corners.size { continue }
    if @corners[start].name is some(name) {
      found.push((name, @first_bearing + (@corners[start].turn + @corners[end].turn) / 2.0))
    }

    start = end
  }

  found
}

fn Skyline.turn_to(self, bearing: F64) -> F64 { (bearing - @first_bearing).floor_mod(360.0) }

fn Skyline.corner_before(self, turn: F64) -> Int {
  @corners.partition_point(corner => corner.turn <= turn) - 1
}
