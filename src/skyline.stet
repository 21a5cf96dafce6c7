// The outline of what stands around the station, as measured by compass and protractor.
import ./earth { Look }

// A bearing within a millionth of a degree of a reading's is on it. The rest is for rounding.
const bearing_margin = 1.001e-6

pub type Bearing = F64 where 0.0 <= it <= 360.0, "has to be from 0 to 360"
pub type Elevation = F64 where 0.0 <= it <= 90.0, "has to be from 0 to 90"

// The name is of what stands between this reading and the next.
pub data Reading { bearing: Bearing, elevation: Elevation, name: Text? }

// How far clockwise a bearing is from the first reading, in degrees.
type Turn = F64 where 0.0 <= it < 360.0

// `turn` is how far clockwise the corner is from the first one, in degrees.
pub data Corner { turn: F64, elevation: Elevation, name: Text? }

// The outline runs straight from corner to corner. The last corner is the first again, at a turn
// of 360.
pub type Skyline {
  pub readonly first_bearing: Bearing,
  pub readonly corners: List<Corner>,

  // Every reading of 90 degrees touches the zenith, whatever its bearing, and no lower one does.
  // Their names are kept, since they're asked for in every second.
  pub readonly names_at_zenith: List<Text?>,
}
  claim @corners.size >= 2
    and goes_clockwise(@corners)
    and @corners[@corners.size - 1].turn == 360.0
  claim @names_at_zenith.is_empty() == not @reaches_zenith()

pub spec fn Skyline.reaches_zenith(self) -> Bool {
  any corner in @corners { corner.elevation == 90.0 }
}

spec fn goes_clockwise(corners: [Corner]) -> Bool {
  corners.size > 0 and corners[0].turn == 0.0 and every later in 0..corners.size {
    every earlier in 0..=later { corners[earlier].turn <= corners[later].turn }
  }
}

// A skyline whose readings are still being taken. They aren't sorted, because their order says
// which side of a wall is the high one, and because a bearing that's out of order is most likely a
// slip.
pub type Survey { first: Reading, last_bearing: Bearing, laps: Int = 0, corners: List<Corner> }
  claim goes_clockwise(@corners) and @corners[@corners.size - 1].turn <= 360.0
  claim 0 <= @laps <= 2
    and @corners[@corners.size - 1].turn == turn_between(@first.bearing, @last_bearing, @laps)

pub fn Survey.new(take first: Reading) -> Survey {
  Survey { corners: [first.corner_at(0.0)], last_bearing: first.bearing, first }
}

// Returns false if the reading would take the survey more than once around.
pub fn Survey.add(edit self, reading: Reading) -> Bool {
  proof turns_grow(@first.bearing, @last_bearing, reading.bearing, @laps)
  laps = if reading.bearing < @last_bearing { @laps + 1 } else { @laps }
  turn = turn_between(@first.bearing, reading.bearing, laps)
  if turn > 360.0 { return false }

  @corners.push(reading.corner_at(turn))
  @last_bearing = reading.bearing
  @laps = laps
  true
}

pub fn Survey.finish(take self) -> Skyline {
  Survey { first, corners: measured, .. } = take self
  var corners = measured
  corners.push(first.corner_at(360.0))
  names_at_zenith = corners.filter(corner => corner.elevation == 90.0).map(corner => corner.name)
  Skyline { first_bearing: first.bearing, corners, names_at_zenith }
}

// `laps` is how many times north was passed on the way. Both branches are the same sum, written so
// that the prover can follow its rounding across north.
fn turn_between(first: Bearing, bearing: Bearing, laps: Int) -> F64 {
  if laps == 0 { bearing - first } else { 360.0 * F64(laps) - (first - bearing) }
}

// Rounding never puts a reading before the one that it follows.
proof fn turns_grow(first: Bearing, previous: Bearing, next: Bearing, laps: Int) {
  require 0 <= laps <= 2
  claim if previous <= next {
    turn_between(first, previous, laps) <= turn_between(first, next, laps)
  } by {
    cases laps
  }

  claim turn_between(first, previous, laps) <= turn_between(first, next, laps + 1)
      or turn_between(first, previous, laps) > 360.0 by {
    cases laps
  }

  claim turn_between(first, next, 3) > 360.0
}

fn Reading.corner_at(self, turn: F64) -> Corner {
  Corner { turn, elevation: @elevation, name: @name }
}

// On a wall's edge or a mast, this is the elevation of its top.
pub fn Skyline.elevation_at(self, bearing: F64) -> F64 { @elevation_after(@turn_to(bearing)) }

fn Skyline.elevation_after(self, turn: Turn) -> F64 {
  // A building is never taken for lower than both of the readings beside it, or for higher, unless
  // the bearing counts as on a reading, and gets that one's elevation.
  claim every at in 1..@corners.size {
    (left, right) = (@corners[at - 1], @corners[at])
    if left.turn < turn < right.turn {
      is_between(result, left, right) or any corner in @corners {
        is_within(1.002e-6, corner.turn, turn) and result == corner.elevation
      }
    }
  }

  // Nor is it taken for lower than any reading within a millionth of a degree.
  claim every corner in @corners {
    if is_within(1e-6, corner.turn, turn) { result >= corner.elevation }
  }

  prove every corner in @corners {
    if corner.is_at(turn) {
      is_within(1.002e-6, corner.turn, turn)
    } else {
      not is_within(1e-6, corner.turn, turn)
    }
  } by {
    margin_is_a_millionth(corner, turn)
  }

  if @tallest_at(turn) is some(corner) { return corner.elevation }
  at = @corner_before(turn)
  slope_at(@corners[at], @corners[at + 1], turn)
}

fn Skyline.tallest_at(self, turn: Turn) -> Corner? {
  claim if result is some(tallest) { @corners.has(tallest) and tallest.is_at(turn) }
  claim every corner in @corners {
    if corner.is_at(turn) {
      result is some(tallest) and tallest.elevation >= corner.elevation
    }
  }

  // Most bearings are on no corner, which the nearest ones are enough to show.
  at = @corner_before(turn)
  if not [0, at, at + 1, @corners.size - 1].any(near => @corners[near].is_at(turn)) { return none }
  @corners.filter(corner => corner.is_at(turn)).max_by(corner => corner.elevation)
}

fn Corner.is_at(self, turn: Turn) -> Bool {
  turn - bearing_margin <= @turn <= turn + bearing_margin
    or @turn >= turn + (360.0 - bearing_margin)
    or @turn <= turn - (360.0 - bearing_margin)
}

// Turns of 0 and 360 are the same direction.
spec fn is_within(gap: F64, a: F64, b: F64) -> Bool {
  (a - b).abs() <= gap or (a - b).abs() >= 360.0 - gap
}

// Rounding moves the margin by less than a billionth of a degree, either way.
proof fn margin_is_a_millionth(corner: Corner, turn: Turn) {
  require 0.0 <= corner.turn <= 360.0
  claim if is_within(1e-6, corner.turn, turn) { corner.is_at(turn) }
  claim if corner.is_at(turn) { is_within(1.002e-6, corner.turn, turn) }
}

fn slope_at(left: Corner, right: Corner, turn: Turn) -> F64 {
  proved require 0.0 <= left.turn < turn < right.turn <= 360.0
  claim is_between(result, left, right)

  share = (turn - left.turn) / (right.turn - left.turn)
  prove 0.0 <= share <= 1.0
  part_way(left.elevation, right.elevation, share)
}

// Returns the value that's this share of the way along a straight line.
fn part_way(from: F64, to: F64, share: F64) -> F64 { from + (to - from) * share }

// This leaves a billionth of a degree for rounding.
spec fn is_between(elevation: F64, left: Corner, right: Corner) -> Bool {
  min(left.elevation, right.elevation) - 1e-9
    <= elevation
    <= max(left.elevation, right.elevation) + 1e-9
}

// On a wall's edge or a mast, this is the name of its top, and not of what lies beside it.
pub fn Skyline.name_at(self, bearing: F64) -> Text? {
  turn = @turn_to(bearing)
  (@tallest_at(turn) else @corners[@corner_before(turn)]).name
}

// Returns the name, if any, of each corner that hides a satellite as it goes from one direction to
// another that's close by, without crossing the zenith. The skyline is straight between corners, so
// if both directions are clear, nothing else could hide it.
pub fn Skyline.passed_behind(self, from: Look, to: Look) -> List<Text?> {
  (start, end) = (@turn_to(from.bearing), @turn_to(to.bearing))
  @corners_between(min(start, end), max(start, end))
    .filter(corner => {
      share = degrees_apart(start, corner.turn) / degrees_apart(start, end)
      part_way(from.elevation, to.elevation, share) <= corner.elevation
    })
    .map(corner => corner.name)
}

// This goes the short way round, which may be past the first reading.
fn Skyline.corners_between(self, low: Turn, high: Turn) -> List<Corner> {
  require low <= high

  // No corner on the way is skipped, however near it is to the next.
  claim every corner in @corners {
    if is_on_the_way(corner.turn, low, high) { result.has(corner) }
  }

  claim every corner in result {
    @corners.has(corner) and is_on_the_way(corner.turn, low, high)
  }

  (first, last) = (@corner_before(low) + 1, @corner_before(high) + 1)
  if high - low <= 180.0 {
    copy @corners[first..last]
  } else {
    @corners[last..] + @corners[..first]
  }
}

spec fn is_on_the_way(turn: F64, low: Turn, high: Turn) -> Bool {
  (low < turn <= high) == (high - low <= 180.0)
}

fn degrees_apart(a: F64, b: F64) -> F64 { min((a - b).abs(), 360.0 - (a - b).abs()) }

// Returns bearings and elevations all the way round, with each corner, and at most a degree apart.
pub fn Skyline.outline(self) -> List<(F64, F64)> {
  var points = List<(F64, F64)>()
  for at in 1..@corners.size {
    left = @corners[at - 1]
    right = @corners[at]
    steps = (right.turn - left.turn).to_int(0, 360) else panic("corners are in order")
    for step in 0..=steps {
      share = F64(step) / F64(steps + 1)
      bearing = @first_bearing + left.turn + (right.turn - left.turn) * share
      points.push((bearing, part_way(left.elevation, right.elevation, share)))
    }
  }

  points
}

// Returns each name, with the bearing of the middle of what it names.
pub fn Skyline.landmarks(self) -> List<(Text, F64)> {
  var found = List<(Text, F64)>(), start = 0
  for end in 1..@corners.size {
    if @corners[end].name == @corners[start].name and end + 1 < @corners.size { continue }
    if @corners[start].name is some(name) {
      found.push((name, @first_bearing + (@corners[start].turn + @corners[end].turn) / 2.0))
    }

    start = end
  }

  found
}

fn Skyline.turn_to(self, bearing: F64) -> Turn { (bearing - @first_bearing).floor_mod(360.0) }

fn Skyline.corner_before(self, turn: Turn) -> Int {
  claim 0 <= result < @corners.size - 1
  claim @corners[result].turn <= turn < @corners[result + 1].turn

  @corners.partition_point(corner => corner.turn <= turn) - 1
}
