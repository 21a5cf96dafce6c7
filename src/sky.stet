// The satellite as it's seen from the station.
import vectors { Vec3 }
import ./earth { Look, Station }
import ./orbit { Orbit }
import ./passes { Pass, Sight }
import ./skyline { Skyline }

pub data Sky {
  orbit: Orbit,
  station: Station,
  skyline: Skyline,
  declination: F64,  // how many degrees east of true north the compass points
}

// What hides the satellite in one second.
type Obstacle =
  | outline               // It's on or below the skyline as the second begins.
  | corners(List<Text?>)  // It slips behind corners with these names, and is out again by the next.
  | zenith                // It's at the zenith or crosses it, under a reading of 90 degrees.

// The bearing is as the compass shows it, like those of the skyline.
pub fn Sky.look_at(self, second: Int) -> Look { @look_towards(@orbit.position_at(second)) }

fn Sky.look_towards(self, position: Vec3<F64>) -> Look {
  look = @station.look_at(position)
  Look { ..look, bearing: (look.bearing - @declination).floor_mod(360.0) }
}

pub fn Sky.sight_at(self, second: Int) -> Sight {
  spec look = @look_at(second)

  // It's never called clear while it's on or behind the skyline, at the bearing that's shown.
  claim if result == :clear and not look.is_at_zenith() {
    look.elevation > @skyline.elevation_at(look.bearing)
  }

  // Nor does it go behind a corner between two clear seconds, away from the zenith.
  claim if result == :clear and not look.is_at_zenith() and @is_in_the_open(second + 1) {
    @crosses_zenith(second) or not @passes_a_corner(second)
  }

  // Under a reading of 90 degrees, it's never clear at the zenith, or on both sides of crossing it.
  claim if result == :clear and @skyline.reaches_zenith() {
    not look.is_at_zenith() and not (@crosses_zenith(second) and @is_in_the_open(second + 1))
  }

  // With no such reading, a crossing that begins clear stays clear.
  claim if result == :blocked and not @skyline.reaches_zenith() and @is_in_the_open(second) {
    not look.is_at_zenith() and not @crosses_zenith(second)
  }

  // A second that begins in the open is only blocked by a reading of 90 degrees, or by a corner
  // that `passed_behind` finds. Very near the zenith, the satellite may in fact just clear that
  // one.
  claim if result == :blocked and @is_in_the_open(second) {
    if @crosses_zenith(second) { @skyline.reaches_zenith() } else { @passes_a_corner(second) }
  }

  claim (result != :below_horizon) == @station.is_above_horizon(@orbit.position_at(second))

  position = @orbit.position_at(second)
  if not @station.is_above_horizon(position) { return :below_horizon }
  if @obstacle_in(second, @look_towards(position)) is none { :clear } else { :blocked }
}

// Nothing hides the satellite at the instant when this second begins.
spec fn Sky.is_in_the_open(self, second: Int) -> Bool {
  look = @look_at(second)
  if look.is_at_zenith() { return not @skyline.reaches_zenith() }
  look.elevation > @skyline.elevation_at(look.bearing)
}

spec fn Sky.crosses_zenith(self, second: Int) -> Bool {
  earth.crosses_zenith(@look_at(second), @look_at(second + 1))
}

spec fn Sky.passes_a_corner(self, second: Int) -> Bool {
  not @skyline.passed_behind(@look_at(second), @look_at(second + 1)).is_empty()
}

// This alone decides what hides the satellite in a second of a pass. `look` is where it is as that
// second begins.
fn Sky.obstacle_in(self, second: Int, look: Look) -> Obstacle? {
  // At the zenith, the bearing means nothing.
  if look.is_at_zenith() { return @overhead() }
  if not @clears_outline(look) { return :outline }

  // Whatever it has reached when the next second begins counts against that one.
  next = @look_at(second + 1)
  if next.is_at_zenith() or not @clears_outline(next) { return none }

  // It's in the open at both ends, but may slip behind something in between.
  if earth.crosses_zenith(look, next) { return @overhead() }
  names = @skyline.passed_behind(look, next)
  if names.is_empty() { none } else { :corners(names) }
}

fn Sky.overhead(self) -> Obstacle? {
  if @skyline.names_at_zenith.is_empty() { none } else { :zenith }
}

fn Sky.clears_outline(self, look: Look) -> Bool {
  look.elevation > @skyline.elevation_at(look.bearing)
}

// Returns the name, if any, of each thing that blocks this second of a pass.
pub fn Sky.hidden_by(self, second: Int) -> List<Text?> {
  look = @look_at(second)
  obstacle = @obstacle_in(second, look) else return []
  overhead = @skyline.names_at_zenith
  match obstacle {
    :zenith => overhead
    :corners(names) => names
    :outline => {
      var names: List<Text?> = [@skyline.name_at(look.bearing)]
      if overhead.is_empty() { return names }

      // A crossing into or out of this second blocks none of its own, so it's named here.
      if earth.crosses_zenith(@look_at(second - 1), look) { names = overhead + names }
      if earth.crosses_zenith(look, @look_at(second + 1)) { names.extend(overhead) }
      names
    }
  }
}

// Returns the second in which the satellite is highest.
pub fn Sky.peak_of(self, pass: Pass) -> Int {
  var peak: Int = pass.rise, highest = @look_at(pass.rise).elevation
  for second in pass.rise..pass.set {
    elevation = @look_at(second).elevation
    if elevation > highest {
      peak = second
      highest = elevation
    }
  }

  peak
}
