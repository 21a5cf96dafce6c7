// The satellite as it's seen from the station.
import ./earth { Look, Station }
import ./orbit { Orbit }
import ./passes { Pass, Sight }
import ./skyline { Skyline }

pub data Sky {
  orbit: Orbit,
  station: Station,
  skyline: Skyline,
  declination: F64,  // how many degrees east of true north the compass points
}

// The bearing is as the compass shows it, like those of the skyline.
pub fn Sky.look_at(self, second: Int) -> Look {
  look = @station.look_at(@orbit.position_at(second))
  Look { ..look, bearing: (look.bearing - @declination).floor_mod(360.0) }
}

// A second is judged by where the satellite is as it begins, unless it's clear then and goes behind
// something that it's out of again by the next.
pub fn Sky.sight_at(self, second: Int) -> Sight {
  // It's never called clear while it's on or behind the skyline, at the bearing that's shown.
  claim if result == :clear and not @look_at(second).is_at_zenith() {
    @look_at(second).elevation > @skyline.elevation_at(@look_at(second).bearing)
  }

  // Nor does it go behind a corner between two clear seconds.
  claim if result == :clear
      and second < Int.max_value()
      and @is_above_skyline(@look_at(second + 1)) {
    @skyline.passed_behind(@look_at(second), @look_at(second + 1)).is_empty()
  }

  // Under a reading of 90 degrees, it's never clear at the zenith, or on both sides of crossing it.
  claim if result == :clear and @skyline.reaches_zenith() {
    not @look_at(second).is_at_zenith()
      and not (@crosses_zenith(second) and @is_above_skyline(@look_at(second + 1)))
  }

  // With no such reading, a crossing that begins clear stays clear.
  claim if result == :blocked and @crosses_zenith(second) and not @skyline.reaches_zenith() {
    not @look_at(second).is_at_zenith() and not @is_above_skyline(@look_at(second))
  }

  // It's only called blocked for one of those reasons, so no good pass is turned down.
  claim if result == :blocked and @is_above_skyline(@look_at(second)) {
    not @skyline.passed_behind(@look_at(second), @look_at(second + 1)).is_empty()
  }

  claim (result != :below_horizon) == @station.is_above_horizon(@orbit.position_at(second))

  if not @station.is_above_horizon(@orbit.position_at(second)) { return :below_horizon }
  if @hidden_by(second).is_empty() { :clear } else { :blocked }
}

// Returns the name, if any, of each thing that blocks this second of a pass.
pub fn Sky.hidden_by(self, second: Int) -> List<Text?> {
  look = @look_at(second)
  if look.is_at_zenith() { return @skyline.names_at_zenith() }
  if not @is_above_skyline(look) { return [@skyline.name_at(look.bearing)] }
  next = @look_at(second + 1)
  if @is_above_skyline(next) { @skyline.passed_behind(look, next) } else { [] }
}

pub fn Sky.crosses_zenith(self, second: Int) -> Bool {
  earth.crosses_zenith(@look_at(second), @look_at(second + 1))
}

// At the zenith, the bearing means nothing.
fn Sky.is_above_skyline(self, look: Look) -> Bool {
  if look.is_at_zenith() { return @skyline.names_at_zenith().is_empty() }
  look.elevation > @skyline.elevation_at(look.bearing)
}

// Returns the second in which the satellite is highest.
pub fn Sky.peak_of(self, pass: Pass) -> Int {
  var peak: Int = pass.rise, highest = @look_at(pass.rise).elevation
  for second in pass.rise..pass.set {
    elevation = @look_at(second).elevation
    if elevation > highest {
      peak = second
      highest = elevation
    }
  }

  peak
}
