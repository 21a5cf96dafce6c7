// The satellite as it's seen from the station.
import ./earth { Look, Station }
import ./orbit { Orbit }
import ./passes { Pass, Sight }
import ./skyline { Skyline }

pub data Sky {
  orbit: Orbit,
  station: Station,
  skyline: Skyline,
  declination: F64,  // how many degrees east of true north the compass points
}

// The bearing is as the compass shows it, like those of the skyline.
pub fn Sky.look_at(self, second: Int) -> Look {
  look = @station.look_at(@orbit.position_at(second))
  Look { ..look, bearing: (look.bearing - @declination).floor_mod(360.0) }
}

// A second is judged by where the satellite is as it begins.
pub fn Sky.sight_at(self, second: Int) -> Sight {
  // It's never called clear while it's on or behind the skyline, at the bearing that's shown.
  claim if result == :clear {
    @look_at(second).elevation > @skyline.elevation_at(@look_at(second).bearing)
  }

  if not @station.is_above_horizon(@orbit.position_at(second)) { return :below_horizon }
  look = @look_at(second)
  if look.elevation > @skyline.elevation_at(look.bearing) { :clear } else { :blocked }
}

// Returns the second in which the satellite is highest.
pub fn Sky.peak_of(self, pass: Pass) -> Int {
  var peak: Int = pass.rise, highest = @look_at(pass.rise).elevation
  for second in pass.rise..pass.set {
    elevation = @look_at(second).elevation
    if elevation > highest {
      peak = second
      highest = elevation
    }
  }

  peak
}
