// Skies, skylines and passes that the tests of several modules share.
import ./earth
import ./orbit
import ./passes { Pass }
import ./sample_sets { only_set }
import ./satellite { Satellite }
import ./sky { Sky }
import ./skyline_file

// The satellite flies due east along the equator. It's 500 km over longitude 0 at second 0, which
// is midnight in UTC.
pub const equatorial = orbit.Circle {
  altitude_km: 500.0,
  inclination: 0.0,
  node: earth.turn_at(0),
  phase: 0.0,
  epoch: 0,
}

// It stands due east, from 80 to 100 degrees, so it hides the end of an equatorial pass.
pub const library = "80,0,\n80,30,Library\n100,30,\n100,0,"

// Joins a skyline's rows, in a survey that begins at any of them.
pub fn starting_anywhere(rows: [Text], start: u8) -> Text {
  cut = Int(start) % rows.size
  (rows[cut..] + rows[..cut]).join("")
}

// The station is at latitude 0 and longitude 0.
pub fn equatorial_sky(readings: Str) -> Sky {
  Sky {
    orbit: :circle(equatorial),
    station: earth.Station(earth.Place { latitude: 0.0, longitude: 0.0 }, 0.0),
    skyline: skyline_file.parse("bearing,elevation,name\n{readings}"),
    declination: 0.0,
  }
}

// The station is in Nairobi, and nothing stands around it.
pub fn sky_of_set(set: Str) -> Sky {
  Sky {
    ..equatorial_sky("0,0,"),
    orbit: :elements(Satellite(only_set(set))),
    station: earth.Station(earth.Place { latitude: -1.2795, longitude: 36.8165 }, 1.68),
  }
}

// Returns the pass that's under way at second 0.
pub fn pass_at_zero(sky: Sky) -> Pass {
  passes.find(0, 1, 1_000_000, second => sky.sight_at(second))[0]
}

// Returns a pass that's all clear, with no sky behind it.
pub fn clear_pass(rise: Int, set: Int) -> Pass {
  passes.find(rise, rise + 1, Size(set - rise), second => if rise <= second < set {
    :clear
  } else {
    :below_horizon
  })[0]
}

const characters: List<Text> = List.filled_by(95, at => "{Char(u8(32 + at))}") + ["ö", "Ш", "塔"]

// Returns a name in which each character comes a few times running, so that the wide ones and the
// narrow ones don't even out.
pub fn name_from(runs: [(u8, u8)]) -> Text {
  runs.first_items(8)
    .map(((which, count)) => characters[Int(which) % characters.size].repeat(1 + count % 20))
    .join("")
}
