// The Earth's shape and turning, and how a point in space looks from the ground.
//
// Angles are in degrees and lengths in kilometres. A position is in axes that turn with the Earth:
// x points to latitude 0 and longitude 0, and z to the North Pole.
import vectors { Vec3, vec2, vec3 }

// These are the figures of WGS 84, which GPS uses.
pub const radius_km = 6378.137
const flattening = 1.0 / 298.257223563
const eccentricity_squared = flattening * (2.0 - flattening)

// Noon on 1 January 2000, in seconds since 1970.
const j2000 = 946_728_000

// A direction that's within this many degrees of the zenith counts as at it.
const zenith_margin = 0.001

pub data Place { latitude: F64, longitude: F64 }

// Where to aim. The bearing runs clockwise from north, and the elevation up from the horizon.
pub data Look { bearing: F64, elevation: F64, range_km: F64 }

pub type Station {
  pub readonly place: Place,
  position: Vec3<F64>,
  east: Vec3<F64>,
  north: Vec3<F64>,
  up: Vec3<F64>,
}

// Returns how far Greenwich has turned past the March equinox (its mean sidereal time), at a time
// that's given in seconds since 1970.
pub fn turn_at(second: Int) -> F64 {
  days = F64(second - j2000) / 86_400.0
  (280.46061837 + 360.98564736629 * days).floor_mod(360.0)
}

// A hand can't aim finer than a degree. North is 0, and never 360.
pub fn Look.whole_bearing(self) -> Int { nearest_whole(@bearing) % 360 }

pub fn Look.whole_elevation(self) -> Int { nearest_whole(@elevation) }

fn nearest_whole(angle: F64) -> Int { angle.round().to_int() else panic("an angle is finite") }

pub fn Look.is_at_zenith(self) -> Bool { @elevation >= 90.0 - zenith_margin }

// The two directions are close together, so the way between them is straight on a compass disc.
pub fn crosses_zenith(from: Look, to: Look) -> Bool {
  if from.is_at_zenith() or to.is_at_zenith() { return true }

  swept = (to.bearing - from.bearing).to_radians()
  start = vec2(90.0 - from.elevation, 0.0)
  end = vec2(swept.cos(), swept.sin()).scale(90.0 - to.elevation)
  step = end - start
  is_nearest_between = start.dot(step) < 0.0 < end.dot(step)
  is_nearest_between and start.cross(step).abs() <= zenith_margin * step.length()
}

// Returns the direction of a plumb line, upward.
pub fn Place.up(self) -> Vec3<F64> {
  latitude = @latitude.to_radians()
  longitude = @longitude.to_radians()
  vec3(latitude.cos() * longitude.cos(), latitude.cos() * longitude.sin(), latitude.sin())
}

// Returns the length of a plumb line from sea level down to the Earth's axis.
fn distance_to_axis(sine_of_latitude: F64) -> F64 {
  radius_km / (1.0 - eccentricity_squared * sine_of_latitude * sine_of_latitude).sqrt()
}

// Returns the place from which `position` is straight overhead.
pub fn place_below(position: Vec3<F64>) -> Place {
  from_axis = position.xy().length()
  var latitude = position.z.atan2(from_axis)

  // A plumb line misses the Earth's centre. Each round gains more than two digits.
  for _ in 0..4 {
    sine = latitude.sin()
    latitude = (position.z + eccentricity_squared * distance_to_axis(sine) * sine).atan2(from_axis)
  }

  Place { latitude: latitude.to_degrees(), longitude: position.y.atan2(position.x).to_degrees() }
}

pub fn Station.new(place: Place, height_km: F64) -> Station {
  up = place.up()
  longitude = place.longitude.to_radians()
  east = vec3(-longitude.sin(), longitude.cos(), 0.0)
  to_axis = distance_to_axis(up.z)
  on_axis = vec3(0.0, 0.0, -eccentricity_squared * to_axis * up.z)
  position = on_axis + up.scale(to_axis + height_km)
  Station { place, position, east, north: up.cross(east), up }
}

pub fn Station.is_above_horizon(self, position: Vec3<F64>) -> Bool {
  (position - @position).dot(@up) > 0.0
}

// The bearing is from true north.
pub fn Station.look_at(self, position: Vec3<F64>) -> Look {
  line = position - @position
  Look {
    bearing: @bearing_of(line),
    elevation: 90.0 - @angle_from_zenith(line),
    range_km: line.length(),
  }
}

// Returns the true bearing of `place`, and how many degrees of the Earth's curve away it is.
pub fn Station.route_to(self, place: Place) -> (F64, F64) {
  up = place.up()
  (@bearing_of(up), @angle_from_zenith(up))
}

fn Station.bearing_of(self, direction: Vec3<F64>) -> F64 {
  direction.dot(@east).atan2(direction.dot(@north)).to_degrees().floor_mod(360.0)
}

fn Station.angle_from_zenith(self, direction: Vec3<F64>) -> F64 {
  direction.cross(@up).length().atan2(direction.dot(@up)).to_degrees()
}
