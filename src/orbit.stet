// How the satellite moves: on a fixed circle around the Earth, or by its published elements.
import math { tau }
import vectors { Vec3, vec2 }
import ./earth
import ./satellite { Satellite }

// The Earth's mass times the constant of gravitation, in km³/s².
const gravity = 398_600.4418

pub type Orbit = circle(Circle) | elements(Satellite)

// Returns where the satellite is, in the axes that turn with the Earth.
pub fn Orbit.position_at(self, second: Int) -> Vec3<F64> {
  match self {
    :circle(circle) => circle.position_at(second)
    :elements(followed) => followed.position_at(second)
  }
}

// Angles are in degrees.
pub data Circle {
  altitude_km: F64,  // above the equator
  inclination: F64,
  node: F64,   // the right ascension at which it crosses the equator northward
  phase: F64,  // how far past that crossing the satellite is at the epoch
  epoch: Int,  // in seconds since 1970
}

pub fn Circle.radius_km(self) -> F64 { earth.radius_km + @altitude_km }

pub fn Circle.period_seconds(self) -> F64 { tau * (@radius_km().powi(3) / gravity).sqrt() }

// Returns about how many degrees of the Earth's curve away the satellite is when it's on the
// horizon.
pub fn Circle.reach(self) -> F64 { (earth.radius_km / @radius_km()).acos().to_degrees() }

fn Circle.position_at(self, second: Int) -> Vec3<F64> {
  along = @phase.to_radians() + tau * F64(second - @epoch) / @period_seconds()
  tilt = @inclination.to_radians()
  node_longitude = (@node - earth.turn_at(second)).to_radians()
  over_equator = vec2(along.cos(), along.sin() * tilt.cos())
    .rotate(vec2(node_longitude.cos(), node_longitude.sin()))
  Vec3.of(over_equator, along.sin() * tilt.sin()).scale(@radius_km())
}
