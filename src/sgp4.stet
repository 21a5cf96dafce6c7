// The near-Earth SGP4 model, as revised in 2006 (Vallado, Crawford, Hujsak and Kelso, "Revisiting
// Spacetrack Report #3"). The names c1 to c5, d2 to d4, xi and eta are the report's own.
//
// Lengths are in radii of the Earth, times in minutes and angles in radians.
import math { tau }
import vectors { Vec3, vec2 }
import ./tle { ElementSet }

// Sets are fitted with the figures of WGS 72, so these differ from earth.stet's on purpose.
const radius_km = 6378.135
const root_gravity = 60.0 / (radius_km * radius_km * radius_km / 398_600.8).sqrt()
const j2 = 0.001082616
const j3 = -0.00000253881
const j4 = -0.00000165597

// An ellipse, and a place on it, without the wobbles that come and go.
type Mean { axis: F64, eccentricity: F64, inclination: F64, node: F64, perigee: F64, anomaly: F64 }

// How fast the angles grow, given the Earth's bulge.
type Rates { node: F64, perigee: F64, anomaly: F64 }

// What the air does. The terms with a default are left out for a perigee under 220 km.
type Drag {
  c1: F64,
  c4: F64,  // times B*, as c5 is
  eta: F64,
  node: F64,
  c5: F64 = 0.0,
  perigee: F64 = 0.0,
  anomaly: F64 = 0.0,
  d2: F64 = 0.0,
  d3: F64 = 0.0,
  d4: F64 = 0.0,

  // These multiply the third, fourth and fifth powers of the time in the mean longitude.
  l3: F64 = 0.0,
  l4: F64 = 0.0,
  l5: F64 = 0.0,
}

pub type Model { at_epoch: Mean, motion: F64, rates: Rates, drag: Drag }

pub fn Model.new(set: ElementSet) -> Model {
  motion = recovered_motion(set)
  at_epoch = Mean {
    axis: axis_for(motion),
    eccentricity: set.eccentricity,
    inclination: set.inclination.to_radians(),
    node: set.node.to_radians(),
    perigee: set.perigee.to_radians(),
    anomaly: set.anomaly.to_radians(),
  }

  Model { at_epoch, motion, rates: at_epoch.rates(motion), drag: at_epoch.drag(motion, set.drag) }
}

pub fn Model.period_minutes(self) -> F64 { tau / @motion }

// Returns kilometres in SGP4's own axes, whose x points to the March equinox and z to the North
// Pole. Returns none if SGP4 fails at that time.
pub fn Model.position_after(self, minutes: F64) -> Vec3<F64>? {
  (try (try @mean_after(minutes)).position()).scale(radius_km)
}

fn axis_for(motion: F64) -> F64 { (root_gravity / motion).pow(2.0 / 3.0) }

// A set has Kozai's mean motion, and the model needs Brouwer's.
fn recovered_motion(set: ElementSet) -> F64 {
  published = set.turns_a_day * tau / 1440.0
  bulge = 0.75 * j2 * (3.0 * set.inclination.to_radians().cos().powi(2) - 1.0)
    / (1.0 - set.eccentricity.powi(2)).pow(1.5)
  first_axis = axis_for(published)
  delta = bulge / first_axis.powi(2)
  axis = first_axis * (1.0 - delta / 3.0 - delta.powi(2) - 134.0 / 81.0 * delta.powi(3))
  published / (1.0 + bulge / axis.powi(2))
}

fn Mean.rates(self, motion: F64) -> Rates {
  cosine = @inclination.cos()
  (cos2, cos4) = (cosine.powi(2), cosine.powi(4))
  beta2 = 1.0 - @eccentricity.powi(2)
  p2 = (@axis * beta2).powi(2)
  first = 1.5 * j2 * motion / p2
  second = 0.5 * first * j2 / p2
  fourth = -0.46875 * j4 * motion / (p2 * p2)
  Rates {
    node: cosine * (0.5 * second * (4.0 - 19.0 * cos2) + 2.0 * fourth * (3.0 - 7.0 * cos2) - first),
    perigee: 0.5 * first * (5.0 * cos2 - 1.0)
      + 0.0625 * second * (7.0 - 114.0 * cos2 + 395.0 * cos4)
      + fourth * (3.0 - 36.0 * cos2 + 49.0 * cos4),
    anomaly: motion
      + 0.5 * first * beta2.sqrt() * (3.0 * cos2 - 1.0)
      + 0.0625 * second * beta2.sqrt() * (13.0 - 78.0 * cos2 + 137.0 * cos4),
  }
}

fn Mean.drag(self, motion: F64, b_star: F64) -> Drag {
  (a, e) = (@axis, @eccentricity)
  cos2 = @inclination.cos().powi(2)
  beta2 = 1.0 - e * e

  // The air's density is reckoned from 78 km up, or from lower if the perigee is under 156 km.
  perigee_km = (a * (1.0 - e) - 1.0) * radius_km
  floor_km = (perigee_km - 78.0).clamp(20.0, 78.0)
  s = 1.0 + floor_km / radius_km
  xi = 1.0 / (a - s)
  eta = a * e * xi
  (eta2, e_eta) = (eta * eta, e * eta)
  psi2 = (1.0 - eta2).abs()
  air = b_star * ((120.0 - floor_km) / radius_km * xi).powi(4)
  peak_air = air / psi2.pow(3.5)

  c1_bulge = 0.375 * j2 * xi / psi2 * (3.0 * cos2 - 1.0) * (8.0 + 3.0 * eta2 * (8.0 + eta2))
  c1 = peak_air * motion * (a * (1.0 + 1.5 * eta2 + e_eta * (4.0 + eta2)) + c1_bulge)
  c4_steady = 3.0 * (1.0 - 3.0 * cos2) * (1.0 - 2.0 * e_eta + eta2 * (1.5 - 0.5 * e_eta))
  c4_swing = 0.75 * (1.0 - cos2) * (2.0 * eta2 - e_eta * (1.0 + eta2)) * (2.0 * @perigee).cos()
  c4_bulge = j2 * xi / (a * psi2) * (c4_steady + c4_swing)
  scale = 2.0 * peak_air * a * beta2
  simple = Drag {
    c1,
    c4: scale * motion * (eta * (2.0 + 0.5 * eta2) + e * (0.5 + 2.0 * eta2) - c4_bulge),
    eta,
    node: -5.25 * j2 * motion * @inclination.cos() * c1 / (a * a * beta2),
  }

  if perigee_km < 220.0 { return simple }

  is_oval = e > 1e-4
  c3 = if is_oval { -2.0 * air * xi * j3 / j2 * motion * @inclination.sin() / e } else { 0.0 }
  d2 = 4.0 * a * xi * c1.powi(2)
  d3 = 4.0 / 3.0 * a * xi.powi(2) * (17.0 * a + s) * c1.powi(3)
  d4 = 2.0 / 3.0 * a * a * xi.powi(3) * (221.0 * a + 31.0 * s) * c1.powi(4)
  Drag {
    ..simple,
    c5: scale * (1.0 + 2.75 * (eta2 + e_eta) + e_eta * eta2),
    perigee: c3 * @perigee.cos(),
    anomaly: if is_oval { -2.0 / 3.0 * air / e_eta } else { 0.0 },
    d2,
    d3,
    d4,
    l3: d2 + 2.0 * c1 * c1,
    l4: 0.25 * (3.0 * d3 + c1 * (12.0 * d2 + 10.0 * c1 * c1)),
    l5: 0.2 * (3.0 * d4 + 12.0 * c1 * d3 + 6.0 * d2 * d2 + 15.0 * c1 * c1 * (2.0 * d2 + c1 * c1)),
  }
}

fn Model.mean_after(self, t: F64) -> Mean? {
  (start, drag) = (@at_epoch, @drag)
  undragged = start.anomaly + @rates.anomaly * t
  swing =
    (1.0 + drag.eta * undragged.cos()).powi(3) - (1.0 + drag.eta * start.anomaly.cos()).powi(3)
  shift = drag.perigee * t + drag.anomaly * swing
  anomaly = undragged + shift

  eccentricity = start.eccentricity - drag.c4 * t - drag.c5 * (anomaly.sin() - start.anomaly.sin())
  if not (-0.001 <= eccentricity < 1.0) { return none }

  shrink = 1.0 - t * (drag.c1 + t * (drag.d2 + t * (drag.d3 + t * drag.d4)))
  gain = t * t * (1.5 * drag.c1 + t * (drag.l3 + t * (drag.l4 + t * drag.l5)))
  Mean {
    axis: start.axis * shrink * shrink,
    eccentricity: max(eccentricity, 1e-6),
    inclination: start.inclination,
    node: start.node + @rates.node * t + drag.node * t * t,
    perigee: start.perigee + @rates.perigee * t - shift,
    anomaly: anomaly + @motion * gain,
  }
}

fn Mean.position(self) -> Vec3<F64>? {
  (sine, cosine) = (@inclination.sin(), @inclination.cos())

  // The Earth's pear shape gives the slow wobbles. (x, y) is the eccentricity as a vector from the
  // node, and the floor on the divisor is for an inclination of 180 degrees.
  pear = -0.5 * j3 / j2 * sine / (@axis * (1.0 - @eccentricity.powi(2)))
  (x, y) = (@eccentricity * @perigee.cos(), @eccentricity * @perigee.sin() + pear)
  lead = 0.5 * pear * x * (3.0 + 5.0 * cosine) / max(1.0 + cosine, 1.5e-12)
  beta2 = 1.0 - x * x - y * y
  if beta2 < 0.0 { return none }

  (sin_e, cos_e) = solve_kepler((@anomaly + @perigee + lead).floor_mod(tau), x, y)
  skew = (x * sin_e - y * cos_e) / (1.0 + beta2.sqrt())
  past_node = (sin_e - y - x * skew).atan2(cos_e - x + y * skew)
  distance = @axis * (1.0 - x * cos_e - y * sin_e)

  // Its bulge gives the quick ones, which come twice in each turn.
  (sin_2u, cos_2u) = ((2.0 * past_node).sin(), (2.0 * past_node).cos())
  p = @axis * beta2
  bulge = 0.5 * j2 / (p * p)
  radius = distance * (1.0 - 1.5 * bulge * beta2.sqrt() * (3.0 * cosine * cosine - 1.0))
    + 0.5 * bulge * p * sine * sine * cos_2u
  if not (radius >= 1.0) { return none }

  along = past_node - 0.25 * bulge * (7.0 * cosine * cosine - 1.0) * sin_2u
  node = @node + 1.5 * bulge * cosine * sin_2u
  tilt = @inclination + 1.5 * bulge * cosine * sine * cos_2u
  over_equator = vec2(along.cos(), along.sin() * tilt.cos()).rotate(vec2(node.cos(), node.sin()))
  Vec3.of(over_equator, along.sin() * tilt.sin()).scale(radius)
}

// Returns the sine and the cosine of the eccentric anomaly, measured from the node.
fn solve_kepler(mean: F64, x: F64, y: F64) -> (F64, F64) {
  var angle = mean, sine = 0.0, cosine = 1.0
  for _ in 0..10 {
    (sine, cosine) = (angle.sin(), angle.cos())
    step = (mean - y * cosine + x * sine - angle) / (1.0 - x * cosine - y * sine)
    if step.abs() < 1e-12 { break }
    angle += step.clamp(-0.95, 0.95)
  }

  (sine, cosine)
}
