// A real satellite over the turning Earth, and how far its element set can be trusted.
import vectors { Vec3, vec2, vec3 }
import ./earth
import ./local_time { Zone, ZonedTime }
import ./passes { Pass, Second }
import ./sgp4
import ./tle { ElementSet }

pub const fresh_days = 7
const longest_days = 30
const longest_period_minutes = 225.0
const lowest_km = 100.0

pub type Satellite { pub readonly set: ElementSet, model: sgp4.Model }
  claim identical(@model, sgp4.Model(@set))

pub type Refusal = too_slow | too_far_from_epoch | come_down(second: Int)

pub fn Satellite.new(take set: ElementSet) -> Satellite {
  Satellite { model: sgp4.Model(set), set }
}

// As in KIPEPEO-1 (99001), or Satellite 99001.
pub fn Satellite.title(self) -> Text {
  if @set.name is some(name) { "{name} ({@set.number})" } else { "Satellite {@set.number}" }
}

// This is only for showing, since it's rounded down to a second.
pub fn Satellite.epoch_in(self, zone: Zone) -> ZonedTime {
  ZonedTime { second: @set.epoch.micros().floor_div(1_000_000), zone }
}

fn Satellite.micros_since_epoch(self, second: Int) -> Int {
  second * 1_000_000 - @set.epoch.micros()
}

// Returns where the satellite is, in the axes that turn with the Earth. Where SGP4 fails, that's
// the Earth's centre, so it has come down and is below every horizon.
pub fn Satellite.position_at(self, second: Int) -> Vec3<F64> {
  among_stars =
    @model.position_after(F64(@micros_since_epoch(second)) / 60e6) else return vec3(0.0, 0.0, 0.0)
  turn = earth.turn_at(second).to_radians()
  Vec3.of(among_stars.xy().rotate(vec2(turn.cos(), -turn.sin())), among_stars.z)
}

pub fn Satellite.is_aloft(self, second: Int) -> Bool {
  @position_at(second).length() - earth.radius_km >= lowest_km
}

pub fn Satellite.may_mistime(self, pass: Pass) -> Bool {
  claim result == not is_within(7, @set, pass.rise)

  @is_over(fresh_days, pass.rise)
}

fn Satellite.is_over(self, days: Int, second: Int) -> Bool {
  @micros_since_epoch(second).abs() > days * 86_400_000_000
}

pub spec fn is_within(days: Int, set: ElementSet, second: Int) -> Bool {
  (second - days * 86_400) * 1_000_000 <= set.epoch.micros() <= (second + days * 86_400) * 1_000_000
}

// The set's own figure and SGP4's differ by some seconds, and either can be the longer.
pub fn Satellite.is_too_slow(self) -> Bool {
  max(1440.0 / @set.turns_a_day, @model.period_minutes()) >= longest_period_minutes
}

pub fn Satellite.explain(self, refusal: Refusal, zone: Zone) -> Text {
  match refusal {
    :too_slow => "{@title()} has a period of {longest_period_minutes} minutes or more, which is too long for near-Earth SGP4"
    :too_far_from_epoch => "the search goes over {longest_days} days from the epoch of {@title()}, which is {@epoch_in(zone)}"
    :come_down(second) => "{@title()} has come down: at {ZonedTime { second, zone }}, SGP4 fails or puts it under {lowest_km} km"
  }
}

pub fn Satellite.check_search(self, from: Second, to: Second) {
  claim succeeds == @can_serve(from, to)

  if @is_too_slow() { fail Refusal.too_slow }
  if @is_over(longest_days, from) or @is_over(longest_days, to) { fail Refusal.too_far_from_epoch }

  // SGP4 can send a satellite that has come down back up, so the ends alone wouldn't show it.
  epoch = @set.epoch.micros().floor_div(1_000_000)
  @check_aloft(min(epoch, from), max(epoch, to))
}

pub spec fn Satellite.can_serve(self, from: Int, to: Int) -> Bool {
  epoch = @set.epoch.micros().floor_div(1_000_000)
  not @is_too_slow()
    and is_within(30, @set, from)
    and is_within(30, @set, to)
    and @stays_aloft(min(epoch, from), max(epoch, to))
}

// A pass can overrun the search. Its card also uses a second on each side, for the track's heading.
pub fn Satellite.check_pass(self, pass: Pass) {
  claim succeeds == @stays_aloft(pass.rise - 1, pass.set + 1)

  @check_aloft(pass.rise - 1, pass.set + 1)
}

fn Satellite.check_aloft(self, first: Int, last: Int) {
  claim succeeds == @stays_aloft(first, last)

  for second in first..last + 1 {
    if not @is_aloft(second) { fail Refusal.come_down(second) }
  }
}

pub spec fn Satellite.stays_aloft(self, first: Int, last: Int) -> Bool {
  every second in first..last + 1 { @is_aloft(second) }
}
