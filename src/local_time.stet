// Times as the students' watches show them. A time is a count of seconds since 1970.
import time

// A fixed offset from UTC, in minutes.
pub data Zone { offset: time.Offset }

// A time that was written with its offset, such as 2027-01-07T18:00:00+03:00.
pub data ZonedTime { second: Int, zone: Zone }

pub ZonedTime is Shown {
  fn text(self) -> Text {
    "{@zone.date(@second)}T{@zone.time(@second)}{@zone.offset_text()}"
  }
}

pub ZonedTime is FromText {
  misfit = "must be a time in whole seconds, such as 2027-01-07T18:00:00+03:00"

  fn read(text: Str) -> ZonedTime? {
    (timestamp, offset) = time.Timestamp.parse_zoned(text) catch _ { return none }
    (second, 0) = timestamp.to_parts() else return none
    ZonedTime { second, zone: Zone { offset } }
  }
}

pub fn Zone.name(self) -> Text {
  if @offset == 0 { "UTC" } else { "UTC{@offset_text()}" }
}

fn Zone.offset_text(self) -> Text {
  sign = if @offset < 0 { "-" } else { "+" }
  "{sign}{(@offset.abs() / 60).zero_pad(2)}:{(@offset.abs() % 60).zero_pad(2)}"
}

fn Zone.shifted(self, second: Int) -> Moment { Moment.from_seconds(second + @offset * 60) }

pub fn Zone.date(self, second: Int) -> time.Date { time.date(@shifted(second)) }

// As in 23:58.
pub fn Zone.minute(self, second: Int) -> Text {
  shown = time.time_of_day(@shifted(second))
  "{shown.hour.zero_pad(2)}:{shown.minute.zero_pad(2)}"
}

// As in 23:58:07.
pub fn Zone.time(self, second: Int) -> Text {
  "{@minute(second)}:{second.floor_mod(60).zero_pad(2)}"
}

// The starts of the years 0 and 10000, less a day for the offset. Beyond them, dates are all alike.
pub spec fn is_in_calendar(second: Int) -> Bool { -62_167_132_800 <= second < 253_402_214_400 }

// As in 2027-01-07-235807.
pub fn Zone.stamp(self, second: Int) -> Text {
  // A stamp says which second it's of, so no two are the same.
  claim if is_in_calendar(second) { read_stamp(result.bytes) == second + @offset * 60 }

  since_midnight = (second + @offset * 60).floor_mod(86_400)
  digits = since_midnight / 3600 * 10_000 + since_midnight / 60 % 60 * 100 + since_midnight % 60
  date = @date(second)
  proof time.date_round_trip_from_day((second + @offset * 60).floor_div(86_400))
  "{date}-{digits.zero_pad(6)}"
}

// Returns the seconds since 1970 began on the local clock.
pub spec fn read_stamp(stamp: [u8]) -> Int? {
  if stamp.size < 11 { return none }
  date = try time.parsed_date(stamp[..10])
  digits = try parsed_int(stamp[11..])
  time.epoch_day(date) * 86_400 + digits / 10_000 * 3600 + digits / 100 % 100 * 60 + digits % 100
}

// Like `time`, but says how many midnights have gone by, as in 00:03:10+1d.
pub fn Zone.time_since(self, first: Int, second: Int) -> Text {
  @time(second) + @days_since(first, second)
}

// As in +1d, or empty on the same day.
pub fn Zone.days_since(self, first: Int, second: Int) -> Text {
  days = time.days_between(@date(first), @date(second))
  if days == 0 { "" } else { "+{days}d" }
}
