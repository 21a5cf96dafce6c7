// Times as the students' watches show them. A time is a count of seconds since 1970.
import time

// A fixed offset from UTC, in minutes.
pub data Zone { offset: time.Offset }

// A time that was written with its offset, such as 2027-01-07T18:00:00+03:00.
pub data ZonedTime { second: Int, zone: Zone }

pub ZonedTime is Shown {
  fn text(self) -> Text {
    "{@zone.date(@second)}T{@zone.time(@second)}{@zone.offset_text()}"
  }
}

pub ZonedTime is FromText {
  misfit = "must be a time in whole seconds, such as 2027-01-07T18:00:00+03:00"

  fn read(text: Str) -> ZonedTime? {
    (timestamp, offset) = time.Timestamp.parse_zoned(text) catch _ { return none }
    (second, 0) = timestamp.to_parts() else return none
    ZonedTime { second, zone: Zone { offset } }
  }
}

pub fn Zone.name(self) -> Text {
  if @offset == 0 { "UTC" } else { "UTC{@offset_text()}" }
}

fn Zone.offset_text(self) -> Text {
  sign = if @offset < 0 { "-" } else { "+" }
  "{sign}{(@offset.abs() / 60).zero_pad(2)}:{(@offset.abs() % 60).zero_pad(2)}"
}

fn Zone.shifted(self, second: Int) -> Moment { Moment.from_seconds(second + @offset * 60) }

pub fn Zone.date(self, second: Int) -> time.Date { time.date(@shifted(second)) }

// As in 23:58.
pub fn Zone.minute(self, second: Int) -> Text {
  shown = time.time_of_day(@shifted(second))
  "{shown.hour.zero_pad(2)}:{shown.minute.zero_pad(2)}"
}

// As in 23:58:07.
pub fn Zone.time(self, second: Int) -> Text {
  "{@minute(second)}:{second.floor_mod(60).zero_pad(2)}"
}

// Like `time`, but says how many midnights have gone by, as in 00:03:10+1d.
pub fn Zone.time_since(self, first: Int, second: Int) -> Text {
  @time(second) + @days_since(first, second)
}

// As in +1d, or empty on the same day.
pub fn Zone.days_since(self, first: Int, second: Int) -> Text {
  days = time.days_between(@date(first), @date(second))
  if days == 0 { "" } else { "+{days}d" }
}
