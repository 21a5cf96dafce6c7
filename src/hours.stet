// The hours of each day that are searched, as in 08:00-18:00.
import ./local_time { Zone }
import ./passes { Second }

// Minutes since midnight on the local clock, up to 24:00.
type Minute = Int where 0 <= it <= 1440

// From `opens` up to, but not including, `closes`. They run overnight if `closes` is the earlier.
pub type Hours { opens: Minute, closes: Minute }
  claim @opens < 1440 and @opens != @closes

pub Hours is Shown {
  fn text(self) -> Text { "{show_time(@opens)}-{show_time(@closes)}" }
}

pub Hours is FromText {
  misfit =
    "must be two different times, such as 08:00-18:00, from 00:00 to 23:59. The second may be 24:00"

  fn read(text: Str) -> Hours? {
    (first, second) = text.cut('-')
    opens = try read_time(first)
    closes = try read_time(try second)
    if opens == 1440 or opens == closes { return none }
    Hours { opens, closes }
  }
}

fn read_time(text: [u8]) -> Minute? {
  if text.size != 5 or text[2] != ':' { return none }
  hour = try text[..2].parse_digits(10)
  minute = try text[3..].parse_digits(10)
  if minute < 60 { Minute.of(hour * 60 + minute) } else { none }
}

fn show_time(time: Minute) -> Text { "{(time / 60).zero_pad(2)}:{(time % 60).zero_pad(2)}" }

// As in 08:00 to 18:00.
pub fn Hours.in_words(self) -> Text { "{show_time(@opens)} to {show_time(@closes)}" }

pub spec fn Hours.include(self, zone: Zone, second: Int) -> Bool {
  minute = (second + zone.offset * 60).floor_mod(86_400) / 60
  if @opens < @closes { @opens <= minute < @closes } else { minute >= @opens or minute < @closes }
}

pub fn Hours.overlap(self, zone: Zone, from: Second, to: Second) -> Bool {
  claim result == any second in from..to { @include(zone, second) }

  @first_from(zone, from) < to
}

// Returns the first second within the hours, from this one on.
fn Hours.first_from(self, zone: Zone, from: Second) -> Int {
  claim result >= from and @include(zone, result)
  claim every second in from..result { not @include(zone, second) }

  open_minutes = @closes - @opens + if @closes < @opens { 1440 } else { 0 }
  since_opening = (from + (zone.offset - @opens) * 60).floor_mod(86_400)
  if since_opening < open_minutes * 60 { from } else { from - since_opening + 86_400 }
}
