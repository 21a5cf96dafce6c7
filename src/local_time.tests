test "a time keeps its offset" {
  text = each("2027-01-07T18:00:00+03:00", "1969-12-31T23:59:59-03:30", "2028-02-29T00:00:00+00:00")
  expect ZonedTime.read(text)?.text() == text
  expect ZonedTime.read("1970-01-01T03:00:05+03:00")?.second == 5
}

expect ZonedTime.read(each("2027-01-07T18:00:00", "2027-01-07T18:00:00.5Z", "tonight")) is none

test "midnight is the local one" {
  nairobi = Zone { offset: 180 }
  midnight = 21 * 3600
  expect nairobi.name() == "UTC+03:00"
  expect nairobi.time_since(0, midnight - 1) == "23:59:59"
  expect nairobi.time_since(0, midnight) == "00:00:00+1d"
  expect "{nairobi.date(midnight)}" == "1970-01-02"
}

test "stamps sort in time order" (offset: time.Offset, second: i32, gap: u16) {
  zone = Zone { offset }
  expect zone.stamp(second) < zone.stamp(Int(second) + 1 + gap)
}

expect Zone { offset: -210 }.stamp(7) == "1969-12-31-203007"
