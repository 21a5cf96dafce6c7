fn hours(text: Str) -> Hours { Hours.read(text) else panic("the hours are valid") }

test "hours are shown as they were typed" {
  text = each("08:00-18:00", "19:30-06:15", "00:00-24:00", "18:00-00:00", "23:59-24:00")
  expect hours(text).text() == text
  expect hours(text).in_words() == text.replace("-", " to ")
}

test "each time is from 00:00 to 23:59, and the second may be 24:00" {
  for hour in 0..100 {
    for minute in 0..100 {
      time = "{hour.zero_pad(2)}:{minute.zero_pad(2)}"
      is_valid = hour <= 23 and minute <= 59 and time != "12:34"
      expect (Hours.read("{time}-12:34") is not none) == is_valid
      expect (Hours.read("12:34-{time}") is not none) == (is_valid or time == "24:00")
      if is_valid { expect hours("{time}-12:34").text() == "{time}-12:34" }
    }
  }
}

test "anything else is refused" {
  text = each(
    "",
    "-",
    "08:00",
    "08:00-",
    "-18:00",
    "00:00-00:00",
    "24:00-24:00",
    "8:00-18:00",
    "08:0-18:00",
    "008:00-18:00",
    "+8:00-18:00",
    "08:00--8:00",
    "08:+0-18:00",
    "0800-1800",
    "08.00-18.00",
    "08:00:00-18:00:00",
    "08:00 - 18:00",
    " 8:00-18:00",
    "08:00-18:00\n",
    "08:00–18:00",
    "٨:00-18:00",
    "08:00-12:00-18:00",
  )
  expect Hours.read(text) is none
}

// Returns the seconds of a day in UTC at which the hours begin or stop.
fn changes(text: Str, zone: Zone, day: Int) -> List<(Int, Bool)> {
  given = hours(text)
  var found = List<(Int, Bool)>()
  for of_day in 0..86_400 {
    second = day * 86_400 + of_day
    is_open = given.overlap(zone, second, second + 1)
    if is_open != given.overlap(zone, second - 1, second) { found.push((of_day, is_open)) }
  }

  found
}

const utc = Zone { offset: 0 }

test "hours include their first time and stop just before their second, on any day" {
  day = each(-719_162, -1, 0, 20_825)
  expect changes("08:00-18:00", utc, day) == [(8 * 3600, true), (18 * 3600, false)]
  expect changes("19:30-06:15", utc, day) == [(6 * 3600 + 900, false), (19 * 3600 + 1800, true)]
  expect changes("18:00-24:00", utc, day) == [(0, false), (18 * 3600, true)]
  expect changes("18:00-00:00", utc, day) == [(0, false), (18 * 3600, true)]
  expect changes("00:00-24:00", utc, day).is_empty()
}

test "hours go by the local clock" {
  expect changes("08:00-18:00", Zone { offset: 180 }, 0) == [(5 * 3600, true), (15 * 3600, false)]
  expect changes("08:30-18:30", Zone { offset: -570 }, 0) == [(4 * 3600, false), (18 * 3600, true)]
}

test "a stretch of time overlaps the hours if any of its seconds does" {
  minute = hours("00:01-00:02")
  expect minute.overlap(utc, 0, 61) and minute.overlap(utc, 119, 500)
  expect minute.overlap(utc, 0, 500) and minute.overlap(utc, 120, 86_461)
  expect not minute.overlap(utc, 0, 60) and not minute.overlap(utc, 120, 86_460)
  expect not minute.overlap(utc, 90, each(90, 80))
  expect hours("00:00-24:00").overlap(utc, 0, 1)
}
