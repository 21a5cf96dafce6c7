import ./samples { clear_pass, equatorial_sky }

// The satellite is up from `rise` to `set`, in seconds from midnight.
fn is_kept(daily_hours: Str, rise: Int, set: Int, from: Int = 0, to: Int = 1000) -> Bool {
  search = Search {
    sky: equatorial_sky("0,0,"),
    zone: Zone { offset: 0 },
    from,
    to,
    hours: Hours.read(daily_hours) else panic("the hours are valid"),
    required: 1,
  }

  found: List<Pass> = [clear_pass(rise, set)]
  expect rise < to and from < set
  kept = search.keep_to_hours(found)
  expect kept == found or kept.is_empty()
  kept == found
}

test "a pass with one second in the hours is kept whole, and one that only touches them isn't" {
  expect is_kept("00:05-00:10", 100, 301) and not is_kept("00:05-00:10", 100, 300)
  expect is_kept("00:05-00:10", 599, 800) and not is_kept("00:05-00:10", 600, 800)
}

test "a pass that outlasts the hours, or the gap between them, is kept once" {
  expect is_kept(each("00:05-00:10", "00:10-00:05"), 100, 800)
  expect is_kept("00:05-00:10", 700, 200_000, to: 200_000)
}

test "hours before the search begins, or after it ends, don't count" {
  expect is_kept("00:05-00:10", 100, 800, from: 599)
  expect not is_kept("00:05-00:10", 100, 800, from: 600)
  expect is_kept("00:05-00:10", 100, 800, to: 301)
  expect not is_kept("00:05-00:10", 100, 800, to: 300)
}
