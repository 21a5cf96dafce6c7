import ./sample_sets { kipepeo, kipepeo_epoch }
import ./samples { clear_pass, equatorial_sky, sky_of_set }

fn list_of(set: Str, from: Int, seconds: Int, open: Hours? = none) -> Text {
  search = Search {
    sky: sky_of_set(set),
    zone: Zone { offset: 0 },
    from,
    to: from + seconds,
    hours: open,
    required: 120,
  }

  search.listing(search.find_passes())
}

test "a set's list begins with its satellite and its epoch, even when nothing rises" {
  expect list_of("KIPEPEO-1\n{kipepeo}", kipepeo_epoch, 60) == """
    KIPEPEO-1 (99001), elements of 2027-01-06T12:49:08+00:00.

    The satellite doesn't rise in that time.

    """
  expect list_of(kipepeo, kipepeo_epoch, 86_400)
    .starts_with("Satellite 99001, elements of 2027-01-06T12:49:08+00:00.\n\nDate ")
}

test "a last line counts the passes that rise over 7 days from the epoch, if there are any" {
  expect list_of(kipepeo, kipepeo_epoch + each(-7, 6) * 86_400, 86_400)
    .ends_with("Times are UTC.\n")

  // Each of these searches has one day that's too far, and one that isn't.
  (both_days, far_day) = each((-8, -8), (6, 7))
  count = list_of(kipepeo, kipepeo_epoch + far_day * 86_400, 86_400)
    .lines()
    .count(line => line.contains("°"))
  expect list_of(kipepeo, kipepeo_epoch + both_days * 86_400, 2 * 86_400)
    .ends_with("UTC.\nPasses over 7 days from the epoch, which may be mistimed: {count}.\n")
}

test "the list names its hours after the count, and before the passes that may be mistimed" {
  line = "Only 00:00 to 24:00 each day was searched.\n"
  (from, seconds, before) = each(
    (kipepeo_epoch, 60, "doesn't rise in that time.\n"),
    (kipepeo_epoch, 86_400, "Times are UTC.\n"),
    (kipepeo_epoch + 8 * 86_400, 86_400, "Times are UTC.\n"),
  )
  list = list_of(kipepeo, from, seconds, Hours.read("00:00-24:00"))
  expect list.contains(line)
  expect list == list_of(kipepeo, from, seconds).replace(before, before + line)
}

// The satellite is up from `rise` to `set`, in seconds from midnight.
fn is_kept(open: Str, rise: Int, set: Int, from: Int = 0, to: Int = 1000) -> Bool {
  search = Search {
    sky: equatorial_sky("0,0,"),
    zone: Zone { offset: 0 },
    from,
    to,
    hours: Hours.read(open) else panic("the hours are valid"),
    required: 1,
  }

  found: List<Pass> = [clear_pass(rise, set)]
  expect rise < to and from < set
  kept = search.keep_to_hours(found)
  expect kept == found or kept.is_empty()
  kept == found
}

test "a pass with one second in the hours is kept whole, and one that only touches them isn't" {
  expect is_kept("00:05-00:10", 100, 301) and not is_kept("00:05-00:10", 100, 300)
  expect is_kept("00:05-00:10", 599, 800) and not is_kept("00:05-00:10", 600, 800)
}

test "a pass that outlasts the hours, or the gap between them, is kept once" {
  expect is_kept(each("00:05-00:10", "00:10-00:05"), 100, 800)
  expect is_kept("00:05-00:10", 700, 200_000, to: 200_000)
}

test "hours before the search begins, or after it ends, don't count" {
  expect is_kept("00:05-00:10", 100, 800, from: 599)
  expect not is_kept("00:05-00:10", 100, 800, from: 600)
  expect is_kept("00:05-00:10", 100, 800, to: 301)
  expect not is_kept("00:05-00:10", 100, 800, to: 300)
}
