import ./hours { Hours }
import ./local_time { Zone }
import ./sample_sets { kipepeo, kipepeo_epoch }
import ./samples { sky_of_set }

fn list_of(set: Str, from: Int, seconds: Int, daily_hours: Hours? = none) -> Text {
  search = Search {
    sky: sky_of_set(set),
    zone: Zone { offset: 0 },
    from,
    to: from + seconds,
    hours: daily_hours,
    required: 120,
  }

  text(search, search.find_passes())
}

test "a set's list begins with its satellite and its epoch, even when nothing rises" {
  expect list_of("KIPEPEO-1\n{kipepeo}", kipepeo_epoch, 60) == """
    KIPEPEO-1 (99001), elements of 2027-01-06T12:49:08+00:00.

    The satellite doesn't rise in that time.

    """
  expect list_of(kipepeo, kipepeo_epoch, 86_400)
    .starts_with("Satellite 99001, elements of 2027-01-06T12:49:08+00:00.\n\nDate ")
}

test "a last line counts the passes that rise over 7 days from the epoch, if there are any" {
  expect list_of(kipepeo, kipepeo_epoch + each(-7, 6) * 86_400, 86_400)
    .ends_with("Times are UTC.\n")

  // Each of these searches has one day that's too far, and one that isn't.
  (both_days, far_day) = each((-8, -8), (6, 7))
  count = list_of(kipepeo, kipepeo_epoch + far_day * 86_400, 86_400)
    .lines()
    .count(line => line.contains("°"))
  expect list_of(kipepeo, kipepeo_epoch + both_days * 86_400, 2 * 86_400)
    .ends_with("UTC.\nPasses over 7 days from the epoch, which may be mistimed: {count}.\n")
}

test "the list names its hours after the count, and before the passes that may be mistimed" {
  line = "Only 00:00 to 24:00 each day was searched.\n"
  (from, seconds, before) = each(
    (kipepeo_epoch, 60, "doesn't rise in that time.\n"),
    (kipepeo_epoch, 86_400, "Times are UTC.\n"),
    (kipepeo_epoch + 8 * 86_400, 86_400, "Times are UTC.\n"),
  )
  list = list_of(kipepeo, from, seconds, Hours.read("00:00-24:00"))
  expect list.contains(line)
  expect list == list_of(kipepeo, from, seconds).replace(before, before + line)
}
