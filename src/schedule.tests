import ./sample_sets { kipepeo }
import ./samples { sky_of_set }

// This is 2027-01-06T12:49:08Z, just before KIPEPEO-1's epoch.
const epoch = 1_799_239_748

fn list_of(set: Str, from: Int, seconds: Int) -> Text {
  search = Search {
    sky: sky_of_set(set),
    zone: Zone { offset: 0 },
    from,
    to: from + seconds,
    required: 120,
  }

  search.listing(search.find_passes())
}

test "a set's list begins with its satellite and its epoch, even when nothing rises" {
  expect list_of("KIPEPEO-1\n{kipepeo}", epoch, 60) == """
    KIPEPEO-1 (99001), elements of 2027-01-06T12:49:08+00:00.

    The satellite doesn't rise in that time.

    """
  expect list_of(kipepeo, epoch, 86_400)
    .starts_with("Satellite 99001, elements of 2027-01-06T12:49:08+00:00.\n\nDate ")
}

test "a last line counts the passes that rise over 7 days from the epoch, if there are any" {
  expect list_of(kipepeo, epoch + each(-7, 6) * 86_400, 86_400).ends_with("Times are UTC.\n")

  // Each of these searches has one day that's too far, and one that isn't.
  (both_days, far_day) = each((-8, -8), (6, 7))
  count =
    list_of(kipepeo, epoch + far_day * 86_400, 86_400).lines().count(line => line.contains("°"))
  expect list_of(kipepeo, epoch + both_days * 86_400, 2 * 86_400)
    .ends_with("UTC.\nPasses over 7 days from the epoch, which may be mistimed: {count}.\n")
}
