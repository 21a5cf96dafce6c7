import ./sample_sets { edited, jiwe, kipepeo, only_set, vanguard }
import ./samples { clear_pass }

const day = 86_400

// This is JIWE's epoch, 2027-01-06T12:00:00Z.
const noon = 1_799_236_800

fn from(set: Str) -> Satellite { Satellite(only_set(set)) }

test "a satellite is called by its name, if it has one, and its number" {
  expect from("Vanguard 1\n{vanguard}").title() == "Vanguard 1 (00005)"
  expect from(vanguard).title() == "Satellite 00005"
}

test "the epoch is shown rounded down, even before 1970" {
  (cell, shown) = each(("27001.99999999", "2027-01-02"), ("69001.99999999", "1969-01-02"))
  expect "{from(edited(kipepeo, "27006.53412763", cell)).epoch_in(Zone { offset: 180 })}"
    == "{shown}T02:59:59+03:00"
}

// The epoch is 0.733568 s into its second, in which Vanguard goes 5 km.
test "the position goes by the exact epoch, and the Earth turns under it" {
  satellite = from(vanguard)
  second = 962_131_819 + 3 * day
  among_stars = satellite.model.position_after(4320.0 - 0.733568 / 60.0) else panic("it's aloft")
  position = satellite.position_at(second)
  expect position.z.is_near(among_stars.z, 1e-6)
  expect position.length().is_near(among_stars.length(), 1e-6)

  ascension = among_stars.y.atan2(among_stars.x).to_degrees()
  expect (ascension - earth.place_below(position).longitude).floor_mod(360.0)
    .is_near(earth.turn_at(second), 1e-6)
}

test "a pass may be mistimed if it rises over 7 days from the epoch, either way" {
  (fraction, rise, expected) = each(
    (".50000000", noon + 7 * day, false),
    (".50000000", noon + 7 * day + 1, true),
    (".50000000", noon - 7 * day, false),
    (".50000000", noon - 7 * day - 1, true),
    (".50000001", noon - 7 * day, true),
    (".49999999", noon + 7 * day, true),
  )
  expect from(edited(kipepeo, ".53412763", fraction)).may_mistime(clear_pass(rise, rise + 600))
    == expected
}

test "a search may reach exactly 30 days from the epoch, and no further" {
  set_time_limit(120s)
  satellite = from(edited(kipepeo, ".53412763", ".50000000"))
  satellite.check_search(noon - 30 * day, noon + 30 * day)
  expect satellite.check_search(noon - 30 * day - 1, noon) fails :too_far_from_epoch
  expect satellite.check_search(noon, noon + 30 * day + 1) fails :too_far_from_epoch
}

// SGP4 makes the period longer over the equator, and shorter over the poles.
test "a period of 225 minutes is too long, by the set's figure or by SGP4's" {
  (tilt, turns, is_refused) = each(
    (" 97.4123", " 6.40000000", true),
    (" 97.4123", " 6.40000001", false),
    ("  0.0000", " 6.40100000", true),
    ("  0.0000", " 6.41000000", false),
    ("  0.0312", " 1.00270000", true),
  )
  satellite = from(edited(edited(kipepeo, " 97.4123", tilt), "15.19431276", turns))
  if is_refused {
    expect satellite.check_search(noon, noon + 1) fails :too_slow
  } else {
    satellite.check_search(noon, noon + 1)
  }
}

fn first_second_down(satellite: Satellite, start: Int, end: Int) -> Int {
  satellite.check_search(start, end) catch Refusal.come_down(second) { return second }
  panic("it comes down")
}

test "a satellite has come down from the first second that it's under 100 km" {
  satellite = from(jiwe)
  down = first_second_down(satellite, noon, noon + 20 * day)
  expect satellite.position_at(down - 1).length() >= 6478.137
  expect 6478.0 < satellite.position_at(down).length() < 6478.137
  expect satellite.check_pass(clear_pass(down - 100, down + 100)) fails :come_down(_)
  satellite.check_pass(clear_pass(down - 100, down - 2))
}

// It's at its apogee at the epoch, and is back there each 91 minutes.
test "a dip between the epoch and the search counts, on either side" {
  satellite =
    from(edited(edited(edited(jiwe, "0008000", "0380000"), "280.0", "180.0"), "16.2", "15.8"))
  start = noon + each(-5470, 5470)
  expect satellite.is_aloft(noon) and satellite.is_aloft(start) and satellite.is_aloft(start + 60)
  expect satellite.check_search(start, start + 60) fails :come_down(_)
  satellite.check_search(noon - 60, noon + 60)
}

test "a satellite for which SGP4 fails has come down" {
  (cell, wild) = each(("16.2", "19.2"), ("0008000", "9999999"), ("90000-3", "99999+9"))
  expect from(edited(jiwe, cell, wild)).check_search(noon, noon + 60) fails :come_down(_)
}
