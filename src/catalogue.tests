import time
import ./sample_sets { edited, kipepeo, twiga, vanguard }

// This is day 10.0 of the year.
const start = time.parse("2027-01-10T00:00:00Z") else panic("it's a time")

fn chosen(file: Str, wanted: Text?) -> Int { choose(tle.parse(file), wanted, start) }

fn kipepeo_on(day: Str) -> Text { edited(kipepeo, "006.53412763", day) }

const three = "0 TWIGA\n{twiga}Ngöng 1\n{kipepeo}{vanguard}"

test "a satellite is found by its whole name in any capitals, or by its number" {
  expect chosen(three, each("twiga", "Twiga", "A0002", "a0002")) == 0
  expect chosen(three, each("NGÖNG 1", "99001", "099001")) == 1
  expect chosen(three, each("5", "005", "00005", "0000005")) == 2
}

test "part of a name or a number matches nothing" {
  wanted = each("TWIG", "Ngöng", "0 TWIGA", "2", "A2", "9900", "50", "+5", "")
  expect chosen(three, wanted) fails Problem.no_match(_)
}

test "a choice is needed just when there are several numbers" {
  expect chosen(three, none) fails Problem.needs_choice
  expect chosen("OLD NAME\n{kipepeo}NEW NAME\n{kipepeo}", none) == 1
}

test "what matches two satellites is refused" {
  expect chosen(
    "DEBRIS\n{twiga}Debris\n{kipepeo}DEBRIS\n{twiga}",
    "debris",
  ) fails Problem.several_matches(_, ["A0002", "99001"])
  expect chosen("5\n{kipepeo}{vanguard}", "5") fails Problem.several_matches(_, _)
}

test "a name finds all of its number's sets" {
  expect chosen("OBJECT A\n{kipepeo}KIPEPEO-1\n{kipepeo_on("009.00000000")}", "object a") == 1
}

test "the nearest epoch serves, then the later, then the last in the file" {
  (days, expected) = each(
    ("001.00000000 009.00000000 012.00000000", 1),
    ("011.00000000 008.00000000 025.00000000", 0),
    ("009.00000000 011.00000001 012.00000000", 0),
    ("011.00000000 009.00000000 009.00000000", 0),
    ("009.00000000 011.00000000 009.00000000", 1),
    ("011.00000000 011.00000000 009.00000000", 1),
  )
  nearest_of_all = edited(twiga, "007.10000000", "010.00000000")
  expect chosen(days.words().map(kipepeo_on).join("") + nearest_of_all, "99001") == expected
}
