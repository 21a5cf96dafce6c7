import ./earth
import ./orbit { Circle }
import ./sample_sets { kipepeo, kipepeo_epoch }
import ./samples { equatorial, equatorial_sky, library, name_from, pass_at_zero, sky_of_set }
import ./shapes { headlines }
import ./sky { Sky }

fn card_at_zero(sky: Sky) -> Text {
  search = Search { sky, zone: Zone { offset: 180 }, from: 0, to: 1, required: 1 }
  draw(search, pass_at_zero(sky), 1, 1)
}

test "a card's name is told from other files" {
  name = file_name(pass_at_zero(equatorial_sky("0,0,")), Zone { offset: 180 })
  expect name == "pass-1970-01-01-025349.svg" and is_file_name(name)
  expect not is_file_name(each("", "pass-1970-01-01.svg", "my-{name}", "{name}.pdf"))
}

test "a pass that barely grazes the horizon can be drawn" {
  // The satellite is in range up to 22.048 degrees of latitude away.
  flat = equatorial_sky("0,0,")
  sky = Sky {
    ..flat,
    station: earth.Station(earth.Place { latitude: 22.0469, longitude: 0.0 }, 0.0),
  }

  expect pass_at_zero(sky).seconds() < 30
  expect not card_at_zero(sky).contains("NaN")
}

test "a card can be drawn at a pole, and for the lowest and highest orbits" {
  (altitude_km, latitude) = each((100.0, 90.0), (100.0, -90.0), (2000.0, 90.0), (1_500_000.0, 0.0))
  flat = equatorial_sky("0,10,")
  svg = card_at_zero(Sky {
    ..flat,
    orbit: :circle(Circle { ..equatorial, altitude_km, inclination: 90.0, phase: latitude }),
    station: earth.Station(earth.Place { latitude, longitude: 0.0 }, 0.0),
  })

  expect not svg.contains("NaN") and not svg.contains("Infinity")
  expect svg.contains("highest")
}

test "a card grows to hold a long table" {
  expect card_at_zero(equatorial_sky("0,0,")).contains(`width="1188" height="840"`)

  long_name = "very ".repeat(200)
  expect card_at_zero(equatorial_sky("0,10,{long_name}")).contains(`width="1188" height="1`)
}

type Few = Int where 0 <= it <= 40

// A higher orbit has more marks, each post adds two rows, and a longer name adds lines to a row.
test "any table lies on the card, above the small print" (height: Few, posts: Few, words: Few) {
  readings = List.filled_by(posts, at => {
    bearing = 91.0 + 4.0 * F64(at)
    "{bearing},0,\n{bearing},90,{"very ".repeat(words)}tall\n{bearing + 1.0},90,\n{bearing + 1.0},0,\n"
  })

  flat = equatorial_sky("0,0,\n{readings.join("")}")
  shapes.expect_table_to_fit(card_at_zero(Sky {
    ..flat,
    orbit: :circle(Circle { ..equatorial, altitude_km: 500.0 + 50.0 * F64(height) }),
    station: earth.Station(earth.Place { latitude: 10.0, longitude: 0.0 }, 0.0),
  }))
}

fn expect_notes_to_fit(svg: Str) {
  row_width = shapes.find(svg, "rect", "blocked-row")[0].number("width")
  for line in shapes.find(svg, "text", "note") {
    expect line.number("x") + line.width(13.0) <= row_width
  }
}

test "a name in capitals stays inside the table" {
  expect_notes_to_fit(card_at_zero(equatorial_sky("0,10,MAMLAKA WOMENS HALL AND WORKSHOP")))
}

test "the longest range keeps off the elevation" {
  flat = equatorial_sky("0,0,")
  svg = card_at_zero(Sky {
    ..flat,
    orbit: :circle(Circle { ..equatorial, altitude_km: 1_500_000.0 }),
  })

  [_, _, elevation, range, ..] = shapes.find(svg, "text", "plain") else panic("there's a mark")
  expect range.number("x") - range.width(13.0) > elevation.number("x") + 3.0
}

test "any name stays inside the table, and none of it is lost" (runs: List<(u8, u8)>) {
  // A skyline refuses a name that's just a number.
  var name = name_from(runs)
  digits = name.trim().replace(".", "")
  if digits != "" and digits.bytes.all(byte => byte.is_digit()) and name.count(".") <= 1 {
    name += "B"
  }

  sky = equatorial_sky("0,90,\"{name.replace("\"", "\"\"")}\"")
  pass = pass_at_zero(sky)
  zone = Zone { offset: 0 }
  svg = draw_table(pointing.rows(sky, pass, zone), pass, zone).0.xml()
  expect_notes_to_fit(svg)

  shown = shapes.find(svg, "text", "note").map(line => line.plain_words()).join("")
  expect shown.replace(" ", "").contains(name.replace(" ", ""))
}

// Returns the time and the note of each of the table's rows, without its shading.
fn printed_notes(svg: Str) -> Text {
  rows = svg.split_text("<g class='row'").list()[2..].map(row => {
    cells = row.cut_text("</g>").0
    time = (shapes.find(cells, "text", "plain") + shapes.find(cells, "text", "strong"))[0].words
    "{time} {shapes.find(cells, "text", "note").map(line => line.words).join(" ")}"
  })

  rows.join("\n")
}

test "the table's words say when the satellite is blocked, even in black and white" {
  svg = card_at_zero(equatorial_sky(library))
  expect printed_notes(svg) == """
    02:53:49 rises, clear for 483 s
    02:54:00 clear
    02:55:00 clear
    02:56:00 clear
    02:57:00 clear
    02:58:00 clear
    02:59:00 clear
    03:00:00 highest
    03:01:00 clear
    03:01:52 blocked for 260 s by Library
    03:02:00 blocked
    03:03:00 blocked
    03:04:00 blocked
    03:05:00 blocked
    03:06:00 blocked
    03:06:12 sets
    """
}

// A stretch's class is all that says whether it's clear, so these rules give it its meaning.
test "the style tells blocked from clear without colour, and leaves the open sky unshaded" {
  rules = style.text().lines()
  (class, setting, is_set) = each(
    ("blocked-track", "stroke-dasharray", true),
    ("clear-track", "stroke-dasharray", false),
    ("blocked-mark", "fill: #fff", true),
    ("clear-mark", "fill: #fff", false),
    ("buildings", "fill-rule: evenodd", true),
  )
  expect rules.filter(rule => rule.starts_with(".{class} ")).map(rule => rule.contains(setting))
    == [is_set]
}

test "clear is greenish and blocked is reddish, all over the card" {
  sight = each("clear", "blocked")
  rule =
    style.text().cut_text(".{sight}-{each("track", "bar", "row")} ").1 else panic("it has a rule")
  colour = rule.cut('#').1 else panic("it has a colour")
  (red, green) = (colour[..2], colour[2..4])
  expect (green > red) == (sight == "clear")
}

test "the small print says which north the bearings go by" {
  (declination, north) = each((0.0, "from true north"), (-7.5, "by compass, declination -7.5°"))
  flat = equatorial_sky("0,0,")
  circle = Circle { altitude_km: 600.0, inclination: 2.0, node: 100.0, phase: 1.0, epoch: 0 }
  station = earth.Station(earth.Place { latitude: -1.5, longitude: 3.0 }, 0.0)
  svg = card_at_zero(Sky { ..flat, orbit: :circle(circle), station, declination })
  expect shapes.find(svg, "text", "small").last()?.words
    == "Orbit 600 km, inclination 2°, node 100°, phase 1° at 1970-01-01T03:00:00+03:00. Seen from -1.5°, 3°. Bearings are {north}."
}

test "the small print stays on the card when its numbers were pasted from a calculator" {
  flat = equatorial_sky("0,10,{each("", "very ".repeat(200))}")
  third = 1.0 / 3.0
  svg = card_at_zero(Sky {
    ..flat,
    orbit: :circle(Circle {
      altitude_km: 600.0 + third,
      inclination: third,
      node: 100.0 + third,
      phase: third,
      epoch: 0,
    }),
    station: earth.Station(earth.Place { latitude: -third, longitude: third }, 0.0),
    declination: -third,
  })

  [first, second] = shapes.small_print(svg) else panic("it takes two lines")
  expect "{first.words} {second.words}"
    == "Orbit {600.0 + third} km, inclination {third}°, node {100.0 + third}°, phase {third}° at 1970-01-01T03:00:00+03:00. Seen from {-third}°, {third}°. Bearings are by compass, declination {-third}°."
  expect second.number("y") >= first.number("y") + 11.0
  for line in [first, second] {
    expect line.number("x") + line.width(11.0) <= shapes.visible_size(svg).x
  }

  shapes.expect_table_to_fit(svg)
}

// Returns the card of the first pass that's under way in the day after `from`.
fn card_of_set(set: Str, from: Int) -> Text {
  search = Search {
    sky: sky_of_set(set),
    zone: Zone { offset: 180 },
    from,
    to: from + 86_400,
    required: 1,
  }

  draw(search, search.find_passes()[0], 1, 1)
}

test "a set's small print has its epoch in place of a circle's numbers" {
  expect shapes.small_print(card_of_set(kipepeo, kipepeo_epoch)).map(line => line.words) == [
    "Elements of 2027-01-06T15:49:08+03:00. Seen from -1.2795°, 36.8165°. Bearings are from true north.",
  ]
}

test "a set's card names its satellite, and a circle's names none" {
  expect headlines(card_of_set("<Tom & Jo>\n{kipepeo}", kipepeo_epoch)) == ["<Tom & Jo> (99001)"]
  expect headlines(card_of_set(kipepeo, kipepeo_epoch)) == ["Satellite 99001"]
  expect headlines(card_at_zero(equatorial_sky("0,0,"))) == []
}

test "a card that's over 7 days from the epoch says so" {
  expect headlines(card_of_set(kipepeo, kipepeo_epoch + each(-8, 7) * 86_400))
    == ["Satellite 99001", "Over 7 days from the epoch: may be mistimed"]
}

test "any satellite's name is whole, and pushes the rest of the card down" (runs: List<(u8, u8)>) {
  name = "A{name_from(runs)}".repeat(3)
  svg = card_of_set("{name}\n{kipepeo}", kipepeo_epoch + 8 * 86_400)
  expect headlines(svg).join("").replace(" ", "").starts_with("{name.replace(" ", "")}(99001)")

  rule = shapes.find(svg, "rect", "rule")[0].number("y")
  for line in shapes.find(svg, "text", "satellite") {
    expect line.number("x") + 1.2 * line.width(16.0) <= shapes.visible_size(svg).x
    expect 78.0 + 16.0 <= line.number("y") <= rule - 4.0
  }

  plain = card_at_zero(equatorial_sky("0,0,"))
  for part in ["disc", "key", "timeline", "map", "table"] {
    expect shapes.find(svg, "g", part)[0].origin()
      == shapes.find(plain, "g", part)[0].origin() + vec2(0.0, rule - 92.0)
  }

  shapes.expect_table_to_fit(svg)
}
