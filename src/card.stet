// Lays out one pass as an SVG card.
import markup
import vectors { vec2 }
import ./disc
import ./drawing { group, path, rectangle, text }
import ./ground_map
import ./local_time { Zone, ZonedTime, is_in_calendar }
import ./orbit { Orbit }
import ./passes { Pass }
import ./pointing { Row }
import ./satellite
import ./search { Search }
import ./timeline

const style: Html = embed "card_style.html"

// These are the proportions of A4 on its side. A card grows taller if its heading, its table or its
// small print needs more room.
const width = 1188.0
const least_height = 840.0
const margin = 36.0

// From the top, a card has a heading that ends in a rule, a body, and small print. Each part starts
// where the one above it ends. Words are placed by their baseline.
const title_y = 52.0
const subtitle_y = title_y + 26.0
const heading_line_height = 24.0
const gap_above_rule = 14.0

// The name is in bold type of size 16, whose letters are no wider than plain ones of this size.
const name_type_size = 20.0

const gap_above_small_print = 28.0
const gap_below_small_print = 22.0
const small_type_size = 11.0
const small_line_height = 14.0

// The body is measured down from the rule, so it moves as one. Its left column is as wide as the
// timeline. Its least height makes a circle's card A4, and a long table adds to that.
const disc_centre = vec2(margin + timeline.width / 2.0, 324.0)
const key_origin = vec2(margin, 652.0)
const timeline_corner = key_origin + vec2(0.0, 16.0)
const right_column = margin + timeline.width + 24.0
const map_centre = vec2(right_column + 138.0, 154.0)
const table_corner = vec2(right_column, 300.0)

const least_body_height =
  least_height - (subtitle_y + gap_above_rule) - (gap_above_small_print + gap_below_small_print)

// These are measured from the corner of one of the table's rows.
const table_width = width - margin - right_column
const time_left = 6.0
const number_rights = [132.0, 191.0, 268.0]
const note_left = 282.0
const row_text_y = 13.0
const line_height = 18.0
const note_type_size = 13.0

const weekdays = ["Monday", "Tuesday", "Wednesday", "Thursday", "Friday", "Saturday", "Sunday"]

// The names sort in time order, as in pass-2027-01-07-235512.svg.
pub fn file_name(pass: Pass, zone: Zone) -> Text { "pass-{zone.stamp(pass.rise)}.svg" }

pub proof fn names_differ(first: Pass, second: Pass, zone: Zone) {
  require is_in_calendar(first.rise), is_in_calendar(second.rise), first.rise != second.rise
  claim file_name(first, zone) != file_name(second, zone)
}

pub fn is_file_name(name: Str) -> Bool {
  shape = name.bytes.map(byte => if byte.is_digit() { '0' } else { byte })
  shape == "pass-0000-00-00-000000.svg".bytes
}

// `number` counts from 1 to `total`.
pub fn draw(search: Search, pass: Pass, number: Int, total: Int) -> Text {
  (heading, rule_y) = draw_heading(search, pass, number, total)
  (body, body_bottom) = draw_body(search, pass, rule_y)
  (footer, height) = draw_small_print(search, body_bottom)
  paper = rectangle("paper", vec2(0.0, 0.0), vec2(width, height))
  content = Html.join([paper, heading, body, footer])

  (across, down) = (drawing.number(width), drawing.number(height))
  svg: Html = """
    <svg xmlns="http://www.w3.org/2000/svg" width="{across}" height="{down}" viewBox="0 0 {across} {down}">
    {style}{content}</svg>

    """
  svg.xml()
}

// Returns the lines that a set adds to the heading.
fn satellite_lines(orbit: Orbit, pass: Pass) -> List<Text> {
  :elements(followed) = orbit else return []
  var lines = drawing.wrap(followed.title(), name_type_size, width - 2.0 * margin)
  if followed.may_mistime(pass) {
    lines.push("Over {satellite.fresh_days} days from the epoch: may be mistimed")
  }

  lines
}

// Returns the heading, and the y of its rule.
fn draw_heading(search: Search, pass: Pass, number: Int, total: Int) -> (Html, F64) {
  zone = search.zone
  date = zone.date(pass.rise)
  times = "{zone.time(pass.rise)} to {zone.time_since(pass.rise, pass.set)}"
  sum = "{pass.clear_seconds()} s clear + {pass.blocked_seconds()} s blocked = {pass.seconds()} s"
  var parts: List<Html> = [
    text("title", vec2(margin, title_y), "{weekdays[date.weekday() - 1]} {date}, {times}"),
    text(
      "subtitle",
      vec2(margin, subtitle_y),
      "{sum}. The longest clear stretch is {pass.longest_clear()} s.",
    ),
    text("subtitle strong end", vec2(width - margin, title_y), "Card {number} of {total}"),
    text("subtitle end", vec2(width - margin, subtitle_y), "Times are {zone.name()}"),
  ]

  var y = subtitle_y
  for line in satellite_lines(search.sky.orbit, pass) {
    y += heading_line_height
    parts.push(text("subtitle strong satellite", vec2(margin, y), line))
  }

  rule_y = y + gap_above_rule
  parts.push(rectangle("rule", vec2(margin, rule_y), vec2(width - 2.0 * margin, 2.0)))
  (Html.join(parts), rule_y)
}

// Returns the body, and the y of its bottom.
fn draw_body(search: Search, pass: Pass, top: F64) -> (Html, F64) {
  rows = pointing.rows(search.sky, pass, search.zone)
  (pointing_table, table_height) = draw_table(rows, pass, search.zone)
  drop = vec2(0.0, top)
  body = Html.join([
    group("disc", disc_centre + drop, disc.draw(search.sky, pass, search.zone)),
    group("key", key_origin + drop, draw_key(pass)),
    group("timeline", timeline_corner + drop, timeline.draw(pass, search.zone)),
    group("map", map_centre + drop, ground_map.draw(search.sky, pass, search.zone)),
    group("table", table_corner + drop, pointing_table),
  ])

  (body, top + max(least_body_height, table_corner.y + table_height))
}

// Each sample is centred on a y of 0, and has its words just after it.
fn draw_key(pass: Pass) -> Html {
  minutes = pointing.minutes_between_marks(pass.seconds())
  spacing = if minutes == 1 { "every minute" } else { "every {minutes} minutes" }
  (clear_x, blocked_x, skyline_x, mark_x) = (0.0, 72.0, 156.0, 236.0)
  (track_length, words_y) = (24.0, 4.0)
  Html.join([
    path("clear-track", [[vec2(clear_x, 0.0), vec2(clear_x + track_length, 0.0)]]),
    text("small", vec2(clear_x + track_length + 6.0, words_y), "clear"),
    path("blocked-track", [[vec2(blocked_x, 0.0), vec2(blocked_x + track_length, 0.0)]]),
    text("small", vec2(blocked_x + track_length + 4.0, words_y), "blocked"),
    rectangle("buildings", vec2(skyline_x, -6.0), vec2(18.0, 12.0)),
    text("small", vec2(skyline_x + 24.0, words_y), "skyline"),
    drawing.circle("clear-mark", vec2(mark_x, 0.0), 4.0),
    text("small", vec2(mark_x + 9.0, words_y), spacing),
    text(
      "small quiet end",
      vec2(timeline.width, words_y),
      "The rim is the horizon, and the centre is overhead.",
    ),
  ])
}

// Returns the table and its height.
fn draw_table(rows: [Row], pass: Pass, zone: Zone) -> (Html, F64) {
  var parts: List<Html> = [draw_cells("quiet", 0.0, ["Time", "Bearing", "Elevation", "Range"], [])]
  var top = line_height
  for row in rows {
    note = if row.note.is_empty() { row.sight.name } else { row.note }
    lines = drawing.wrap(note, note_type_size, table_width - note_left)
    height = line_height * F64(lines.size)
    parts.push(rectangle("{row.sight.name}-row", vec2(0.0, top), vec2(table_width, height - 1.0)))
    cells = [
      zone.time_since(pass.rise, row.second),
      "{row.look.whole_bearing().zero_pad(3)}°",
      "{row.look.whole_elevation()}°",
      "{row.look.range_km.to_fixed(0)} km",
    ]
    parts.push(draw_cells(if row.note.is_empty() { "plain" } else { "strong" }, top, cells, lines))
    top += height
  }

  (Html.join(parts), top)
}

fn draw_cells(class: Str, top: F64, cells: [Text; 4], note: [Text]) -> Html {
  var parts: List<Html> = [text(class, vec2(time_left, 0.0), cells[0])]
  for column, right in number_rights {
    parts.push(text("{class} end", vec2(right, 0.0), cells[column + 1]))
  }

  for index, line in note {
    parts.push(text("note", vec2(note_left, line_height * F64(index)), line))
  }

  group("row", vec2(0.0, top + row_text_y), Html.join(parts))
}

// Returns the small print, and the y of the card's bottom edge.
fn draw_small_print(search: Search, top: F64) -> (Html, F64) {
  var parts = List<Html>(), y = top + gap_above_small_print
  for index, line in drawing.wrap(small_print(search), small_type_size, width - margin) {
    if index > 0 { y += small_line_height }
    parts.push(text("small quiet", vec2(margin, y), line))
  }

  (Html.join(parts), y + gap_below_small_print)
}

// A loose card still says what it was made from.
fn small_print(search: Search) -> Text {
  sky = search.sky
  source = match sky.orbit {
    :circle(circle) => {
      epoch = ZonedTime { second: circle.epoch, zone: search.zone }
      "Orbit {circle.altitude_km} km, inclination {circle.inclination}°, node {circle.node}°, phase {circle.phase}° at {epoch}"
    }
    :elements(followed) => "Elements of {followed.epoch_in(search.zone)}"
  }

  north = if sky.declination == 0.0 {
    "from true north"
  } else {
    "by compass, declination {sky.declination}°"
  }

  "{source}. Seen from {sky.station.place.latitude}°, {sky.station.place.longitude}°. Bearings are {north}."
}
