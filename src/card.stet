// Lays out one pass as an SVG card.
import markup
import vectors { vec2 }
import ./disc
import ./drawing { circle, group, path, rectangle, text }
import ./ground_map
import ./local_time { Zone, ZonedTime, is_in_calendar }
import ./orbit { Orbit }
import ./passes { Pass }
import ./pointing { Row }
import ./satellite
import ./schedule { Search }
import ./timeline

const style: Html = embed "card_style.html"

// These are the proportions of A4 on its side. A card grows taller if its heading, its table or its
// small print needs more room.
const width = 1188.0
const least_height = 840.0
const margin = 36.0

const disc_centre = vec2(344.0, 416.0)
const map_centre = vec2(814.0, 246.0)
const table_corner = vec2(676.0, 392.0)
const table_width = width - margin - table_corner.x
const heading_line_height = 24.0
const line_height = 18.0
const note_left = 282.0
const note_type_size = 13.0

// The name is in bold type of size 16, whose letters are no wider than plain ones of this size.
const name_type_size = 20.0
const small_type_size = 11.0
const small_line_height = 14.0

const weekdays = ["Monday", "Tuesday", "Wednesday", "Thursday", "Friday", "Saturday", "Sunday"]

// The names sort in time order, as in pass-2027-01-07-235512.svg.
pub fn file_name(pass: Pass, zone: Zone) -> Text { "pass-{zone.stamp(pass.rise)}.svg" }

pub proof fn names_differ(first: Pass, second: Pass, zone: Zone) {
  require is_in_calendar(first.rise), is_in_calendar(second.rise), first.rise != second.rise
  claim file_name(first, zone) != file_name(second, zone)
}

pub fn is_file_name(name: Str) -> Bool {
  shape = name.bytes.map(byte => if byte.is_digit() { '0' } else { byte })
  shape == "pass-0000-00-00-000000.svg".bytes
}

// `number` counts from 1 to `total`.
pub fn draw(search: Search, pass: Pass, number: Int, total: Int) -> Text {
  rows = pointing.rows(search.sky, pass, search.zone)
  (pointing_table, table_height) = draw_table(rows, pass, search.zone)
  small_lines = drawing.wrap(small_print(search), small_type_size, width - margin)
  overflow = small_line_height * F64(small_lines.size - 1)
  headlines = satellite_lines(search.sky.orbit, pass)
  drop = vec2(0.0, heading_line_height * F64(headlines.size))
  height = max(least_height, table_corner.y + table_height + 50.0) + overflow + drop.y
  content = Html.join([
    rectangle("paper", vec2(0.0, 0.0), vec2(width, height)),
    draw_heading(pass, search.zone, number, total, headlines),
    group("disc", disc_centre + drop, disc.draw(search.sky, pass, search.zone)),
    group("key", vec2(margin, 744.0) + drop, draw_key(pass)),
    group("timeline", vec2(margin, 760.0) + drop, timeline.draw(pass, search.zone)),
    group("map", map_centre + drop, ground_map.draw(search.sky, pass, search.zone)),
    group("table", table_corner + drop, pointing_table),
    draw_small_print(small_lines, height - overflow - 22.0),
  ])

  (across, down) = (drawing.number(width), drawing.number(height))
  svg: Html = """
    <svg xmlns="http://www.w3.org/2000/svg" width="{across}" height="{down}" viewBox="0 0 {across} {down}">
    {style}{content}</svg>

    """
  svg.xml()
}

// Returns the lines that a set adds to the heading.
fn satellite_lines(orbit: Orbit, pass: Pass) -> List<Text> {
  :elements(followed) = orbit else return []
  var lines = drawing.wrap(followed.title(), name_type_size, width - 2.0 * margin)
  if followed.may_mistime(pass) {
    lines.push("Over {satellite.fresh_days} days from the epoch: may be mistimed")
  }

  lines
}

fn draw_heading(pass: Pass, zone: Zone, number: Int, total: Int, headlines: [Text]) -> Html {
  date = zone.date(pass.rise)
  times = "{zone.time(pass.rise)} to {zone.time_since(pass.rise, pass.set)}"
  sum = "{pass.clear_seconds()} s clear + {pass.blocked_seconds()} s blocked = {pass.seconds()} s"
  Html.join([
    text("title", vec2(margin, 52.0), "{weekdays[date.weekday() - 1]} {date}, {times}"),
    text(
      "subtitle",
      vec2(margin, 78.0),
      "{sum}. The longest clear stretch is {pass.longest_clear()} s.",
    ),
    text("subtitle strong end", vec2(width - margin, 52.0), "Card {number} of {total}"),
    text("subtitle end", vec2(width - margin, 78.0), "Times are {zone.name()}"),
    Html.join(List.filled_by(headlines.size, index => {
      at = vec2(margin, 78.0 + heading_line_height * F64(index + 1))
      text("subtitle strong satellite", at, headlines[index])
    })),
    rectangle(
      "rule",
      vec2(margin, 92.0 + heading_line_height * F64(headlines.size)),
      vec2(width - 2.0 * margin, 2.0),
    ),
  ])
}

fn draw_key(pass: Pass) -> Html {
  minutes = pointing.minutes_between_marks(pass.seconds())
  Html.join([
    path("clear-track", [[vec2(0.0, 0.0), vec2(24.0, 0.0)]]),
    text("small", vec2(30.0, 4.0), "clear"),
    path("blocked-track", [[vec2(72.0, 0.0), vec2(96.0, 0.0)]]),
    text("small", vec2(100.0, 4.0), "blocked"),
    rectangle("buildings", vec2(156.0, -6.0), vec2(18.0, 12.0)),
    text("small", vec2(180.0, 4.0), "skyline"),
    circle("clear-mark", vec2(236.0, 0.0), 4.0),
    text(
      "small",
      vec2(245.0, 4.0),
      if minutes == 1 { "every minute" } else { "every {minutes} minutes" },
    ),
    text(
      "small quiet end",
      vec2(616.0, 4.0),
      "The rim is the horizon, and the centre is overhead.",
    ),
  ])
}

// Returns the table and its height.
fn draw_table(rows: [Row], pass: Pass, zone: Zone) -> (Html, F64) {
  var parts: List<Html> = [draw_cells("quiet", 0.0, ["Time", "Bearing", "Elevation", "Range"], [])]
  var top = line_height
  for row in rows {
    note = if row.note.is_empty() { row.sight.name } else { row.note }
    lines = drawing.wrap(note, note_type_size, table_width - note_left)
    height = line_height * F64(lines.size)
    parts.push(rectangle("{row.sight.name}-row", vec2(0.0, top), vec2(table_width, height - 1.0)))
    cells = [
      zone.time_since(pass.rise, row.second),
      "{row.look.whole_bearing().zero_pad(3)}°",
      "{row.look.whole_elevation()}°",
      "{row.look.range_km.to_fixed(0)} km",
    ]
    parts.push(draw_cells(if row.note.is_empty() { "plain" } else { "strong" }, top, cells, lines))
    top += height
  }

  (Html.join(parts), top)
}

fn draw_cells(class: Str, top: F64, cells: [Text; 4], note: [Text]) -> Html {
  var parts: List<Html> = [text(class, vec2(6.0, 0.0), cells[0])]
  for column, right in [132.0, 191.0, 268.0] {
    parts.push(text("{class} end", vec2(right, 0.0), cells[column + 1]))
  }

  for index, line in note {
    parts.push(text("note", vec2(note_left, line_height * F64(index)), line))
  }

  group("row", vec2(0.0, top + 13.0), Html.join(parts))
}

fn draw_small_print(lines: [Text], first_y: F64) -> Html {
  Html.join(List.filled_by(lines.size, index => {
    text("small quiet", vec2(margin, first_y + small_line_height * F64(index)), lines[index])
  }))
}

// A loose card still says what it was made from.
fn small_print(search: Search) -> Text {
  sky = search.sky
  source = match sky.orbit {
    :circle(orbit) => {
      epoch = ZonedTime { second: orbit.epoch, zone: search.zone }
      "Orbit {orbit.altitude_km} km, inclination {orbit.inclination}°, node {orbit.node}°, phase {orbit.phase}° at {epoch}"
    }
    :elements(satellite) => "Elements of {satellite.epoch_in(search.zone)}"
  }

  north = if sky.declination == 0.0 {
    "from true north"
  } else {
    "by compass, declination {sky.declination}°"
  }

  "{source}. Seen from {sky.station.place.latitude}°, {sky.station.place.longitude}°. Bearings are {north}."
}
