// A pass's pointing table: when to aim where, and what's in the way.
import ./earth { Look }
import ./local_time { Zone }
import ./passes { Pass, Sight, Stretch }
import ./sky { Sky }

// A low orbit's pass gets a mark every minute. A longer pass gets fewer, so that they fit on a
// card.
const max_marks = 30
const mark_minutes = [1, 2, 5, 10, 15, 30, 60, 120, 180, 360, 720]

pub data Row { second: Int, look: Look, sight: Sight, note: Text }

pub fn minutes_between_marks(pass_seconds: Int) -> Int {
  needed = pass_seconds.ceil_div(60 * max_marks)
  mark_minutes.first_where(minutes => minutes >= needed) else needed.round_up(24 * 60)
}

// Returns the seconds of the pass at which a watch shows a whole minute.
pub fn marks(pass: Pass, zone: Zone) -> List<Int> {
  claim every second in result { pass.rise <= second < pass.set and second.floor_mod(60) == 0 }

  step = 60 * minutes_between_marks(pass.seconds())
  first = pass.rise + (-pass.rise - 60 * zone.offset).floor_mod(step)
  var seconds = List<Int>()
  for second in first..pass.set by step { seconds.push(second) }
  seconds
}

// Returns what's written beside a mark. In a pass of over a day, the time alone could mean several.
pub fn mark_label(pass: Pass, zone: Zone, second: Int) -> Text {
  if pass.seconds() <= 86_400 { return zone.minute(second) }
  zone.minute(second) + zone.days_since(pass.rise, second)
}

// There's a row for each mark, for each change between clear and blocked, and for the rise, the
// peak and the set.
pub fn rows(sky: Sky, pass: Pass, zone: Zone) -> List<Row> {
  // Each row says where the satellite is, and whether it's clear, in that row's own second.
  claim every row in result {
    identical(row.look, sky.look_at(row.second)) and row.sight == sky.sight_at(row.second)
  }

  // The rows are in time order, and the satellite never goes behind a building without one.
  claim every at in 1..result.size { result[at - 1].second <= result[at].second }
  claim every stretch in pass.stretches {
    any row in result { row.second == stretch.start }
  }

  notes = notes_by_second(sky, pass, zone)
  unsorted = notes.map((second, words) => Row {
    second,
    look: sky.look_at(second),
    sight: sky.sight_at(second),
    note: words.join(", "),
  })

  prove every second, _ in notes {
    any row in unsorted { row.second == second }
  }

  unsorted.sorted_by(row => row.second)
}

fn notes_by_second(sky: Sky, pass: Pass, zone: Zone) -> Map<Int, List<Text>> {
  claim every stretch in pass.stretches { result.has(stretch.start) }

  var notes = Map<Int, List<Text>>()
  for second in marks(pass, zone) { notes[second] = [] }
  notes[pass.rise] = ["rises"]
  peak = sky.peak_of(pass)
  notes.get_or_insert(peak, []).push("highest")
  for stretch in pass.stretches {
    notes.get_or_insert(stretch.start, []).push(describe(sky, stretch))

    // The peak looks like the best time to listen, and its row's shade is lost in black and white.
    if not stretch.is_clear and stretch.start < peak < stretch.end { notes[peak].push("blocked") }
  }

  notes[pass.set] = ["sets"]
  notes
}

fn describe(sky: Sky, stretch: Stretch) -> Text {
  if stretch.is_clear { return "clear for {stretch.seconds()} s" }

  var names = List<Text>()
  for second in stretch.start..stretch.end {
    for obstacle in sky.hidden_by(second) {
      if obstacle is some(name) { names.push_unique(name) }
    }
  }

  blocked = "blocked for {stretch.seconds()} s"
  if names.is_empty() { blocked } else { "{blocked} by {names.join(", ")}" }
}
