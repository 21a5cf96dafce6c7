// Reads a skyline from a CSV file.
import csv
import ./skyline { Bearing, Elevation, Reading, Skyline, Survey }

// A decimal comma splits a number into two cells, which can push a number into the name's column.
type Name = Text
  where not is_number(it),
    "can't be just a number, so write decimals with a point (240.5, not 240,5) or add a word to the name"

fn is_number(text: Str) -> Bool {
  digits = text.bytes.count(byte => byte.is_digit())
  digits > 0 and text.size == digits + if text.has('.') { 1 } else { 0 }
}

data Row { bearing: Bearing, elevation: Elevation, name: Name? }
Row is csv.Csv

pub type Problem = no_readings | not_clockwise(line: Int) | open_cell(line: Int)

Problem is Shown {
  fn text(self) -> LogLine {
    match self {
      :no_readings => "there are no readings"
      :not_clockwise(line) => "the readings have to go clockwise, once around, but by line {line} they've passed the first one"
      :open_cell(line) => "a quote mark on line {line} opens a cell that doesn't end on that line. Keep each cell on one line, and write out what a ditto mark stands for"
    }
  }
}

pub fn parse(text: Str) -> Skyline {
  check_each_line_is_a_row(text)
  whole_rows = with_last_commas(without_repeated_headings(text))
  var reader = csv.named_reader(whole_rows, ',')
  reader.rename_columns(column_name)
  if not reader.next() { fail Problem.no_readings }

  var survey = Survey(current_reading(reader))
  while reader.next() {
    if not survey.add(current_reading(reader)) { fail Problem.not_clockwise(reader.line) }
  }

  survey.finish()
}

fn current_reading(reader: csv.Reader) -> Reading {
  Row { bearing, elevation, name } =
    reader.decode<Row>(csv.RecordOptions { allow_missing: ["name"], trim_cells: true })
  Reading { bearing, elevation, name }
}

// CSV lets a quoted cell run over several lines, and it would swallow the readings on them. A lone
// CR counts as a line's end here. Outside quotes, the reader refuses one.
fn check_each_line_is_a_row(text: Str) {
  for at, line in text.lines() {
    _ = csv.rows(line.cut('\r').0, ',') catch e {
      if e.kind == :unclosed_quote { fail Problem.open_cell(at + 1) }
      fail csv.ParseError { ..e, line: at + 1 }
    }
  }
}

// The reader refuses a heading that's repeated, so an ignored one is told apart by a number. It
// keeps its words, so that a refusal can still quote it.
fn without_repeated_headings(text: Str) -> Text {
  var reader = csv.reader(text, ','), seen = Set<Text>(), changes = List<csv.Change>()
  if not reader.next() { return text }

  for at, heading in reader.row {
    if heading.is_empty() or not is_ignored(heading) { continue }
    var distinct_heading = copy heading
    while not seen.add(distinct_heading) { distinct_heading.add(" ({at + 1})") }
    if distinct_heading != heading { changes.push(:set(reader.row_number, at, distinct_heading)) }
  }

  if changes.is_empty() { return text }
  csv.with_changes(text, csv.Writer.for_programs(','), changes)
}

// Where name is the last column, gives a blank one to each row that's just one cell short. With
// other columns it doesn't, since one of their numbers could then stand in for a forgotten one.
// Every row stays on its line, so that a refusal points into the user's own file.
fn with_last_commas(text: Str) -> Text {
  var reader = csv.reader(text, ','), changes = List<csv.Change>()
  if not reader.next() { return text }

  last = reader.row.size - 1
  if column_name(reader.row[last]) != "name" or reader.row.any(is_ignored) { return text }

  // An empty value wouldn't add a cell, and a space is trimmed away when it's read.
  while reader.next() {
    if reader.row.size == last { changes.push(:set(reader.row_number, last, " ")) }
  }

  csv.with_changes(text, csv.Writer.for_programs(','), changes)
}

fn is_ignored(heading: Str) -> Bool {
  not csv.column_names<Row>().has(heading.trim().lower_ascii())
}

// Other headings are left as they are, so that columns called Note and note don't clash.
fn column_name(heading: Str) -> Text {
  if is_ignored(heading) { heading } else { heading.trim().lower_ascii() }
}
