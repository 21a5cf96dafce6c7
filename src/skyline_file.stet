// Reads a skyline from a CSV file.
import csv
import ./skyline { Bearing, Elevation, Reading, Skyline, Survey }

// A decimal comma splits a number into two cells, which can push a number into the name's column.
type Name = Text
  where not is_number(it),
    "can't be just a number, so write decimals with a point (240.5, not 240,5) or add a word to the name"

fn is_number(text: Str) -> Bool {
  digits = text.bytes.count(byte => byte.is_digit())
  digits > 0 and text.size == digits + if text.has('.') { 1 } else { 0 }
}

data Row { bearing: Bearing, elevation: Elevation, name: Name? }
Row is csv.Csv

pub type Problem = no_readings | not_clockwise(line: Int) | open_cell(line: Int)

Problem is Shown {
  fn text(self) -> LogLine {
    match self {
      :no_readings => "there are no readings"
      :not_clockwise(line) => "the readings have to go clockwise, once around, but by line {line} they've passed the first one"
      :open_cell(line) => "a quote mark on line {line} opens a cell that doesn't end on that line. Keep each cell on one line, and write out what a ditto mark stands for"
    }
  }
}

pub fn parse(text: Str) -> Skyline {
  // This comes first, since a cell that has swallowed some lines can look like any other fault.
  if text.has('"') { check_each_line_is_a_row(text) }

  var reader = csv.named_reader(mended(text), ',')

  // Other headings are left as they are, so that columns called Note and note don't clash.
  reader.rename_columns(heading => column_called(heading) else copy heading)
  if not reader.next() { fail Problem.no_readings }

  var survey = Survey(current_reading(reader))
  while reader.next() {
    if not survey.add(current_reading(reader)) { fail Problem.not_clockwise(reader.line) }
  }

  survey.finish()
}

fn current_reading(reader: csv.Reader) -> Reading {
  Row { bearing, elevation, name } =
    reader.decode<Row>(csv.RecordOptions { allow_missing: ["name"], trim_cells: true })
  Reading { bearing, elevation, name }
}

// CSV lets a quoted cell run over several lines, and it would swallow the readings on them. A lone
// CR counts as a line's end here. Outside quotes, the reader refuses one.
fn check_each_line_is_a_row(text: Str) {
  for at, line in text.lines() {
    _ = csv.rows(line.cut('\r').0, ',') catch e {
      if e.kind == :unclosed_quote { fail Problem.open_cell(at + 1) }
      fail csv.ParseError { ..e, line: at + 1 }
    }
  }
}

// Returns the column of a Row that has this heading, or none if it's one to ignore.
fn column_called(heading: Str) -> Text? {
  name = heading.trim().lower_ascii()
  if csv.column_names<Row>().has(name) { name } else { none }
}

// The reader refuses two things that a skyline may have. The header says which of them this file
// can have, and it's never both. Every row stays on its line, so that a refusal points into the
// user's own file.
fn mended(text: Str) -> Text {
  var reader = csv.reader(text, ',')
  if not reader.next() { return text }

  // With ignored columns, a row needs every comma, since one of their numbers could otherwise stand
  // in for a forgotten one.
  columns = reader.row.map(column_called)
  changes = if columns.has(none) {
    distinct_headings(reader)
  } else if columns[columns.size - 1] == "name" {
    blank_names(edit reader)
  } else {
    []
  }

  if changes.is_empty() { return text }
  csv.with_changes(text, csv.Writer.for_programs(','), changes)
}

// Tells apart the repeats of an ignored heading by a number. Each keeps its words, so that a
// refusal can still quote it.
fn distinct_headings(header: csv.Reader) -> List<csv.Change> {
  var seen = Set<Text>(), changes = List<csv.Change>()
  for at, heading in header.row {
    if heading.is_empty() or column_called(heading) is not none { continue }
    var distinct_heading = copy heading
    while not seen.add(distinct_heading) { distinct_heading.add(" ({at + 1})") }
    if distinct_heading != heading { changes.push(:set(header.row_number, at, distinct_heading)) }
  }

  changes
}

// Reads on from the header, and gives a blank name to each row that's just one cell short. An empty
// value wouldn't add a cell, and a space is trimmed away when it's read.
fn blank_names(edit reader: csv.Reader) -> List<csv.Change> {
  last = reader.row.size - 1
  var changes = List<csv.Change>()
  while reader.next() {
    if reader.row.size == last { changes.push(:set(reader.row_number, last, " ")) }
  }

  changes
}
