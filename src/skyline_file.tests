import ./skyline { Corner }

fn complaint(text: Str) -> Text {
  _ = parse(text) catch e { return "{e}" }
  "accepted"
}

// Every cell is different, so one that's read as another column's would show.
const survey: List<(Text, List<Text>)> = [
  ("bearing", ["10", "20", "30"]),
  ("elevation", ["11", "21", "31"]),
  ("name", ["", "McMillan HALL", ""]),
  ("Note", ["12", "22", "32"]),
  ("note", ["13", "23", "33"]),
  ("Names", ["14", "24", "34"]),
]

fn expect_the_survey(text: Str) {
  skyline = parse(text)
  expect skyline.first_bearing == 10.0
  expect skyline.corners[..3] == [
    Corner { turn: 0.0, elevation: 11.0, name: none },
    Corner { turn: 10.0, elevation: 21.0, name: "McMillan HALL" },
    Corner { turn: 20.0, elevation: 31.0, name: none },
  ]
  expect skyline.corners.size == 4
}

// How someone typed a heading. Each bit of `capitals` is for one letter.
type Typing { place: u8, capitals: u16, is_spaced: Bool }

fn Typing.spell(self, word: Str) -> Text {
  letters = List.filled_by(word.size, at => {
    if ((@capitals >> at) & 1) == 1 { word[at..at + 1].upper_ascii() } else { word[at..at + 1] }
  })

  if @is_spaced { " {letters.join("")}\t" } else { letters.join("") }
}

// Returns the header and the rows of `survey`, with its columns in any order.
fn typed_survey(typings: [Typing; 6]) -> List<List<Text>> {
  columns = List.filled_by(6, at => at).sorted_by(at => typings[at].place)
  header = columns.map(at => if at < 3 { typings[at].spell(survey[at].0) } else { survey[at].0 })
  [header] + List.filled_by(3, row => columns.map(at => survey[at].1[row]))
}

fn file_of(rows: [List<Text>]) -> Text { rows.map(cells => cells.join(",")).join("\n") }

test "columns are found in any order and any capitals, and others are ignored" (
  typings: [Typing; 6],
) {
  expect_the_survey(file_of(typed_survey(typings)))
}

test "other columns are ignored even if they share a heading" (typings: [Typing; 6]) {
  var rows = typed_survey(typings)
  heading = each("note", "", " ", "\"two, words\"")
  for edit cell in rows[0] {
    if survey[3..].any(column => column.0 == cell) { cell = heading }
  }

  expect_the_survey(file_of(rows))
}

test "with repeated headings, a refusal still has its line, and quotes a misspelled one" {
  expect complaint("\nbearing,elevation,\"a,b\",\"a,b\"\n\n0,91,,").ends_with("on line 4")
  expect parse("bearing,elevation,\"a\nb\",\"a\nb\"\n0,91,,") fails Problem.open_cell(1)
  expect complaint("bearng,elevation,note,note,note (4)\n0,5,,,").contains("'bearng'")
}

test "a column that's there twice is refused, however each is spelled" (
  typings: [Typing; 6],
  again: Typing,
) {
  var rows = typed_survey(typings)
  heading = again.spell(each("bearing", "elevation", "name"))
  for at, edit cells in rows {
    cells.insert(again.place % 7, if at == 0 { heading } else { "40" })
  }

  expect complaint(file_of(rows)) == "two columns have the same name, on line 1"
}

// The rows on lines 2 and 4 have no name.
test "with other columns, a row needs every comma, even if name is last" (
  typings: [Typing; 6],
  is_name_last: Bool,
) {
  var rows = typed_survey(typings)
  name_at = rows[2].find("McMillan HALL") else panic("it's in the survey")
  if is_name_last {
    for edit cells in rows { cells.swap(name_at, 5) }
  }

  (line, length) = (each(2, 4), each(2..=8))
  rows[line - 1].grow_to(8, each("", "40"))
  rows[line - 1].truncate(length)
  if length == 6 {
    expect_the_survey(file_of(rows))
  } else {
    expect complaint(file_of(rows))
      == "a row has a different number of cells than the header, on line {line}"
  }
}

test "with no others, a row may leave off a name that's last, and is refused at any other length" (
  typings: [Typing; 6],
) {
  var rows = typed_survey(typings)
  for at in reverse 0..6 {
    if survey[3..].any(column => column.0 == rows[0][at]) {
      for edit cells in rows { _ = cells.remove(at) }
    }
  }

  (line, length) = (each(2, 4), each(1..=5))
  rows[line - 1].grow_to(5, each("", "40"))
  rows[line - 1].truncate(length)

  // A row of one blank cell is a blank line.
  if rows[line - 1] == [""] { return }
  if length == 3 or (length == 2 and rows[2][2] == "McMillan HALL") {
    expect_the_survey(file_of(rows))
  } else {
    expect complaint(file_of(rows))
      == "a row has a different number of cells than the header, on line {line}"
  }
}

test "a distance is never read as a forgotten elevation" {
  expect parse("bearing,elevation,{each("distance", "")},name\n262,40,Tank") fails csv.ParseError {
    line: 2,
    kind: :wrong_cell_count,
  }
}

test "a row with a decimal comma is refused, in any order of columns, with or without its name" {
  (bearing, elevation) = (each("240", "240.5", "240,5"), each("50", "50.25", "50,25", "0,0"))
  if not (bearing + elevation).has(',') { return }

  order = each([0, 1, 2], [0, 2, 1], [1, 0, 2], [1, 2, 0], [2, 0, 1], [2, 1, 0])
  cells: List<Text?> = [
    bearing,
    elevation,
    if each(true, false) { each("", "Tower") } else { none },
  ]
  rows = [order.map(at => copy survey[at].0), order.filter_map(at => copy cells[at])]
  expect complaint(file_of(rows)).ends_with("on line 2")
}

test "a name is refused just if it's a number, however it's quoted or spaced" {
  is_refused = each(true, false)
  name = if is_refused {
    each("0", "50", "007", "50.25", "50.", ".5", "99999999999999999999999")
  } else {
    each("Block 5", "5B", "5 5", "1.2.3", ".", "-5", "1e5", "NaN")
  }

  text = "bearing,elevation,name\n0,4,{each(name, " {name}\t", "\"{name}\"", "\" {name} \"")}"
  if is_refused {
    expect complaint(text).ends_with("on line 2")
  } else {
    expect parse(text).name_at(90.0) == name
  }
}

test "rows with no last comma keep their lines, among blank lines and quoted names" {
  start = "\u{feff}\nbearing,elevation,Name\n\n10,5\n20,5,\"Hall, east\"\n\n\n30,\"6\"\n"
  ending = each("\n", "\r\n")
  typed = start.replace("\n", ending)
  expect parse("{typed}40,7{each("", ending)}").corners.map(corner => corner.elevation)
    == [5.0, 5.0, 6.0, 7.0, 5.0]
  expect complaint("{typed}{each("40", "40,91", "40,", "25,5", "40,5,,", "40,5,\"Hall")}")
    .contains("line 9")
}

// What someone may type where words go.
const whole_cells = ["", "Hall", `"Hall, ""old"""`, `""`]
const broken_cells = [`"`, `"Hall ""A""`, `Hall"`, "\"\r15,5,\""]

test "every reading is used, or the file is refused at the first line with half a cell" {
  cells =
    List.filled_by(3, _ => if each(true, false) { each(whole_cells) } else { each(broken_cells) })
  (text, first_line) = each(
    ("bearing,elevation,name\n10,1,{cells[0]}\n20,2,{cells[1]}\n30,3,{cells[2]}", 2),
    ("note,bearing,elevation\r\n\r\n{cells[0]},10,1\r\n{cells[1]},20,2\r\n{cells[2]},30,3\r\n", 3),
    ("\u{feff}{cells[0]},bearing,elevation\n{cells[1]},10,1\n{cells[2]},20,2\n,30,3\n", 1),
  )

  if cells.find_where(cell => broken_cells.has(cell)) is some(at) {
    expect complaint(text).contains("on line {first_line + at}")
  } else {
    expect parse(text).corners.map(corner => corner.elevation) == [1.0, 2.0, 3.0, 1.0]
  }
}

test "a last column that isn't the name can't be left off" {
  header = each("bearing,elevation,note", "name,bearing,elevation", "bearing,elevation,")
  expect parse("{header}\n10,5") fails csv.ParseError { line: 2, kind: :wrong_cell_count }
}

test "a bad survey is refused" {
  expect complaint(each("", "bearing,elevation\n")) == "there are no readings"
  expect parse("bearing,elevation\n0,5\n160,5\n17,5\n180,5") fails Problem.not_clockwise(4)
  expect parse("bearing,elevation\n270,5\n180,5\n90,5") fails Problem.not_clockwise(4)
  expect complaint("bearing,elevation\n{each("361", "-1")},5")
    == "bearing: has to be from 0 to 360, on line 2"
  expect complaint("bearing,elevation\n0,5\n10,{each("91", "-1")}")
    == "elevation: has to be from 0 to 90, on line 3"
  row = each("NaN,5", "5,NaN", "5,inf", "north,5", "5,")
  expect parse("bearing,elevation\n{row}") fails csv.RecordError { .. }
}

test "a cell that runs onto another line is reported before any other fault" {
  (header, fault) = (each("name", "name,note,note"), each("0,91,", "0", "0,5,\r1"))
  expect parse("bearing,elevation,{header}\n{fault}\n10,5,\"\n") fails Problem.open_cell(3)
}

test "a damaged file is refused or gives a skyline all the way round" (
  position: u8,
  new_byte: u8?,
) {
  var bytes = copy "bearing,elevation,name\n350,5,\n10,5,\n10,30.5,\"Hall, east\"\n90,2,\n".bytes
  at = Int(position) % bytes.size
  if new_byte is some(byte) { bytes[at] = byte } else { bytes.truncate(at) }
  skyline = parse(bytes.utf8_lossy()) catch _ { return }
  for bearing in 0..=360 { expect 0.0 <= skyline.elevation_at(F64(bearing)) <= 90.0 }
}
