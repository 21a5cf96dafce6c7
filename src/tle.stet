// Reads a file of two-line element sets, as they're published. A fault in any set refuses the file.
import printf
import time

const line_length = 69
const longest_standard_name = 24
const byte_order_mark = "\u{feff}"

// Angles are in degrees. Only `parse` makes one, so it's always from a file with no fault.
pub type ElementSet {
  pub readonly number: Text,  // in the catalogue, as five characters
  pub readonly name: Text?,
  pub readonly epoch: Moment,
  pub readonly drag: F64,  // B*, per radius of the Earth
  pub readonly inclination: F64,
  pub readonly node: F64,
  pub readonly eccentricity: F64,
  pub readonly perigee: F64,  // how far past the node it is
  pub readonly anomaly: F64,  // the mean anomaly
  pub readonly turns_a_day: F64,
}

// Columns count from 1, as the format's own description does. The checksum can't see a moved point
// or a 0 that has become a letter, so each field has to have its shape: 9 is a digit, _ is a digit
// or a leading space, and s is a sign or a space.
pub table Field | column: Size | shape: Str     | title: Str {
  number        | 3            | "____9"        | "catalogue number"
  year          | 19           | "_9"           | "epoch's year"
  day           | 21           | "__9.99999999" | "epoch's day"
  first_change  | 34           | "s.99999999"   | "mean motion's first derivative"
  second_change | 45           | "s____9s9"     | "mean motion's second derivative"
  drag          | 54           | "s____9s9"     | "drag term"
  ephemeris     | 63           | "_"            | "ephemeris type"
  set_count     | 65           | "____"         | "set's number"
  inclination   | 9            | "___.9999"     | "inclination"
  node          | 18           | "___.9999"     | "right ascension"
  eccentricity  | 27           | "______9"      | "eccentricity"
  perigee       | 35           | "___.9999"     | "argument of perigee"
  anomaly       | 44           | "___.9999"     | "mean anomaly"
  turns_a_day   | 53           | "_9.99999999"  | "mean motion"
  turn_count    | 64           | "_____"        | "revolution number"
}

pub type Fault =
  | not_utf8
  | not_ascii
  | no_first_line
  | no_beginning
  | missing_after(line: Int)
  | wrong_length(Int)
  | wrong_checksum
  | not_blank(column: Int)
  | unreadable(Field)
  | impossible(Field)
  | other_number(than_line: Int)

pub type Problem = no_sets | damaged(line: Int, Fault)

pub Problem is Shown {
  fn text(self) -> Text {
    :damaged(line, fault) = self else return "there are no element sets"
    reason = match fault {
      :not_utf8 => "it isn't UTF-8"
      :not_ascii => "it has a character that isn't ASCII"
      :no_first_line => "it's a set's second line, and the first is missing"
      :no_beginning => "it's the end of a set whose beginning is lost or damaged, so copy or download the file again"
      :missing_after(previous) => "a line of elements is missing here, after line {previous}"
      :wrong_length(length) => "it has {length} columns, and needs {line_length}"
      :wrong_checksum => "the checksum is wrong"
      :not_blank(column) => "column {column} has to be blank"
      :unreadable(field) => "the {field.title} can't be read"
      :impossible(field) => "the {field.title} is impossible"
      :other_number(first) => "the catalogue number differs from that on line {first}"
    }

    "line {line}: {reason}"
  }
}

// `place` is its line in the file, counting from 1.
type Line { place: Int, text: Text }

pub fn parse(file: [u8]) -> List<ElementSet> {
  lines = filled_lines(file)
  if lines.is_empty() { fail Problem.no_sets }

  var sets = List<ElementSet>(), at = 0
  while at < lines.size {
    var name: Text? = none
    if lines[at].kind() == :name {
      name = lines[at].name()
      at += 1
    }

    sets.push(read_set(name, checked_line(lines, at, :first), checked_line(lines, at + 1, :second)))
    at += 2
  }

  sets
}

fn filled_lines(file: [u8]) -> List<Line> {
  var lines = List<Line>()
  for at, bytes in file.split('\n').list() {
    var text: Str = bytes.utf8() else fail Problem.damaged(at + 1, :not_utf8)

    // Each download that was joined into the file may have brought one, even if it was empty.
    while text.strip_prefix(byte_order_mark) is some(rest) { text = rest }
    if not text.is_blank() {
      lines.push(Line { place: at + 1, text: text.replace("\r", "").trim_end() })
    }
  }

  lines
}

// A scrap is a second line whose beginning is lost or damaged.
type Kind = name | first | second | scrap

// What's left of a line of elements mustn't pass for the name of the set after it.
fn Line.kind(self) -> Kind {
  (label, rest) = @text.cut(' ')
  could_be_elements = rest is some(fields)
    and (@text.char_count() > longest_standard_name
      or catalogue_number(fields.first_bytes(5)) is not none)
  match label {
    "1" if could_be_elements => :first
    "2" if could_be_elements => :second
    else => if @ends_like_second_line() { :scrap } else { :name }
  }
}

// That's in the mean motion's point and decimals, the revolution number and the checksum.
fn Line.ends_like_second_line(self) -> Bool {
  (_, some(end)) = @text.bytes.cut_last('.') else return false
  end.size == 14
    and end[..8].all(byte => byte.is_digit())
    and end[8..].all(byte => byte.is_digit() or byte == ' ')
}

fn Line.name(self) -> Text? {
  if @text == "0" { return none }
  printf.replace_control_chars(@text.trim_prefix("0 ").trim())
}

// Returns a catalogue number as five characters, however many leading zeros it was given.
pub fn catalogue_number(text: Str) -> Text? {
  if text.size == 5 and text[0].is_letter() {
    return if text.bytes[1..].all(byte => byte.is_digit()) { text.upper_ascii() } else { none }
  }

  number = try text.parse_digits(10)
  if number <= 99_999 { number.zero_pad(5) } else { none }
}

fn checked_line(lines: [Line], at: Int, kind: Kind) -> Line {
  if at == lines.size {
    last = lines[at - 1].place
    fail Problem.damaged(last + 1, :missing_after(last))
  }

  line = lines[at]
  if line.kind() == :scrap { fail line.problem(:no_beginning) }
  if line.kind() == :second and kind == :first { fail line.problem(:no_first_line) }
  if line.kind() != kind { fail line.problem(:missing_after(lines[at - 1].place)) }
  if not line.text.is_ascii() { fail line.problem(:not_ascii) }
  if line.text.size != line_length { fail line.problem(:wrong_length(line.text.size)) }

  sum = line.text.bytes[..line_length - 1].sum(byte => checksum_weight(byte))
  if Int(line.text[line_length - 1]) != Int('0') + sum % 10 { fail line.problem(:wrong_checksum) }

  blanks: List<Int> = if kind == :first {
    [9, 18, 33, 44, 53, 62, 64]
  } else {
    [8, 17, 26, 34, 43, 52]
  }

  for column in blanks {
    if line.text[column - 1] != ' ' { fail line.problem(:not_blank(column)) }
  }

  line
}

fn checksum_weight(byte: u8) -> Int {
  if byte == '-' { 1 } else if byte.is_digit() { Int(byte - '0') } else { 0 }
}

fn Line.problem(self, fault: Fault) -> Problem { :damaged(@place, fault) }

fn read_set(take name: Text?, first: Line, second: Line) -> ElementSet {
  number = first.number()
  if second.number() != number { fail second.problem(:other_number(first.place)) }

  // SGP4 doesn't use these, but a fault in one shows that the file is damaged.
  for field in [Field.first_change, :ephemeris, :set_count] { _ = first.digits(field) }
  if not first.cell(:second_change).is_blank() { _ = first.digits(:second_change) }
  _ = second.digits(:turn_count)

  turns_a_day = F64(second.digits(:turns_a_day)) / 1e8
  if turns_a_day == 0.0 { fail second.problem(:impossible(:turns_a_day)) }

  ElementSet {
    number,
    name,
    epoch: first.epoch(),
    drag: first.drag(),
    inclination: second.angle(:inclination, 180.0),
    node: second.angle(:node, 360.0),
    eccentricity: F64(second.digits(:eccentricity)) / 1e7,
    perigee: second.angle(:perigee, 360.0),
    anomaly: second.angle(:anomaly, 360.0),
    turns_a_day,
  }
}

fn Line.cell(self, field: Field) -> Str {
  @text[field.column - 1..field.column - 1 + field.shape.size]
}

// Returns the field's digits as one whole number, without its point and its signs.
fn Line.digits(self, field: Field) -> Int {
  var number = 0, has_begun = false
  for at, byte in @cell(field).bytes {
    shape = field.shape[at]
    fits = match shape {
      '9' => byte.is_digit()
      '_' => byte.is_digit() or (byte == ' ' and not has_begun)
      's' => byte is ' ' | '+' | '-' or (byte == '0' and at == 0)
      else => byte == shape
    }

    if not fits { fail @problem(:unreadable(field)) }
    if byte.is_digit() {
      number = 10 * number + Int(byte - '0')
      has_begun = true
    }
  }

  number
}

fn Line.number(self) -> Text {
  catalogue_number(@cell(:number).trim_start()) else fail @problem(:unreadable(:number))
}

fn Line.angle(self, field: Field, largest: F64) -> F64 {
  degrees = F64(@digits(field)) / 1e4
  if degrees > largest { fail @problem(:impossible(field)) }
  degrees
}

// The day's last digit is worth exactly 864 microseconds, so nothing is rounded.
fn Line.epoch(self) -> Moment {
  short_year = @digits(:year)
  year = short_year + if short_year >= 57 { 1900 } else { 2000 }
  new_year = time.Date.of(year, 1, 1) else panic("the year has two digits")
  epoch = new_year.start_of_day() + 864us * (@digits(:day) - 100_000_000)
  if time.date(epoch).year != year { fail @problem(:impossible(:day)) }
  epoch
}

// -12345-3 stands for -0.12345 times 10 to the power of -3.
fn Line.drag(self) -> F64 {
  (cell, digits) = (@cell(:drag), @digits(:drag))
  power = if cell[6] == '-' { -(digits % 10) } else { digits % 10 }
  size = F64(digits / 10) / 1e5 * 10.0.powi(power)
  if cell[0] == '-' { -size } else { size }
}
