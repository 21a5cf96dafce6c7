import ./sample_sets { edited, kipepeo, only_set, twiga, vanguard }

fn complaint(file: [u8]) -> Text {
  _ = parse(file) catch e { return "{e}" }
  "accepted"
}

test "each number comes from its own columns" {
  set = only_set("VANGUARD 1\n{vanguard}")
  expect (set.number, set.name) == ("00005", "VANGUARD 1")
  expect (set.inclination, set.node, set.eccentricity) == (34.2682, 348.7242, 0.1859667)
  expect (set.perigee, set.anomaly, set.turns_a_day) == (331.7664, 19.3264, 10.82419157)
  expect set.drag.is_near(2.8098e-5, 1e-18)
  expect set.epoch == Moment.from_seconds(962_131_819) + 733_568us
}

test "the drag term has two signs" {
  (cell, drag) = each(("-11606-4", -1.1606e-5), ("+12000+1", 1.2), (" 50000 0", 0.5))
  expect only_set(edited(kipepeo, " 45000-3", cell)).drag.is_near(drag, 1e-15)
}

test "years run from 1957 to 2056, and only a leap year has a day 366" {
  (cell, date) = each(
    ("57001.0", "1957-01-01"),
    ("99365.9", "1999-12-31"),
    ("00060.0", "2000-02-29"),
    ("56366.9", "2056-12-31"),
    ("27  6.5", "2027-01-06"),
  )
  expect "{time.date(only_set(edited(kipepeo, "27006.5", cell)).epoch)}" == date
}

test "a file is read as it's downloaded" {
  file = "0 KIPEPEO-1   \n\n{kipepeo}{twiga}  \nVanguard 1\n{vanguard.trim()}"
  sets = parse(each("", "\u{feff}") + file.replace("\n", each("\n", "\r\n", "  \r\r\n\n")))
  expect sets.map(set => "{set.number} {set.name else "none"}")
    == ["99001 KIPEPEO-1", "A0002 none", "00005 Vanguard 1"]
}

// These make good files and damaged ones, and both have to stay as they are.
const pieces = [kipepeo, twiga, "TWIGA\n", "0 2 FAST\r\n", "\n", " \r\n", "2 99001\n", "\r"]
type Piece = Int where 0 <= it < 8

test "byte-order marks at the starts of lines never change what a file gives" (
  chosen: List<Piece>,
  marked_lines: List<u8>,
) {
  plain = chosen.map(at => pieces[at]).join("")
  var lines = plain.split('\n').map(line => copy line)
  for at in marked_lines { lines[Int(at) % lines.size].insert(0, "\u{feff}") }

  marked = lines.join("\n")
  expect complaint(marked) == complaint(plain)
  if complaint(plain) == "accepted" { expect parse(marked) == parse(plain) }
}

test "a name may begin with a digit, and can't steer a terminal" {
  (line, name) = each(
    ("1KUNS-PF", "1KUNS-PF"),
    ("2 FAST", "2 FAST"),
    ("0 1 99001", "1 99001"),
    ("007", "007"),
    ("Ngöng\u{1b}[2J", "Ngöng\u{fffd}[2J"),
  )
  expect only_set("{line}\n{kipepeo}").name == name
  expect only_set("0 \n{kipepeo}").name is none
}

test "the forms of older sets are read" {
  (from, to) = each(
    ("00005", "    5"),
    ("58002B", "      "),
    (" .00000023", each("-.00000023", "+.00000023", "0.00000023")),
    (" 00000-0", "        "),
    ("0  475", "      "),
    (" 34.2682", "034.2682"),
  )
  expect only_set(edited(vanguard, from, to)) == only_set(vanguard)
}

expect complaint(each("", " \r\n\n")) == "there are no element sets"

test "a missing line is refused, and the rest isn't joined to another set" {
  [first, second, ..] = kipepeo.lines() else panic("it has two lines")
  missing = "a line of elements is missing here, after line"
  expect complaint("{twiga}NAME\n") == "line 4: {missing} 3"
  expect complaint("NAME\nOTHER\n{twiga}") == "line 2: {missing} 1"
  expect complaint("{twiga}{first}\n") == "line 4: {missing} 3"
  expect complaint("{first}\n\n{each("", "TWIGA\n")}{twiga}") == "line 3: {missing} 1"
  expect complaint("NAME\n{second[..each(4, 20, 69)]}\n{twiga}")
    == "line 2: it's a set's second line, and the first is missing"
  expect complaint("{second[..each(4, 20, 69)]}\n{twiga}").starts_with("line 1: ")
}

test "a damaged line is refused" {
  (from, to, message) = each(
    ("12348", "1234", "line 4: it has 68 columns, and needs 69"),
    ("9997", "9997 7", "line 3: it has 71 columns, and needs 69"),
    ("97.4123", "97.4128", "line 4: the checksum is wrong"),
    ("45000-3", "45000+3", "line 3: the checksum is wrong"),
    ("A   ", "A\u{a0} ", "line 3: it has a character that isn't ASCII"),
    ("2 99001", "2 99010", "line 4: the catalogue number differs from that on line 3"),
    ("0013412 ", "00134120", "line 4: column 34 has to be blank"),
  )
  expect complaint(twiga + kipepeo.replace(from, to)) == message
  expect complaint(concat([twiga, [u8(0xff)], "\n", kipepeo])) == "line 3: it isn't UTF-8"
}

test "a number that's unreadable or impossible is refused, even with the right checksum" {
  (from, to, message) = each(
    ("99001", "9900A", "line 1: the catalogue number can't be read"),
    ("27006", "2x006", "line 1: the epoch's year can't be read"),
    ("27006", each("27000", "27366", "28367"), "line 1: the epoch's day is impossible"),
    (".00002000", ".0000200O", "line 1: the mean motion's first derivative can't be read"),
    ("45000-3", each("450 0-3", "       "), "line 1: the drag term can't be read"),
    (" 97.4123", "180.0001", "line 2: the inclination is impossible"),
    (" 91.2045", "360.0001", "line 2: the right ascension is impossible"),
    ("121.5530", "421.5530", "line 2: the argument of perigee is impossible"),
    ("238.7021", "999.7021", "line 2: the mean anomaly is impossible"),
    ("0013412", "-013412", "line 2: the eccentricity can't be read"),
    ("15.19431276", " 0.00000000", "line 2: the mean motion is impossible"),
  )
  expect complaint(edited(kipepeo, from, to)) == message
}

test "an angle is digits, with its point in the standard column" {
  cell = each(" 9.74123", "-97.4123", "     NaN", "     inf", "  9.7e01", "        ")
  expect complaint(edited(kipepeo, " 97.4123", cell)) == "line 2: the inclination can't be read"
}

test "no change to one byte gives other elements" {
  whole = only_set(vanguard)
  for at in 0..vanguard.size {
    for byte in 0..256 {
      var file = copy vanguard.bytes
      file[at] = u8(byte)
      sets = parse(file) catch _ { continue }
      expect sets == [whole]
    }
  }
}

test "a file that's cut short inside a set is refused" {
  for size in 1..vanguard.size - 1 { expect complaint(twiga + vanguard[..size]) != "accepted" }
}

// The mean motion's point is 15 columns from the end. Vanguard's line has no blank after it.
test "what's left of a second line refuses the file at that line, wherever it stands" {
  second = each(kipepeo, vanguard, edited(kipepeo, " 1234", "     ")).lines()[1]
  (label, ending) = (each("", "0 "), each("\n", "   \r\n"))
  (above, below) = (each("", "NAME\n", twiga), each("", twiga, "TWIGA\n{twiga}"))
  for lost in 0..=second.size - 15 {
    expect complaint("{above}{label}{second[lost..]}{ending}{below}")
      .starts_with("line {above.count("\n") + 1}: ")
  }
}

test "a long name, or one that only nearly ends as a second line does, is still a name" {
  name = each(
    "KIPEPEO-1, THE FIRST SATELLITE THAT THE STUDENTS BUILT, AND ITS LAUNCH ADAPTER",
    "19431276 12348",
    "15,19431276 12348",
    "15.1943127  12348",
    "15.19431276 1234",
    "15.19431276 123488",
    "15.19431276 1234B",
    "Ngöng 431276 123",
  )
  expect only_set("{each("", "0 ")}{name}{each("", " ")}\n{kipepeo}").name == name
}
