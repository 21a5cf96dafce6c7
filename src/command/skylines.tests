// Reading a skyline's file, and refusing a bad one.
import server/scenarios { CommandResult, write_file }
import ../main {
  eastward, in_nairobi, late_evening, on_equator, passcards, polar, refusal, saved_card, tank,
  two_hours, with_tool,
}
import ../shapes

const from_the_roof = "{polar} {in_nairobi} {late_evening} --skyline roof.csv"

fn card_with_tank(skyline: Str) -> Text {
  write_file("roof.csv", skyline)
  expect passcards("{from_the_roof} --span 3h --out cards --replace") == CommandResult {
    stdout: """
      Date        Rise      Set          Peak  Length  Clear  Blocked  Unbroken  Card
      2027-01-07  23:53:51  00:05:33+1d   37°   702 s  560 s    142 s     306 s  1

      1 card from 1 pass. A card needs 120 s clear without a break. Times are UTC+03:00.

      """,
  }

  saved_card("2027-01-07-235351")
}

fn expect_the_tank_to_be_read(skyline: Str) {
  svg = card_with_tank(skyline)
  expect shapes.find(svg, "text", "landmark").map(label => label.words) == ["Water tank"]
  expect svg == card_with_tank("bearing,elevation,name\n{tank}")
}

fn refusal_of(skyline: Str) -> Text {
  write_file("roof.csv", skyline)
  refusal("{from_the_roof} --span 3h")
}

test "capitals in the header give the same list and the same card" with scenarios {
  header = each("bearing,elevation,Name", "Bearing,Elevation,Name", "Bearing,ELEVATION,Name")
  with_tool(() => expect_the_tank_to_be_read("{header}\n{tank}"))
}

test "a row with no name needn't have its last comma" with scenarios {
  with_tool(
    () => expect_the_tank_to_be_read(
      "bearing,elevation,name\n262,4\n262,36,Water tank\n274,36,Water tank\n274,5\n"
    )
  )
}

test "a name may be quoted within its line, and may have digits" with scenarios {
  with_tool(() => {
    write_file(
      "roof.csv",
      "bearing,elevation,name\n0,4\n240,4,5B\n240.5,50,\"Tower, \"\"old\"\"\"\n290.5,50,Block 5\n291,4\n",
    )
    expect passcards("{from_the_roof} --span 24h --out cards") == CommandResult {
      stdout: """
        Date        Rise      Set          Peak  Length  Clear  Blocked  Unbroken  Card
        2027-01-07  23:53:51  00:05:33+1d   37°   702 s  495 s    207 s     261 s  1
        2027-01-08  10:19:23  10:27:21       6°   478 s  265 s    213 s     265 s  2
        2027-01-08  11:51:55  12:03:35      35°   700 s  480 s    220 s     273 s  3
        2027-01-08  22:16:18  22:23:50       5°   452 s  212 s    240 s     212 s  4

        4 cards from 4 passes. A card needs 120 s clear without a break. Times are UTC+03:00.

        """,
    }
  })
}

test "a spreadsheet's file is read, with its mark, its blank line and its notes" with scenarios {
  with_tool(() => {
    write_file(
      "roof.csv",
      "\u{feff}Note,NAME,Elevation,Note, bearing\r\n12,,4,,0\r\n\r\n,,4,7,240\r\n,\"Mast, east\",60,,240\r\nx,,4,y,240\r\n",
    )
    expect passcards("{from_the_roof} --span 24h --out cards") == CommandResult {
      stdout: """
        Date        Rise      Set          Peak  Length  Clear  Blocked  Unbroken  Card
        2027-01-07  23:53:51  00:05:33+1d   37°   702 s  581 s    121 s     321 s  1
        2027-01-08  10:19:23  10:27:21       6°   478 s  265 s    213 s     265 s  2
        2027-01-08  11:51:55  12:03:35      35°   700 s  577 s    123 s     371 s  3
        2027-01-08  22:16:18  22:23:50       5°   452 s  212 s    240 s     212 s  4

        4 cards from 4 passes. A card needs 120 s clear without a break. Times are UTC+03:00.

        """,
    }

    for stamp in ["2027-01-07-235351", "2027-01-08-115155"] {
      expect saved_card(stamp).contains("blocked for 1 s by Mast, east")
    }
  })
}

test "a bad skyline is reported with its file and line" with scenarios {
  given = "{eastward} {on_equator} {two_hours}"
  with_tool(() => {
    write_file("steep.csv", "bearing,elevation\n0,95\n")
    expect refusal("{given} --skyline x.csv") == "passcards: x.csv: no such file or folder\n"
    expect refusal("{given} --skyline steep.csv")
      == "passcards: steep.csv: elevation: has to be from 0 to 90, on line 2\n"
  })
}

test "two columns that spell elevation are refused" with scenarios {
  with_tool(() => {
    expect refusal_of("bearing,elevation,Elevation\n262,4,9\n262,36,9\n274,36,9\n274,5,9\n")
      == "passcards: roof.csv: two columns have the same name, on line 1\n"
  })
}

test "any other short row is refused, with its line" with scenarios {
  (skyline, line) = each(
    ("bearing,elevation,name\n262,4\n262,36,Water tank\n274\n274,5\n", 4),
    ("bearing,name,elevation\n262,,4\n262,36\n274,Water tank,36\n274,,5\n", 3),
  )
  with_tool(() => {
    expect refusal_of(skyline)
      == "passcards: roof.csv: a row has a different number of cells than the header, on line {line}\n"
  })
}

test "ditto marks are refused, and don't swallow the readings between them" with scenarios {
  (skyline, line) = each(
    (
      "bearing,elevation,name\n0,4,\n22,5,\n22,8,Hall\n51,8,\"\n51,4,\n240,4,\n240,50,Tower\n290,50,\"\n290,4,\n",
      5,
    ),
    (
      "bearing,elevation,name,tool\n0,4,,protractor\n22,5,,\"\n240,4,,\n240,50,Tower,\n290,50,,\"\n290,4,,\n",
      3,
    ),
  )
  with_tool(() => {
    expect refusal_of(skyline)
      == "passcards: roof.csv: a quote mark on line {line} opens a cell that doesn't end on that line. Keep each cell on one line, and write out what a ditto mark stands for\n"
  })
}

test "a decimal comma is refused, and doesn't turn an elevation into a name" with scenarios {
  with_tool(() => {
    expect refusal_of("bearing,elevation,name\n0,4\n240,4\n240,5,50\n290,5,50\n291,4\n")
      == "passcards: roof.csv: name: can't be just a number, so write decimals with a point (240.5, not 240,5) or add a word to the name, on line 4\n"
  })
}
