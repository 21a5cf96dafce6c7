// These tests run the real main on a simulated machine.
import server/scenarios {
  CommandResult, check_concurrent, read_file, run_command, set_disk_fault, write_file,
}
import ./sample_sets { jiwe, kipepeo, twiga, vanguard }
import ./shapes

// The satellite flies east along the equator, and is overhead at midnight. It comes round again
// every 6,077 seconds. A later option overrides an earlier one.
const overhead = "--altitude 500 --inclination 0 --node 106.336 --latitude 0 --longitude 0 --start 2027-01-07T00:00:00Z --span 2h --skyline east.csv"

fn with_tool(scene: fn()) {
  scenarios.run(
    main,
    autostart: false,
    files: [
      ("east.csv", "bearing,elevation,name\n80,0,\n80,30,Library\n100,30,\n100,0,\n"),
      ("steep.csv", "bearing,elevation\n0,95\n"),
    ],
    scene,
  )
}

fn refusal(arguments: Str) -> Text {
  result = run_command("{overhead} {arguments}")
  expect result.exit_code == 2 and result.stdout == ""
  result.stderr
}

// These times were worked out on paper, as in sky.tests.
test "passes are listed in order, and one that spans midnight is whole" with scenarios {
  with_tool(() => {
    expect run_command("{overhead} --min-clear 483s") == CommandResult {
      stdout: """
        Date        Rise      Set          Peak  Length  Clear  Blocked  Unbroken  Card
        2027-01-06  23:53:49  00:06:12+1d   90°   743 s  483 s    260 s     483 s  1
        2027-01-07  01:35:07  01:47:29      90°   742 s  482 s    260 s     482 s  none

        1 card from 2 passes. A card needs 483 s clear without a break. Times are UTC.

        """,
    }
  })
}

test "the start's offset only changes how times are shown" with scenarios {
  with_tool(() => {
    listing = run_command("{overhead} --start 2027-01-07T03:00:00+03:00").stdout
    expect listing.contains("2027-01-07  02:53:49  03:06:12   90°   743 s")
    expect listing.ends_with("Times are UTC+03:00.\n")
  })
}

// The satellite is 54 degrees up when it gets to the mast, and is past it in under a second.
test "a mast that's passed between two seconds breaks the clear time" with scenarios {
  nairobi = "--altitude 550 --inclination 97.6 --node 93 --phase 20 --start 2027-01-07T23:55:00+03:00 --span 1m --latitude -1.2795 --longitude 36.8165 --height 1680 --skyline mast.csv"
  with_tool(() => {
    far_side = each("240.5", "240")
    write_file("mast.csv", "bearing,elevation\n240,0\n240,60\n{far_side},60\n{far_side},0\n")
    expect run_command("{nairobi} --min-clear 10m").stdout
      .contains("717 s  716 s      1 s     375 s  none")
  })
}

// Each of its four passes rises due east, crosses the zenith and sets due west.
const westward = "--altitude 550 --inclination 180 --start 2027-01-07T00:00:00Z --span 6h --latitude 0 --longitude 0 --skyline roof.csv --out cards"

test "every pass that sets along a wall's edge is blocked by it" with scenarios {
  with_tool(() => {
    write_file("roof.csv", "bearing,elevation,name\n270,0,\n270,40,Wall\n290,40,Wall\n290,0,\n")
    expect run_command(westward) == CommandResult {
      stdout: """
        Date        Rise      Set       Peak  Length  Clear  Blocked  Unbroken  Card
        2027-01-07  00:57:28  01:08:55   90°   687 s  421 s    266 s     421 s  1
        2027-01-07  02:27:09  02:38:36   90°   687 s  420 s    267 s     420 s  2
        2027-01-07  03:56:50  04:08:17   90°   687 s  420 s    267 s     420 s  3
        2027-01-07  05:26:30  05:37:57   90°   687 s  421 s    266 s     421 s  4

        4 cards from 4 passes. A card needs 120 s clear without a break. Times are UTC.

        """,
    }
  })
}

test "every pass through the zenith is broken by a mast of 90 degrees" with scenarios {
  with_tool(() => {
    write_file("roof.csv", "bearing,elevation,name\n10,0,\n10,90,Mast\n30,90,Mast\n30,0,\n")
    expect run_command(westward) == CommandResult {
      stdout: """
        Date        Rise      Set       Peak  Length  Clear  Blocked  Unbroken  Card
        2027-01-07  00:57:28  01:08:55   90°   687 s  686 s      1 s     343 s  1
        2027-01-07  02:27:09  02:38:36   90°   687 s  686 s      1 s     344 s  2
        2027-01-07  03:56:50  04:08:17   90°   687 s  686 s      1 s     344 s  3
        2027-01-07  05:26:30  05:37:57   90°   687 s  686 s      1 s     343 s  4

        4 cards from 4 passes. A card needs 120 s clear without a break. Times are UTC.

        """,
    }

    for rise in ["005728", "022709", "035650", "052630"] {
      expect saved_card("2027-01-07-{rise}").contains("blocked for 1 s by Mast")
    }
  })
}

test "a satellite may never rise, or never set" with scenarios {
  with_tool(() => {
    expect run_command("{overhead} --latitude 60")
      == CommandResult { stdout: "The satellite doesn't rise in that time.\n" }
    expect refusal("--altitude 35786").contains("no whole pass to follow")
  })
}

test "an option that's out of range is named" with scenarios {
  (name, value) = each(
    ("--altitude", "99"),
    ("--altitude", "NaN"),
    ("--altitude", "1e300"),
    ("--inclination", "181"),
    ("--node", "361"),
    ("--phase", "-361"),
    ("--latitude", "-91"),
    ("--longitude", "181"),
    ("--height", "9001"),
    ("--declination", "181"),
    ("--span", "0s"),
    ("--min-clear", "1500ms"),
    ("--start", "2027-01-07T18:00:00"),
  )
  with_tool(() => { expect refusal("{name} {value}").contains(name) })
}

test "the search stays inside the calendar" with scenarios {
  with_tool(() => {
    expect refusal(
      each("--start 9998-12-31T23:00:00Z", "--start 0000-06-01T00:00:00Z", "--span 3000000d")
    ).contains("within the years 1 to 9998")
    expect run_command("{overhead} --start 0001-01-01T00:00:00Z").exit_code == 0
    expect run_command("{overhead} --start 9998-12-31T22:00:00Z").exit_code == 0
  })
}

test "a bad skyline is reported with its file and line" with scenarios {
  with_tool(() => {
    expect refusal("--skyline x.csv") == "passcards: x.csv: no such file or folder\n"
    expect refusal("--skyline steep.csv")
      == "passcards: steep.csv: elevation: has to be from 0 to 90, on line 2\n"
  })
}

const first_card = "cards/pass-2027-01-06-235349.svg"
const second_card = "cards/pass-2027-01-07-013507.svg"

test "only a usable pass is saved, and midnight doesn't split its card" with scenarios {
  with_tool(() => {
    expect run_command("{overhead} --min-clear 483s --out cards").exit_code == 0
    expect read_file(second_card) is none
    svg = read_file(first_card) else panic("there's a card")
    for words in [
      "Wednesday 2027-01-06, 23:53:49 to 00:06:12+1d",
      "483 s clear + 260 s blocked = 743 s",
      "Card 1 of 1",
      ">23:59:00<",
      ">00:01:00+1d<",
      "blocked for 260 s by Library",
    ] {
      expect svg.contains(words)
    }
  })
}

const nairobi_roof: Str = embed "../examples/nairobi-roof.csv"
const polar_orbit = "--altitude 550 --inclination 97.6 --node 93 --phase 20 --span 3h"
const from_the_roof = "--start 2027-01-07T22:30:00+03:00 --latitude -1.2795 --longitude 36.8165 --height 1680 --skyline roof.csv"

test "the README's example gives its list, with or without its rows' last commas" with scenarios {
  with_tool(() => {
    write_file("roof.csv", nairobi_roof.replace(",\n", each(",\n", "\n")))
    expect run_command("{from_the_roof} {polar_orbit} --span 24h --out cards") == CommandResult {
      stdout: """
        Date        Rise      Set          Peak  Length  Clear  Blocked  Unbroken  Card
        2027-01-07  23:53:51  00:05:33+1d   37°   702 s  379 s    323 s     249 s  1
        2027-01-08  10:19:23  10:27:21       6°   478 s   51 s    427 s      29 s  none
        2027-01-08  11:51:55  12:03:35      35°   700 s  534 s    166 s     301 s  2
        2027-01-08  22:16:18  22:23:50       5°   452 s   77 s    375 s      77 s  none

        2 cards from 4 passes. A card needs 120 s clear without a break. Times are UTC+03:00.

        """,
    }
  })
}

test "a table of 28 rows is all on its card" with scenarios {
  with_tool(() => {
    write_file("roof.csv", nairobi_roof)
    expect run_command("{from_the_roof} --altitude 1400 --inclination 51.6 --out cards")
      == CommandResult {
        stdout: """
          Date        Rise      Set       Peak  Length   Clear  Blocked  Unbroken  Card
          2027-01-08  03:00:22  03:15:59    9°   937 s   314 s    623 s     293 s  1
          2027-01-08  04:56:22  05:19:24   70°  1382 s  1118 s    264 s    1118 s  2
          2027-01-08  06:57:28  07:17:14   20°  1186 s   723 s    463 s     581 s  3
          2027-01-08  15:18:43  15:37:49   18°  1146 s   397 s    749 s     250 s  4
          2027-01-08  17:16:15  17:39:22   78°  1387 s   918 s    469 s     918 s  5
          2027-01-08  19:19:03  19:35:47   11°  1004 s   424 s    580 s     251 s  6

          6 cards from 6 passes. A card needs 120 s clear without a break. Times are UTC+03:00.

          """,
      }

    svg = read_file("cards/pass-2027-01-08-151843.svg") else panic("there's a card")
    expect shapes.find(svg, "g", "row")[1..].size == 28
    shapes.expect_table_to_fit(svg)
  })
}

const tank = "262,4,\n262,36,Water tank\n274,36,Water tank\n274,5,\n"

fn card_with_tank(skyline: Str) -> Text {
  write_file("roof.csv", skyline)
  expect run_command("{from_the_roof} {polar_orbit} --out cards --replace") == CommandResult {
    stdout: """
      Date        Rise      Set          Peak  Length  Clear  Blocked  Unbroken  Card
      2027-01-07  23:53:51  00:05:33+1d   37°   702 s  560 s    142 s     306 s  1

      1 card from 1 pass. A card needs 120 s clear without a break. Times are UTC+03:00.

      """,
  }

  read_file("cards/pass-2027-01-07-235351.svg") else panic("there's a card")
}

fn expect_the_tank_to_be_read(skyline: Str) {
  svg = card_with_tank(skyline)
  expect shapes.find(svg, "text", "landmark").map(label => label.words) == ["Water tank"]
  expect svg == card_with_tank("bearing,elevation,name\n{tank}")
}

fn refusal_of(skyline: Str) -> Text {
  write_file("roof.csv", skyline)
  refusal("{from_the_roof} {polar_orbit}")
}

test "capitals in the header give the same list and the same card" with scenarios {
  header = each("bearing,elevation,Name", "Bearing,Elevation,Name", "Bearing,ELEVATION,Name")
  with_tool(() => expect_the_tank_to_be_read("{header}\n{tank}"))
}

test "two columns that spell elevation are refused" with scenarios {
  with_tool(() => {
    expect refusal_of("bearing,elevation,Elevation\n262,4,9\n262,36,9\n274,36,9\n274,5,9\n")
      == "passcards: roof.csv: two columns have the same name, on line 1\n"
  })
}

test "a row with no name needn't have its last comma" with scenarios {
  with_tool(
    () => expect_the_tank_to_be_read(
      "bearing,elevation,name\n262,4\n262,36,Water tank\n274,36,Water tank\n274,5\n"
    )
  )
}

test "any other short row is refused, with its line" with scenarios {
  (skyline, line) = each(
    ("bearing,elevation,name\n262,4\n262,36,Water tank\n274\n274,5\n", 4),
    ("bearing,name,elevation\n262,,4\n262,36\n274,Water tank,36\n274,,5\n", 3),
  )
  with_tool(() => {
    expect refusal_of(skyline)
      == "passcards: roof.csv: a row has a different number of cells than the header, on line {line}\n"
  })
}

test "ditto marks are refused, and don't swallow the readings between them" with scenarios {
  (skyline, line) = each(
    (
      "bearing,elevation,name\n0,4,\n22,5,\n22,8,Hall\n51,8,\"\n51,4,\n240,4,\n240,50,Tower\n290,50,\"\n290,4,\n",
      5,
    ),
    (
      "bearing,elevation,name,tool\n0,4,,protractor\n22,5,,\"\n240,4,,\n240,50,Tower,\n290,50,,\"\n290,4,,\n",
      3,
    ),
  )
  with_tool(() => {
    expect refusal_of(skyline)
      == "passcards: roof.csv: a quote mark on line {line} opens a cell that doesn't end on that line. Keep each cell on one line, and write out what a ditto mark stands for\n"
  })
}

test "a decimal comma is refused, and doesn't turn an elevation into a name" with scenarios {
  with_tool(() => {
    expect refusal_of("bearing,elevation,name\n0,4\n240,4\n240,5,50\n290,5,50\n291,4\n")
      == "passcards: roof.csv: name: can't be just a number, so write decimals with a point (240.5, not 240,5) or add a word to the name, on line 4\n"
  })
}

test "a name may be quoted within its line, and may have digits" with scenarios {
  with_tool(() => {
    write_file(
      "roof.csv",
      "bearing,elevation,name\n0,4\n240,4,5B\n240.5,50,\"Tower, \"\"old\"\"\"\n290.5,50,Block 5\n291,4\n",
    )
    expect run_command("{from_the_roof} {polar_orbit} --span 24h --out cards") == CommandResult {
      stdout: """
        Date        Rise      Set          Peak  Length  Clear  Blocked  Unbroken  Card
        2027-01-07  23:53:51  00:05:33+1d   37°   702 s  495 s    207 s     261 s  1
        2027-01-08  10:19:23  10:27:21       6°   478 s  265 s    213 s     265 s  2
        2027-01-08  11:51:55  12:03:35      35°   700 s  480 s    220 s     273 s  3
        2027-01-08  22:16:18  22:23:50       5°   452 s  212 s    240 s     212 s  4

        4 cards from 4 passes. A card needs 120 s clear without a break. Times are UTC+03:00.

        """,
    }
  })
}

test "cards are numbered in time order" with scenarios {
  with_tool(() => {
    expect run_command("{overhead} --out cards").exit_code == 0
    expect read_file(first_card)?.contains("Card 1 of 2") == true
    expect read_file(second_card)?.contains("Card 2 of 2") == true
  })
}

test "a folder that can't be made is reported" with scenarios {
  with_tool(() => {
    result = run_command("{overhead} --out east.csv")
    expect (result.exit_code, result.stdout) == (3, "")
    expect result.stderr.starts_with("passcards: east.csv: ")
  })
}

test "a card that can't be saved is reported, and no list promises it" with scenarios {
  with_tool(() => {
    set_disk_fault(each(:full, :error))
    result = run_command("{overhead} --out cards")
    expect (result.exit_code, result.stdout) == (3, "")
  })
}

test "earlier cards are kept unless --replace is given" with scenarios {
  with_tool(() => {
    expect run_command("{overhead} --out cards").exit_code == 0
    before = read_file(first_card)
    expect refusal("--out cards --min-clear 483s").contains("Add --replace")
    expect read_file(first_card) == before and read_file(second_card) is not none
  })
}

test "--replace leaves no stale card, and deletes nothing else" with scenarios {
  others = ["cards/notes.txt", "cards/pass-photo.svg", "{second_card}.bak"]
  with_tool(() => {
    expect run_command("{overhead} --out cards").exit_code == 0
    for path in others { write_file(path, "mine") }
    expect run_command("{overhead} --out cards --min-clear 483s --replace").exit_code == 0
    expect read_file(first_card)?.contains("Card 1 of 1") == true
    expect read_file(second_card) is none
    for path in others { expect read_file(path) == "mine" }
  })
}

test "two runs at once don't mix their cards" with scenarios {
  with_tool(
    () => check_concurrent(
      "{overhead} --span 1m --out cards --replace",
      "{overhead} --span 1m --phase 2 --out cards {each("--replace", "")}",
    )
  )
}

// The new run's cards have other names, so old ones that were left behind would show.
test "a run that's interrupted leaves no mixture, and no part of a card" with scenarios {
  new_cards = ["cards/pass-2027-01-06-235316.svg", "cards/pass-2027-01-07-013433.svg"]
  with_tool(() => {
    expect run_command("{overhead} --out cards").exit_code == 0
    var exit_code = 0
    simulate(() => {
      exit_code = run_command("{overhead} --phase 2 --out cards --replace").exit_code
    })

    old_left = [first_card, second_card].count(path => read_file(path) is not none)
    saved = new_cards.filter_map(path => read_file(path))
    expect old_left == 0 or saved.is_empty()
    expect saved.all(svg => svg.ends_with("</svg>\n"))
    if exit_code == 0 { expect (old_left, saved.size) == (0, 2) }
  })
}

const campus = """
  bearing,elevation,name
  0,4,
  22,5,
  22,27,Library
  51,29,Library
  51,6,
  138,6,
  138,48,University tower
  156,48,University tower
  156,11,
  {tank}
  """

const on_campus = "--tle orbit.tle --latitude -1.2795 --longitude 36.8165 --height 1680 --skyline roof.csv --out cards"
const first_evening = "--start 2027-01-07T18:00:00+03:00 --span 24h"

fn follow(sets: Str, arguments: Str) -> CommandResult {
  write_file("roof.csv", campus)
  write_file("orbit.tle", sets)
  run_command("{on_campus} {arguments}")
}

fn saved_card(stamp: Str) -> Text {
  read_file("cards/pass-{stamp}.svg") else panic("there's a card")
}

fn headlines(stamp: Str) -> List<Text> {
  shapes.find(saved_card(stamp), "text", "satellite").map(line => line.words)
}

test "a named set gives its list and its cards" with scenarios {
  with_tool(() => {
    expect follow("KIPEPEO-1\n{kipepeo}", first_evening) == CommandResult {
      stdout: """
        KIPEPEO-1 (99001), elements of 2027-01-06T15:49:08+03:00.

        Date        Rise      Set       Peak  Length  Clear  Blocked  Unbroken  Card
        2027-01-07  23:19:46  23:31:18   62°   692 s  409 s    283 s     346 s  1
        2027-01-08  00:57:06  01:01:07    1°   241 s    0 s    241 s       0 s  none
        2027-01-08  11:11:48  11:23:08   46°   680 s  264 s    416 s     135 s  2
        2027-01-08  12:48:15  12:53:56    3°   341 s    0 s    341 s       0 s  none

        2 cards from 4 passes. A card needs 120 s clear without a break. Times are UTC+03:00.

        """,
    }

    expect headlines("2027-01-07-231946") == ["KIPEPEO-1 (99001)"]
  })
}

test "two joined downloads, each with a byte-order mark, give what they do alone" with scenarios {
  (first, second, wanted) =
    each(("TWIGA\n{twiga}", "KIPEPEO-1\n{kipepeo}", "KIPEPEO-1"), ("{twiga}", "{kipepeo}", "99001"))
  with_tool(() => {
    joined = follow("\u{feff}{first}\u{feff}{second}", "{first_evening} --satellite {wanted}")
    expect joined.exit_code == 0 and joined == follow(second, "{first_evening} --replace")
  })
}

const example_set: Str = embed "../examples/kipepeo.tle"

test "the README's set gives its list" with scenarios {
  with_tool(() => {
    write_file("nairobi.csv", nairobi_roof)
    expect follow(example_set, "{first_evening} --skyline nairobi.csv") == CommandResult {
      stdout: """
        KIPEPEO-1 (99001), elements of 2027-01-06T15:49:08+03:00.

        Date        Rise      Set       Peak  Length  Clear  Blocked  Unbroken  Card
        2027-01-07  23:19:46  23:31:18   62°   692 s  399 s    293 s     346 s  1
        2027-01-08  00:57:06  01:01:07    1°   241 s    0 s    241 s       0 s  none
        2027-01-08  11:11:48  11:23:08   46°   680 s  218 s    462 s     135 s  2
        2027-01-08  12:48:15  12:53:56    3°   341 s    0 s    341 s       0 s  none

        2 cards from 4 passes. A card needs 120 s clear without a break. Times are UTC+03:00.

        """,
    }
  })
}

test "a search that starts in the middle of a pass gives that pass the same card" with scenarios {
  sets = "{kipepeo}\n".replace("\n", "\r\n")
  with_tool(() => {
    expect follow(sets, "--start 2027-01-08T11:16:00+03:00 --span 1h") == CommandResult {
      stdout: """
        Satellite 99001, elements of 2027-01-06T15:49:08+03:00.

        Date        Rise      Set       Peak  Length  Clear  Blocked  Unbroken  Card
        2027-01-08  11:11:48  11:23:08   46°   680 s  264 s    416 s     135 s  1

        1 card from 1 pass. A card needs 120 s clear without a break. Times are UTC+03:00.

        """,
    }

    alone = saved_card("2027-01-08-111148")
    expect follow(sets, "{first_evening} --replace").exit_code == 0
    expect saved_card("2027-01-08-111148") == alone.replace("Card 1 of 1", "Card 2 of 2")
  })
}

const download = """
  0 KIPEPEO-1{padding}
  1 99001U 26001A   26360.53412763  .00002000  00000+0  45000-3 0  9999
  2 99001  97.4123  80.4070 0013412 159.9466 193.6346 15.19221428 12344
  0 RELAY    {padding}
  1 99003U 26001A   27007.25000000  .00002000  00000+0  00000+0 0  9993
  2 99003   0.0312  88.1000 0002100 190.2000  11.3000  1.00270000 12346
  0 KIPEPEO-1{padding}
  1 99001U 26001A   27006.53412763  .00002000  00000+0  45000-3 0  9997
  2 99001  97.4123  91.2045 0013412 121.5530 238.7021 15.19431276 12348
  0 TWIGA    {padding}
  1 A0002U 26001A   27007.10000000  .00002000  00000+0  31000-3 0  9996
  2 A0002  51.6402 201.3377 0006120  40.1000 320.0500 15.50210044 12341
  0 KIPEPEO-1{padding}
  1 99001U 26001A   27025.53412763  .00002000  00000+0  45000-3 0  9998
  2 99001  97.4123 109.8547 0013412  55.2368 140.3935 15.19793741 12343

  """

const padding = "             "

test "the nearest set serves, and passes over 7 days from it are marked" with scenarios {
  with_tool(() => {
    expect follow(download, "--satellite kipepeo-1 --start 2027-01-13T06:00:00+03:00 --span 24h")
      == CommandResult {
        stdout: """
          KIPEPEO-1 (99001), elements of 2027-01-06T15:49:08+03:00.

          Date        Rise      Set       Peak  Length  Clear  Blocked  Unbroken  Card
          2027-01-13  11:18:33  11:30:01   62°   688 s  426 s    262 s     178 s  1
          2027-01-13  12:56:03  12:59:44    1°   221 s    0 s    221 s       0 s  none
          2027-01-13  23:09:21  23:20:38   40°   677 s  368 s    309 s     209 s  2
          2027-01-14  00:45:17  00:51:53    4°   396 s   15 s    381 s      15 s  none

          2 cards from 4 passes. A card needs 120 s clear without a break. Times are UTC+03:00.
          Passes over 7 days from the epoch, which may be mistimed: 2.

          """,
      }

    expect headlines("2027-01-13-111833") == ["KIPEPEO-1 (99001)"]
    expect headlines("2027-01-13-230921")
      == ["KIPEPEO-1 (99001)", "Over 7 days from the epoch: may be mistimed"]
  })
}

test "an oval orbit is followed, by its number" with scenarios {
  sets = "TWIGA\n{twiga}VANGUARD 1\n{vanguard}"
  with_tool(() => {
    expect follow(sets, "--satellite 5 --start 2000-06-28T00:00:00+03:00 --span 12h")
      == CommandResult {
        stdout: """
          VANGUARD 1 (00005), elements of 2000-06-27T21:50:19+03:00.

          Date        Rise      Set       Peak  Length  Clear  Blocked  Unbroken  Card
          2000-06-28  02:01:34  02:07:25    2°   351 s    0 s    351 s       0 s  none
          2000-06-28  04:19:48  04:34:30   40°   882 s  620 s    262 s     361 s  1
          2000-06-28  06:40:30  06:58:25   25°  1075 s  627 s    448 s     627 s  2
          2000-06-28  09:04:34  09:24:54    9°  1220 s  755 s    465 s     755 s  3
          2000-06-28  11:29:26  12:03:23   13°  2037 s  858 s   1179 s     788 s  4

          4 cards from 5 passes. A card needs 120 s clear without a break. Times are UTC+03:00.

          """,
      }
  })
}

const damaged = "TWIGA\n{twiga}\nKIPEPEO-1\n{kipepeo.replace("97.4123", "97.4128")}"

test "a set that's refused leaves no list, and no change to the folder" with scenarios {
  (sets, arguments, words) = each(
    (damaged, "--satellite TWIGA", "orbit.tle: line 7: the checksum is wrong"),
    ("KIPEPEO-1\n{kipepeo}", "--start 2027-02-04T18:00:00+03:00", "30 days"),
    ("JIWE\n{jiwe}", "--start 2027-01-24T18:00:00+03:00", "JIWE (99004) has come down"),
    ("KIPEPEO-1\n{kipepeo}", "--node 0", "--node"),
    (kipepeo, "--phase 0", "--phase"),
    (kipepeo, "--altitude 550", "--altitude"),
    (kipepeo, "--inclination 97", "--inclination"),
    (kipepeo, "--start 2026-12-07T00:00:00Z", "30 days"),
    (kipepeo, "--tle lost.tle", "lost.tle: no such file"),
    ("\n", "", "orbit.tle: there are no element sets"),
    (download, "", "choose one with --satellite"),
    (download, "--satellite KIPEPEO", "--satellite KIPEPEO isn't"),
    (download, "--satellite relay", "225 minutes"),
  )
  with_tool(() => {
    write_file(first_card, "old")
    result = follow(sets, "{first_evening} --replace {arguments}")
    expect (result.exit_code, result.stdout) == (2, "") and result.stderr.contains(words)
    expect read_file(first_card) == "old"
  })
}

test "a file of sets that has lost its beginning is refused" with scenarios {
  sets = """
     99001  97.4123  91.2045 0013412 121.5530 238.7021 15.19431276 12348
    1 99001U 26001A   26360.53412763  .00002000  00000+0  45000-3 0  9999
    2 99001  97.4123  80.4070 0013412 159.9466 193.6346 15.19221428 12344

    """
  with_tool(() => {
    expect follow(sets, first_evening) == CommandResult {
      exit_code: 2,
      stderr: "passcards: orbit.tle: line 1: it's the end of a set whose beginning is lost or damaged, so copy or download the file again\n",
    }
  })
}

// By test/sgp4_model.py, it goes under 100 km at 00:32:54, over this place.
test "a satellite that comes down during a pass is refused, though the search ends first"
    with scenarios {
  last_minute = "--start 2027-01-18T00:31:00Z --span 1m"
  with_tool(() => {
    write_file(first_card, "old")
    expect follow(jiwe, "{last_minute} --latitude 48.7 --longitude -116.1 --replace")
      == CommandResult {
        exit_code: 2,
        stderr: "passcards: Satellite 99004 has come down: at 2027-01-18T00:32:54+00:00, SGP4 fails or puts it under 100 km\n",
      }

    expect read_file(first_card) == "old"
    expect follow(jiwe, "{last_minute} --replace").exit_code == 0
  })
}

test "without --tle, a circle is needed and --satellite is refused" with scenarios {
  with_tool(() => {
    expect refusal("--satellite 5").contains("--satellite needs --tle")
    (given, missing) = each(("--altitude 500", "--inclination"), ("--inclination 0", "--altitude"))
    result = run_command("{from_the_roof} {given}")
    expect result.exit_code == 2 and result.stderr.starts_with("passcards: {missing} is needed")
  })
}

test "only the passes within --hours are listed, and their cards are numbered from 1"
    with scenarios {
  search = "--start 2027-01-07T18:00:00+03:00 --span 48h --hours 08:00-18:00"
  with_tool(() => {
    expect follow("KIPEPEO-1\n{kipepeo}", search) == CommandResult {
      stdout: """
        KIPEPEO-1 (99001), elements of 2027-01-06T15:49:08+03:00.

        Date        Rise      Set       Peak  Length  Clear  Blocked  Unbroken  Card
        2027-01-08  11:11:48  11:23:08   46°   680 s  264 s    416 s     135 s  1
        2027-01-08  12:48:15  12:53:56    3°   341 s    0 s    341 s       0 s  none
        2027-01-09  10:54:47  11:05:30   24°   643 s  248 s    395 s     248 s  2
        2027-01-09  12:29:31  12:38:03    9°   512 s  253 s    259 s     184 s  3

        3 cards from 4 passes. A card needs 120 s clear without a break. Times are UTC+03:00.
        Only 08:00 to 18:00 each day was searched.

        """,
    }

    for index, stamp in ["2027-01-08-111148", "2027-01-09-105447", "2027-01-09-122931"] {
      expect saved_card(stamp).contains(">Card {index + 1} of 3<")
    }

    expect read_file("cards/pass-2027-01-07-231946.svg") is none
  })
}

test "a circle's hours can run overnight" with scenarios {
  circle = "--altitude 600 --inclination 35 --node 90"
  search = "--start 2027-01-07T12:00:00+03:00 --span 24h --hours 19:30-06:15"
  with_tool(() => {
    write_file("roof.csv", campus)
    expect run_command("{from_the_roof} {circle} {search} --out cards") == CommandResult {
      stdout: """
        Date        Rise      Set       Peak  Length  Clear  Blocked  Unbroken  Card
        2027-01-07  21:28:20  21:39:22   12°   662 s  244 s    418 s     170 s  1
        2027-01-07  23:09:24  23:22:59   89°   815 s  634 s    181 s     634 s  2
        2027-01-08  00:52:59  01:03:58   12°   659 s  462 s    197 s     462 s  3

        3 cards from 3 passes. A card needs 120 s clear without a break. Times are UTC+03:00.
        Only 19:30 to 06:15 each day was searched.

        """,
    }
  })
}

test "the hours are in the start's offset, and may end at 24:00" with scenarios {
  search = "--start 2027-01-07T15:00:00Z --span 24h --hours 18:00-24:00"
  with_tool(() => {
    expect follow("KIPEPEO-1\n{kipepeo}", search) == CommandResult {
      stdout: """
        KIPEPEO-1 (99001), elements of 2027-01-06T12:49:08+00:00.

        Date        Rise      Set       Peak  Length  Clear  Blocked  Unbroken  Card
        2027-01-07  20:19:46  20:31:18   62°   692 s  409 s    283 s     346 s  1
        2027-01-07  21:57:06  22:01:07    1°   241 s    0 s    241 s       0 s  none

        1 card from 2 passes. A card needs 120 s clear without a break. Times are UTC.
        Only 18:00 to 24:00 each day was searched.

        """,
    }
  })
}

test "a search that starts during the hours doesn't go back to their beginning" with scenarios {
  search = "--start 2027-01-08T12:00:00+03:00 --span 12h --hours 08:00-18:00"
  with_tool(() => {
    expect follow("KIPEPEO-1\n{kipepeo}", search) == CommandResult {
      stdout: """
        KIPEPEO-1 (99001), elements of 2027-01-06T15:49:08+03:00.

        Date        Rise      Set       Peak  Length  Clear  Blocked  Unbroken  Card
        2027-01-08  12:48:15  12:53:56    3°   341 s    0 s    341 s       0 s  none

        0 cards from 1 pass. A card needs 120 s clear without a break. Times are UTC+03:00.
        Only 08:00 to 18:00 each day was searched.

        """,
    }
  })
}

test "only the passes within the hours are counted as mistimed" with scenarios {
  search = "--start 2027-01-13T06:00:00+03:00 --span 48h --hours 08:00-18:00"
  with_tool(() => {
    expect follow("KIPEPEO-1\n{kipepeo}", search) == CommandResult {
      stdout: """
        KIPEPEO-1 (99001), elements of 2027-01-06T15:49:08+03:00.

        Date        Rise      Set       Peak  Length  Clear  Blocked  Unbroken  Card
        2027-01-13  11:18:33  11:30:01   62°   688 s  426 s    262 s     178 s  1
        2027-01-13  12:56:03  12:59:44    1°   221 s    0 s    221 s       0 s  none
        2027-01-14  11:01:21  11:12:23   30°   662 s  249 s    413 s     199 s  2
        2027-01-14  12:36:40  12:44:20    6°   460 s  162 s    298 s     135 s  3

        3 cards from 4 passes. A card needs 120 s clear without a break. Times are UTC+03:00.
        Only 08:00 to 18:00 each day was searched.
        Passes over 7 days from the epoch, which may be mistimed: 2.

        """,
    }
  })
}

test "the hours may have no pass" with scenarios {
  search = "--start 2027-01-07T18:00:00+03:00 --span 48h --hours 14:00-17:00"
  with_tool(() => {
    expect follow("KIPEPEO-1\n{kipepeo}", search) == CommandResult {
      stdout: """
        KIPEPEO-1 (99001), elements of 2027-01-06T15:49:08+03:00.

        The satellite doesn't rise in that time.
        Only 14:00 to 17:00 each day was searched.

        """,
    }
  })
}

test "hours that are equal or impossible are refused" with scenarios {
  open = each("08:00-08:00", "08:00-17:60", "24:00-06:00", "8-18")
  with_tool(() => {
    write_file(first_card, "old")
    result = follow("KIPEPEO-1\n{kipepeo}", "{first_evening} --replace --hours {open}")
    expect (result.exit_code, result.stdout) == (2, "")
    expect result.stderr.lines()[0].contains("--hours")
    expect read_file(first_card) == "old"
  })
}

// The pass is from 23:53:49 to 00:06:12, and is blocked from 00:01:52.
test "a pass that's partly within the hours has the same row and the same card" with scenarios {
  open = each("08:00-23:54", "00:06-01:00", "00:01-00:02", "00:02-00:01")
  one_pass =
    "{overhead} --start 2027-01-06T23:50:00Z --phase -38.049 --span 1h --out cards --replace"
  with_tool(() => {
    list = run_command(one_pass).stdout
    whole = saved_card("2027-01-06-235349")
    expect run_command("{one_pass} --hours {open}").stdout
      == "{list}Only {open.replace("-", " to ")} each day was searched.\n"
    expect saved_card("2027-01-06-235349") == whole
  })
}

test "a run is still refused when the reason lies outside the hours" with scenarios {
  with_tool(() => {
    write_file(first_card, "old")
    write_file("orbit.tle", jiwe)
    write_file("roof.csv", campus)
    (arguments, words) = each(
      ("{overhead} --altitude 35786", "no whole pass"),
      ("{overhead} --out cards", "Add --replace"),
      ("{on_campus} --start 2027-02-05T12:00:00Z --span 1h", "30 days"),
      ("{on_campus} --start 2027-01-17T08:00:00Z --span 20h", "come down"),
      (
        "{on_campus} --start 2027-01-18T00:31:00Z --span 1m --latitude 48.7 --longitude -116.1",
        "come down",
      ),
    )
    result = run_command("{arguments} --hours 08:00-10:00")
    expect result == run_command(arguments)
    expect (result.exit_code, result.stdout) == (2, "") and result.stderr.contains(words)
    expect read_file(first_card) == "old"
  })
}

test "--replace leaves no card from outside the hours" with scenarios {
  with_tool(() => {
    expect run_command("{overhead} --out cards").exit_code == 0
    expect run_command("{overhead} --out cards --replace --hours 01:00-02:00").exit_code == 0
    expect read_file(first_card) is none
    expect read_file(second_card)?.contains("Card 1 of 1") == true
  })
}

test "--help describes --hours" with scenarios {
  with_tool(() => {
    expect run_command("--help").stdout.contains("--hours HH:MM-HH:MM    search only these hours")
  })
}
