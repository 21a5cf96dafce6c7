// The list of a circle's passes, and what blocks them.
import server/scenarios { CommandResult, write_file }
import ../main {
  campus, eastward, hovering, in_nairobi, late_evening, nairobi_roof, on_equator, overhead,
  passcards, polar, refusal, saved_card, two_hours, with_tool,
}

// Each of its passes rises due east, crosses the zenith and sets due west.
const westward = "--altitude 550 --inclination 180 {on_equator} --start 2027-01-07T00:00:00Z --skyline roof.csv --out cards"

test "the README's example gives its list, with or without its rows' last commas" with scenarios {
  with_tool(() => {
    write_file("roof.csv", nairobi_roof.replace(",\n", each(",\n", "\n")))
    search = "{late_evening} --span 24h"
    expect passcards("{polar} {in_nairobi} {search} --skyline roof.csv --out cards")
      == CommandResult {
        stdout: """
          Date        Rise      Set          Peak  Length  Clear  Blocked  Unbroken  Card
          2027-01-07  23:53:51  00:05:33+1d   37°   702 s  379 s    323 s     249 s  1
          2027-01-08  10:19:23  10:27:21       6°   478 s   51 s    427 s      29 s  none
          2027-01-08  11:51:55  12:03:35      35°   700 s  534 s    166 s     301 s  2
          2027-01-08  22:16:18  22:23:50       5°   452 s   77 s    375 s      77 s  none

          2 cards from 4 passes. A card needs 120 s clear without a break. Times are UTC+03:00.

          """,
      }
  })
}

// These times were worked out on paper, as in sky.tests.
test "passes are listed in order, and one that spans midnight is whole" with scenarios {
  with_tool(() => {
    expect passcards("{overhead} --min-clear 483s") == CommandResult {
      stdout: """
        Date        Rise      Set          Peak  Length  Clear  Blocked  Unbroken  Card
        2027-01-06  23:53:49  00:06:12+1d   90°   743 s  483 s    260 s     483 s  1
        2027-01-07  01:35:07  01:47:29      90°   742 s  482 s    260 s     482 s  none

        1 card from 2 passes. A card needs 483 s clear without a break. Times are UTC.

        """,
    }
  })
}

test "the start's offset only changes how times are shown" with scenarios {
  with_tool(() => {
    search = "--start 2027-01-07T03:00:00+03:00 --span 2h"
    listing = passcards("{eastward} {on_equator} {search} --skyline east.csv").stdout
    expect listing.contains("2027-01-07  02:53:49  03:06:12   90°   743 s")
    expect listing.ends_with("Times are UTC+03:00.\n")
  })
}

test "a circle is listed by a compass that's off, in an offset west of UTC" with scenarios {
  search = "--start 2027-01-07T16:00:00-03:30 --span 24h"
  with_tool(() => {
    write_file("roof.csv", campus)
    result =
      passcards("{polar} {in_nairobi} {search} --declination -14 --skyline roof.csv --out cards")
    expect result == CommandResult {
      stdout: """
        Date        Rise      Set       Peak  Length  Clear  Blocked  Unbroken  Card
        2027-01-07  17:23:51  17:35:33   37°   702 s  529 s    173 s     529 s  1
        2027-01-08  03:49:23  03:57:21    6°   478 s   97 s    381 s      97 s  none
        2027-01-08  05:21:55  05:33:35   35°   700 s  516 s    184 s     322 s  2
        2027-01-08  15:46:18  15:53:50    5°   452 s    0 s    452 s       0 s  none

        2 cards from 4 passes. A card needs 120 s clear without a break. Times are UTC-03:30.

        """,
    }
  })
}

test "a satellite may never rise, or never set" with scenarios {
  with_tool(() => {
    expect passcards("{eastward} --latitude 60 --longitude 0 {two_hours} --skyline east.csv")
      == CommandResult { stdout: "The satellite doesn't rise in that time.\n" }
    expect refusal("{hovering} {on_equator} {two_hours} --skyline east.csv")
      .contains("no whole pass to follow")
  })
}

test "a satellite that never sets is refused, with cards asked for too" with scenarios {
  circle = "--altitude 35786 --inclination 0 --node 106"
  search = "--start 2027-01-07T00:00:00Z --span 3h"
  with_tool(() => {
    write_file("roof.csv", campus)
    expect refusal("{circle} {on_equator} {search} --skyline roof.csv --out cards")
      .contains("no whole pass")
  })
}

// The satellite is 54 degrees up when it gets to the mast, and is past it in under a second.
test "a mast that's passed between two seconds breaks the clear time" with scenarios {
  search = "--start 2027-01-07T23:55:00+03:00 --span 1m"
  with_tool(() => {
    far_side = each("240.5", "240")
    write_file("mast.csv", "bearing,elevation\n240,0\n240,60\n{far_side},60\n{far_side},0\n")
    expect passcards("{polar} {in_nairobi} {search} --skyline mast.csv --min-clear 10m").stdout
      .contains("717 s  716 s      1 s     375 s  none")
  })
}

test "every pass that sets along a wall's edge is blocked by it" with scenarios {
  with_tool(() => {
    write_file("roof.csv", "bearing,elevation,name\n270,0,\n270,40,Wall\n290,40,Wall\n290,0,\n")
    expect passcards("{westward} --span 6h") == CommandResult {
      stdout: """
        Date        Rise      Set       Peak  Length  Clear  Blocked  Unbroken  Card
        2027-01-07  00:57:28  01:08:55   90°   687 s  421 s    266 s     421 s  1
        2027-01-07  02:27:09  02:38:36   90°   687 s  420 s    267 s     420 s  2
        2027-01-07  03:56:50  04:08:17   90°   687 s  420 s    267 s     420 s  3
        2027-01-07  05:26:30  05:37:57   90°   687 s  421 s    266 s     421 s  4

        4 cards from 4 passes. A card needs 120 s clear without a break. Times are UTC.

        """,
    }
  })
}

test "every pass through the zenith is broken by a mast of 90 degrees" with scenarios {
  with_tool(() => {
    write_file("roof.csv", "bearing,elevation,name\n10,0,\n10,90,Mast\n30,90,Mast\n30,0,\n")
    expect passcards("{westward} --span 6h") == CommandResult {
      stdout: """
        Date        Rise      Set       Peak  Length  Clear  Blocked  Unbroken  Card
        2027-01-07  00:57:28  01:08:55   90°   687 s  686 s      1 s     343 s  1
        2027-01-07  02:27:09  02:38:36   90°   687 s  686 s      1 s     344 s  2
        2027-01-07  03:56:50  04:08:17   90°   687 s  686 s      1 s     344 s  3
        2027-01-07  05:26:30  05:37:57   90°   687 s  686 s      1 s     343 s  4

        4 cards from 4 passes. A card needs 120 s clear without a break. Times are UTC.

        """,
    }

    for rise in ["005728", "022709", "035650", "052630"] {
      expect saved_card("2027-01-07-{rise}").contains("blocked for 1 s by Mast")
    }
  })
}

test "a spire at the zenith is named before the wall that comes after it" with scenarios {
  readings = "20,0,\n20,90,Spire\n20,0,\n260,0,\n260,89.99,Wall\n280,89.99,\n280,0,\n"
  with_tool(() => {
    write_file("roof.csv", "bearing,elevation,name\n{readings}")
    expect passcards("{westward} --span 3h") == CommandResult {
      stdout: """
        Date        Rise      Set       Peak  Length  Clear  Blocked  Unbroken  Card
        2027-01-07  00:57:28  01:08:55   90°   687 s  344 s    343 s     344 s  1
        2027-01-07  02:27:09  02:38:36   90°   687 s  343 s    344 s     343 s  2

        2 cards from 2 passes. A card needs 120 s clear without a break. Times are UTC.

        """,
    }

    for rise in ["005728", "022709"] {
      expect saved_card("2027-01-07-{rise}").contains("Spire, Wall")
    }
  })
}
