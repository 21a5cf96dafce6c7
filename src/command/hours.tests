// Keeping a search to some hours of each day.
import server/scenarios { CommandResult, read_file, write_file }
import ../main {
  campus, day_from_six, eastward, first_card, follow, hovering, in_nairobi, on_equator, overhead,
  passcards, saved_card, second_card, two_hours, with_tool,
}
import ../sample_sets { jiwe, kipepeo }

test "only the passes within --hours are listed, and their cards are numbered from 1"
    with scenarios {
  search = "--start 2027-01-07T18:00:00+03:00 --span 48h --hours 08:00-18:00"
  with_tool(() => {
    expect follow("KIPEPEO-1\n{kipepeo}", search) == CommandResult {
      stdout: """
        KIPEPEO-1 (99001), elements of 2027-01-06T15:49:08+03:00.

        Date        Rise      Set       Peak  Length  Clear  Blocked  Unbroken  Card
        2027-01-08  11:11:48  11:23:08   46°   680 s  264 s    416 s     135 s  1
        2027-01-08  12:48:15  12:53:56    3°   341 s    0 s    341 s       0 s  none
        2027-01-09  10:54:47  11:05:30   24°   643 s  248 s    395 s     248 s  2
        2027-01-09  12:29:31  12:38:03    9°   512 s  253 s    259 s     184 s  3

        3 cards from 4 passes. A card needs 120 s clear without a break. Times are UTC+03:00.
        Only 08:00 to 18:00 each day was searched.

        """,
    }

    for index, stamp in ["2027-01-08-111148", "2027-01-09-105447", "2027-01-09-122931"] {
      expect saved_card(stamp).contains(">Card {index + 1} of 3<")
    }

    expect read_file("cards/pass-2027-01-07-231946.svg") is none
  })
}

test "a circle's hours can run overnight" with scenarios {
  circle = "--altitude 600 --inclination 35 --node 90"
  search = "--start 2027-01-07T12:00:00+03:00 --span 24h --hours 19:30-06:15"
  with_tool(() => {
    write_file("roof.csv", campus)
    expect passcards("{circle} {in_nairobi} {search} --skyline roof.csv --out cards")
      == CommandResult {
        stdout: """
          Date        Rise      Set       Peak  Length  Clear  Blocked  Unbroken  Card
          2027-01-07  21:28:20  21:39:22   12°   662 s  244 s    418 s     170 s  1
          2027-01-07  23:09:24  23:22:59   89°   815 s  634 s    181 s     634 s  2
          2027-01-08  00:52:59  01:03:58   12°   659 s  462 s    197 s     462 s  3

          3 cards from 3 passes. A card needs 120 s clear without a break. Times are UTC+03:00.
          Only 19:30 to 06:15 each day was searched.

          """,
      }
  })
}

test "the hours are in the start's offset, and may end at 24:00" with scenarios {
  search = "--start 2027-01-07T15:00:00Z --span 24h --hours 18:00-24:00"
  with_tool(() => {
    expect follow("KIPEPEO-1\n{kipepeo}", search) == CommandResult {
      stdout: """
        KIPEPEO-1 (99001), elements of 2027-01-06T12:49:08+00:00.

        Date        Rise      Set       Peak  Length  Clear  Blocked  Unbroken  Card
        2027-01-07  20:19:46  20:31:18   62°   692 s  409 s    283 s     346 s  1
        2027-01-07  21:57:06  22:01:07    1°   241 s    0 s    241 s       0 s  none

        1 card from 2 passes. A card needs 120 s clear without a break. Times are UTC.
        Only 18:00 to 24:00 each day was searched.

        """,
    }
  })
}

test "a search that starts during the hours doesn't go back to their beginning" with scenarios {
  search = "--start 2027-01-08T12:00:00+03:00 --span 12h --hours 08:00-18:00"
  with_tool(() => {
    expect follow("KIPEPEO-1\n{kipepeo}", search) == CommandResult {
      stdout: """
        KIPEPEO-1 (99001), elements of 2027-01-06T15:49:08+03:00.

        Date        Rise      Set       Peak  Length  Clear  Blocked  Unbroken  Card
        2027-01-08  12:48:15  12:53:56    3°   341 s    0 s    341 s       0 s  none

        0 cards from 1 pass. A card needs 120 s clear without a break. Times are UTC+03:00.
        Only 08:00 to 18:00 each day was searched.

        """,
    }
  })
}

// The pass is from 23:53:49 to 00:06:12, and is blocked from 00:01:52.
test "a pass that's partly within the hours has the same row and the same card" with scenarios {
  hours = each("08:00-23:54", "00:06-01:00", "00:01-00:02", "00:02-00:01")
  search = "--start 2027-01-06T23:50:00Z --span 1h"
  one_pass =
    "{eastward} --phase -38.049 {on_equator} {search} --skyline east.csv --out cards --replace"
  with_tool(() => {
    list = passcards(one_pass).stdout
    whole = saved_card("2027-01-06-235349")
    expect passcards("{one_pass} --hours {hours}").stdout
      == "{list}Only {hours.replace("-", " to ")} each day was searched.\n"
    expect saved_card("2027-01-06-235349") == whole
  })
}

test "passes that are under way as the hours begin and end are both kept" with scenarios {
  with_tool(() => {
    expect follow("KIPEPEO-1\n{kipepeo}", "{day_from_six} --hours 11:23-23:20") == CommandResult {
      stdout: """
        KIPEPEO-1 (99001), elements of 2027-01-06T15:49:08+03:00.

        Date        Rise      Set       Peak  Length  Clear  Blocked  Unbroken  Card
        2027-01-07  23:19:46  23:31:18   62°   692 s  409 s    283 s     346 s  1
        2027-01-08  11:11:48  11:23:08   46°   680 s  264 s    416 s     135 s  2
        2027-01-08  12:48:15  12:53:56    3°   341 s    0 s    341 s       0 s  none

        2 cards from 3 passes. A card needs 120 s clear without a break. Times are UTC+03:00.
        Only 11:23 to 23:20 each day was searched.

        """,
    }
  })
}

test "only the passes within the hours are counted as mistimed" with scenarios {
  search = "--start 2027-01-13T06:00:00+03:00 --span 48h --hours 08:00-18:00"
  with_tool(() => {
    expect follow("KIPEPEO-1\n{kipepeo}", search) == CommandResult {
      stdout: """
        KIPEPEO-1 (99001), elements of 2027-01-06T15:49:08+03:00.

        Date        Rise      Set       Peak  Length  Clear  Blocked  Unbroken  Card
        2027-01-13  11:18:33  11:30:01   62°   688 s  426 s    262 s     178 s  1
        2027-01-13  12:56:03  12:59:44    1°   221 s    0 s    221 s       0 s  none
        2027-01-14  11:01:21  11:12:23   30°   662 s  249 s    413 s     199 s  2
        2027-01-14  12:36:40  12:44:20    6°   460 s  162 s    298 s     135 s  3

        3 cards from 4 passes. A card needs 120 s clear without a break. Times are UTC+03:00.
        Only 08:00 to 18:00 each day was searched.
        Passes over 7 days from the epoch, which may be mistimed: 2.

        """,
    }
  })
}

test "the hours may have no pass" with scenarios {
  search = "--start 2027-01-07T18:00:00+03:00 --span 48h --hours 14:00-17:00"
  with_tool(() => {
    expect follow("KIPEPEO-1\n{kipepeo}", search) == CommandResult {
      stdout: """
        KIPEPEO-1 (99001), elements of 2027-01-06T15:49:08+03:00.

        The satellite doesn't rise in that time.
        Only 14:00 to 17:00 each day was searched.

        """,
    }
  })
}

test "--replace leaves no card from outside the hours" with scenarios {
  with_tool(() => {
    expect passcards("{overhead} --out cards").exit_code == 0
    expect passcards("{overhead} --out cards --replace --hours 01:00-02:00").exit_code == 0
    expect read_file(first_card) is none
    expect read_file(second_card)?.contains("Card 1 of 1") == true
  })
}

test "hours that are equal or impossible are refused" with scenarios {
  hours = each("08:00-08:00", "08:00-17:60", "24:00-06:00", "8-18")
  with_tool(() => {
    write_file(first_card, "old")
    result = follow("KIPEPEO-1\n{kipepeo}", "{day_from_six} --replace --hours {hours}")
    expect (result.exit_code, result.stdout) == (2, "")
    expect result.stderr.lines()[0].contains("--hours")
    expect read_file(first_card) == "old"
  })
}

test "a run is still refused when the reason lies outside the hours" with scenarios {
  falling = "--tle orbit.tle --skyline roof.csv --out cards"
  below_its_fall = "--latitude 48.7 --longitude -116.1 --height 1680"
  with_tool(() => {
    write_file(first_card, "old")
    write_file("orbit.tle", jiwe)
    write_file("roof.csv", campus)
    (arguments, words) = each(
      ("{hovering} {on_equator} {two_hours} --skyline east.csv", "no whole pass"),
      ("{overhead} --out cards", "Add --replace"),
      ("{falling} {in_nairobi} --start 2027-02-05T12:00:00Z --span 1h", "30 days"),
      ("{falling} {in_nairobi} --start 2027-01-17T08:00:00Z --span 20h", "come down"),
      ("{falling} {below_its_fall} --start 2027-01-18T00:31:00Z --span 1m", "come down"),
    )
    result = passcards("{arguments} --hours 08:00-10:00")
    expect result == passcards(arguments)
    expect (result.exit_code, result.stdout) == (2, "") and result.stderr.contains(words)
    expect read_file(first_card) == "old"
  })
}

test "--help describes --hours" with scenarios {
  with_tool(() => {
    expect passcards("--help").stdout.contains("--hours HH:MM-HH:MM    search only these hours")
  })
}
