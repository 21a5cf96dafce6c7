// Following a satellite by its element sets.
import server/scenarios { CommandResult, read_file, write_file }
import ../main {
  campus, day_from_six, first_card, follow, in_nairobi, nairobi_roof, refusal, saved_card,
  with_tool,
}
import ../sample_sets { jiwe, kipepeo, twiga, vanguard }
import ../shapes { headlines }

const example_set: Str = embed "../../examples/kipepeo.tle"

const padding = "             "

const download = """
  0 KIPEPEO-1{padding}
  1 99001U 26001A   26360.53412763  .00002000  00000+0  45000-3 0  9999
  2 99001  97.4123  80.4070 0013412 159.9466 193.6346 15.19221428 12344
  0 RELAY    {padding}
  1 99003U 26001A   27007.25000000  .00002000  00000+0  00000+0 0  9993
  2 99003   0.0312  88.1000 0002100 190.2000  11.3000  1.00270000 12346
  0 KIPEPEO-1{padding}
  1 99001U 26001A   27006.53412763  .00002000  00000+0  45000-3 0  9997
  2 99001  97.4123  91.2045 0013412 121.5530 238.7021 15.19431276 12348
  0 TWIGA    {padding}
  1 A0002U 26001A   27007.10000000  .00002000  00000+0  31000-3 0  9996
  2 A0002  51.6402 201.3377 0006120  40.1000 320.0500 15.50210044 12341
  0 KIPEPEO-1{padding}
  1 99001U 26001A   27025.53412763  .00002000  00000+0  45000-3 0  9998
  2 99001  97.4123 109.8547 0013412  55.2368 140.3935 15.19793741 12343

  """

const damaged = "TWIGA\n{twiga}\nKIPEPEO-1\n{kipepeo.replace("97.4123", "97.4128")}"

test "a named set gives its list and its cards" with scenarios {
  with_tool(() => {
    expect follow("KIPEPEO-1\n{kipepeo}", day_from_six) == CommandResult {
      stdout: """
        KIPEPEO-1 (99001), elements of 2027-01-06T15:49:08+03:00.

        Date        Rise      Set       Peak  Length  Clear  Blocked  Unbroken  Card
        2027-01-07  23:19:46  23:31:18   62°   692 s  409 s    283 s     346 s  1
        2027-01-08  00:57:06  01:01:07    1°   241 s    0 s    241 s       0 s  none
        2027-01-08  11:11:48  11:23:08   46°   680 s  264 s    416 s     135 s  2
        2027-01-08  12:48:15  12:53:56    3°   341 s    0 s    341 s       0 s  none

        2 cards from 4 passes. A card needs 120 s clear without a break. Times are UTC+03:00.

        """,
    }

    expect headlines(saved_card("2027-01-07-231946")) == ["KIPEPEO-1 (99001)"]
  })
}

test "the README's set gives its list" with scenarios {
  with_tool(() => {
    expect follow(example_set, day_from_six, readings: nairobi_roof) == CommandResult {
      stdout: """
        KIPEPEO-1 (99001), elements of 2027-01-06T15:49:08+03:00.

        Date        Rise      Set       Peak  Length  Clear  Blocked  Unbroken  Card
        2027-01-07  23:19:46  23:31:18   62°   692 s  399 s    293 s     346 s  1
        2027-01-08  00:57:06  01:01:07    1°   241 s    0 s    241 s       0 s  none
        2027-01-08  11:11:48  11:23:08   46°   680 s  218 s    462 s     135 s  2
        2027-01-08  12:48:15  12:53:56    3°   341 s    0 s    341 s       0 s  none

        2 cards from 4 passes. A card needs 120 s clear without a break. Times are UTC+03:00.

        """,
    }
  })
}

test "an oval orbit is followed, by its number" with scenarios {
  sets = "TWIGA\n{twiga}VANGUARD 1\n{vanguard}"
  with_tool(() => {
    expect follow(sets, "--satellite 5 --start 2000-06-28T00:00:00+03:00 --span 12h")
      == CommandResult {
        stdout: """
          VANGUARD 1 (00005), elements of 2000-06-27T21:50:19+03:00.

          Date        Rise      Set       Peak  Length  Clear  Blocked  Unbroken  Card
          2000-06-28  02:01:34  02:07:25    2°   351 s    0 s    351 s       0 s  none
          2000-06-28  04:19:48  04:34:30   40°   882 s  620 s    262 s     361 s  1
          2000-06-28  06:40:30  06:58:25   25°  1075 s  627 s    448 s     627 s  2
          2000-06-28  09:04:34  09:24:54    9°  1220 s  755 s    465 s     755 s  3
          2000-06-28  11:29:26  12:03:23   13°  2037 s  858 s   1179 s     788 s  4

          4 cards from 5 passes. A card needs 120 s clear without a break. Times are UTC+03:00.

          """,
      }
  })
}

test "the nearest set serves, and passes over 7 days from it are marked" with scenarios {
  with_tool(() => {
    expect follow(download, "--satellite kipepeo-1 --start 2027-01-13T06:00:00+03:00 --span 24h")
      == CommandResult {
        stdout: """
          KIPEPEO-1 (99001), elements of 2027-01-06T15:49:08+03:00.

          Date        Rise      Set       Peak  Length  Clear  Blocked  Unbroken  Card
          2027-01-13  11:18:33  11:30:01   62°   688 s  426 s    262 s     178 s  1
          2027-01-13  12:56:03  12:59:44    1°   221 s    0 s    221 s       0 s  none
          2027-01-13  23:09:21  23:20:38   40°   677 s  368 s    309 s     209 s  2
          2027-01-14  00:45:17  00:51:53    4°   396 s   15 s    381 s      15 s  none

          2 cards from 4 passes. A card needs 120 s clear without a break. Times are UTC+03:00.
          Passes over 7 days from the epoch, which may be mistimed: 2.

          """,
      }

    expect headlines(saved_card("2027-01-13-111833")) == ["KIPEPEO-1 (99001)"]
    expect headlines(saved_card("2027-01-13-230921"))
      == ["KIPEPEO-1 (99001)", "Over 7 days from the epoch: may be mistimed"]
  })
}

test "a search that starts in the middle of a pass gives that pass the same card" with scenarios {
  sets = "{kipepeo}\n".replace("\n", "\r\n")
  with_tool(() => {
    expect follow(sets, "--start 2027-01-08T11:16:00+03:00 --span 1h") == CommandResult {
      stdout: """
        Satellite 99001, elements of 2027-01-06T15:49:08+03:00.

        Date        Rise      Set       Peak  Length  Clear  Blocked  Unbroken  Card
        2027-01-08  11:11:48  11:23:08   46°   680 s  264 s    416 s     135 s  1

        1 card from 1 pass. A card needs 120 s clear without a break. Times are UTC+03:00.

        """,
    }

    alone = saved_card("2027-01-08-111148")
    expect follow(sets, "{day_from_six} --replace").exit_code == 0
    expect saved_card("2027-01-08-111148") == alone.replace("Card 1 of 1", "Card 2 of 2")
  })
}

test "two joined downloads, each with a byte-order mark, give what they do alone" with scenarios {
  (first, second, wanted) =
    each(("TWIGA\n{twiga}", "KIPEPEO-1\n{kipepeo}", "KIPEPEO-1"), ("{twiga}", "{kipepeo}", "99001"))
  with_tool(() => {
    joined = follow("\u{feff}{first}\u{feff}{second}", "{day_from_six} --satellite {wanted}")
    expect joined.exit_code == 0 and joined == follow(second, "{day_from_six} --replace")
  })
}

test "a set that's refused leaves no list, and no change to the folder" with scenarios {
  six = "2027-01-07T18:00:00+03:00"
  (sets, start, more, words) = each(
    (damaged, six, "--satellite TWIGA", "orbit.tle: line 7: the checksum is wrong"),
    ("KIPEPEO-1\n{kipepeo}", "2027-02-04T18:00:00+03:00", "", "30 days"),
    ("JIWE\n{jiwe}", "2027-01-24T18:00:00+03:00", "", "JIWE (99004) has come down"),
    ("KIPEPEO-1\n{kipepeo}", six, "--node 0", "--node"),
    (kipepeo, six, "--phase 0", "--phase"),
    (kipepeo, six, "--altitude 550", "--altitude"),
    (kipepeo, six, "--inclination 97", "--inclination"),
    (kipepeo, "2026-12-07T00:00:00Z", "", "30 days"),
    ("\n", six, "", "orbit.tle: there are no element sets"),
    (download, six, "", "choose one with --satellite"),
    (download, six, "--satellite KIPEPEO", "--satellite KIPEPEO isn't"),
    (download, six, "--satellite relay", "225 minutes"),
  )
  with_tool(() => {
    write_file(first_card, "old")
    result = follow(sets, "--start {start} --span 24h --replace {more}")
    expect (result.exit_code, result.stdout) == (2, "") and result.stderr.contains(words)
    expect read_file(first_card) == "old"
  })
}

test "a file of sets that's missing leaves no list, and no change to the folder" with scenarios {
  with_tool(() => {
    write_file("roof.csv", campus)
    write_file(first_card, "old")
    expect refusal(
      "--tle lost.tle {in_nairobi} {day_from_six} --skyline roof.csv --out cards --replace"
    ).contains("lost.tle: no such file")
    expect read_file(first_card) == "old"
  })
}

test "a file of sets that has lost its beginning is refused" with scenarios {
  sets = """
     99001  97.4123  91.2045 0013412 121.5530 238.7021 15.19431276 12348
    1 99001U 26001A   26360.53412763  .00002000  00000+0  45000-3 0  9999
    2 99001  97.4123  80.4070 0013412 159.9466 193.6346 15.19221428 12344

    """
  with_tool(() => {
    expect follow(sets, day_from_six) == CommandResult {
      exit_code: 2,
      stderr: "passcards: orbit.tle: line 1: it's the end of a set whose beginning is lost or damaged, so copy or download the file again\n",
    }
  })
}

// By test/sgp4_model.py, it goes under 100 km at 00:32:54, over this place.
test "a satellite that comes down during a pass is refused, though the search ends first"
    with scenarios {
  last_minute = "--start 2027-01-18T00:31:00Z --span 1m"
  below_its_fall = "--latitude 48.7 --longitude -116.1 --height 1680"
  with_tool(() => {
    write_file(first_card, "old")
    expect follow(jiwe, "{last_minute} --replace", place: below_its_fall) == CommandResult {
      exit_code: 2,
      stderr: "passcards: Satellite 99004 has come down: at 2027-01-18T00:32:54+00:00, SGP4 fails or puts it under 100 km\n",
    }

    expect read_file(first_card) == "old"
    expect follow(jiwe, "{last_minute} --replace").exit_code == 0
  })
}
