// Saving cards, and what becomes of their folder.
import server/scenarios { CommandResult, check_concurrent, read_file, set_disk_fault, write_file }
import ../main {
  day_from_six, eastward, first_card, follow, in_nairobi, late_evening, nairobi_roof, on_equator,
  overhead, passcards, refusal, saved_card, second_card, with_tool,
}
import ../sample_sets { kipepeo }
import ../shapes

test "only a usable pass is saved, and midnight doesn't split its card" with scenarios {
  with_tool(() => {
    expect passcards("{overhead} --min-clear 483s --out cards").exit_code == 0
    expect read_file(second_card) is none
    svg = saved_card("2027-01-06-235349")
    for words in [
      "Wednesday 2027-01-06, 23:53:49 to 00:06:12+1d",
      "483 s clear + 260 s blocked = 743 s",
      "Card 1 of 1",
      ">23:59:00<",
      ">00:01:00+1d<",
      "blocked for 260 s by Library",
    ] {
      expect svg.contains(words)
    }
  })
}

test "cards are numbered in time order" with scenarios {
  with_tool(() => {
    expect passcards("{overhead} --out cards").exit_code == 0
    expect read_file(first_card)?.contains("Card 1 of 2") == true
    expect read_file(second_card)?.contains("Card 2 of 2") == true
  })
}

test "a table of 28 rows is all on its card" with scenarios {
  circle = "--altitude 1400 --inclination 51.6"
  with_tool(() => {
    write_file("roof.csv", nairobi_roof)
    expect passcards("{circle} {in_nairobi} {late_evening} --skyline roof.csv --out cards")
      == CommandResult {
        stdout: """
          Date        Rise      Set       Peak  Length   Clear  Blocked  Unbroken  Card
          2027-01-08  03:00:22  03:15:59    9°   937 s   314 s    623 s     293 s  1
          2027-01-08  04:56:22  05:19:24   70°  1382 s  1118 s    264 s    1118 s  2
          2027-01-08  06:57:28  07:17:14   20°  1186 s   723 s    463 s     581 s  3
          2027-01-08  15:18:43  15:37:49   18°  1146 s   397 s    749 s     250 s  4
          2027-01-08  17:16:15  17:39:22   78°  1387 s   918 s    469 s     918 s  5
          2027-01-08  19:19:03  19:35:47   11°  1004 s   424 s    580 s     251 s  6

          6 cards from 6 passes. A card needs 120 s clear without a break. Times are UTC+03:00.

          """,
      }

    svg = saved_card("2027-01-08-151843")
    expect shapes.find(svg, "g", "row")[1..].size == 28
    shapes.expect_table_to_fit(svg)
  })
}

test "earlier cards are kept unless --replace is given" with scenarios {
  with_tool(() => {
    expect passcards("{overhead} --out cards").exit_code == 0
    before = read_file(first_card)
    expect refusal("{overhead} --out cards --min-clear 483s").contains("Add --replace")
    expect read_file(first_card) == before and read_file(second_card) is not none
  })
}

test "--replace leaves no stale card, and deletes nothing else" with scenarios {
  others = ["cards/notes.txt", "cards/pass-photo.svg", "{second_card}.bak"]
  with_tool(() => {
    expect passcards("{overhead} --out cards").exit_code == 0
    for path in others { write_file(path, "mine") }
    expect passcards("{overhead} --out cards --min-clear 483s --replace").exit_code == 0
    expect read_file(first_card)?.contains("Card 1 of 1") == true
    expect read_file(second_card) is none
    for path in others { expect read_file(path) == "mine" }
  })
}

test "a pass that falls a second short loses its card, but only to --replace" with scenarios {
  sets = "KIPEPEO-1\n{kipepeo}"
  paths = ["cards/pass-2027-01-07-231946.svg", "cards/pass-2027-01-08-111148.svg"]
  with_tool(() => {
    expect follow(sets, "{day_from_six} --min-clear 135s") == CommandResult {
      stdout: """
        KIPEPEO-1 (99001), elements of 2027-01-06T15:49:08+03:00.

        Date        Rise      Set       Peak  Length  Clear  Blocked  Unbroken  Card
        2027-01-07  23:19:46  23:31:18   62°   692 s  409 s    283 s     346 s  1
        2027-01-08  00:57:06  01:01:07    1°   241 s    0 s    241 s       0 s  none
        2027-01-08  11:11:48  11:23:08   46°   680 s  264 s    416 s     135 s  2
        2027-01-08  12:48:15  12:53:56    3°   341 s    0 s    341 s       0 s  none

        2 cards from 4 passes. A card needs 135 s clear without a break. Times are UTC+03:00.

        """,
    }

    both = paths.filter_map(path => read_file(path))
    refused = follow(sets, "{day_from_six} --min-clear 136s")
    expect (refused.exit_code, refused.stdout) == (2, "") and refused.stderr.contains("--replace")
    expect both.size == 2 and paths.filter_map(path => read_file(path)) == both

    expect follow(sets, "{day_from_six} --min-clear 136s --replace") == CommandResult {
      stdout: """
        KIPEPEO-1 (99001), elements of 2027-01-06T15:49:08+03:00.

        Date        Rise      Set       Peak  Length  Clear  Blocked  Unbroken  Card
        2027-01-07  23:19:46  23:31:18   62°   692 s  409 s    283 s     346 s  1
        2027-01-08  00:57:06  01:01:07    1°   241 s    0 s    241 s       0 s  none
        2027-01-08  11:11:48  11:23:08   46°   680 s  264 s    416 s     135 s  none
        2027-01-08  12:48:15  12:53:56    3°   341 s    0 s    341 s       0 s  none

        1 card from 4 passes. A card needs 136 s clear without a break. Times are UTC+03:00.

        """,
    }

    expect paths.filter(path => read_file(path) is not none) == paths[..1]
  })
}

test "a folder that can't be made is reported" with scenarios {
  with_tool(() => {
    result = passcards("{overhead} --out east.csv")
    expect (result.exit_code, result.stdout) == (3, "")
    expect result.stderr.starts_with("passcards: east.csv: ")
  })
}

test "a card that can't be saved is reported, and no list promises it" with scenarios {
  with_tool(() => {
    set_disk_fault(each(:full, :error))
    result = passcards("{overhead} --out cards")
    expect (result.exit_code, result.stdout) == (3, "")
  })
}

test "two runs at once don't mix their cards" with scenarios {
  one_pass = "{eastward} {on_equator} --start 2027-01-07T00:00:00Z --span 1m --skyline east.csv"
  with_tool(
    () => check_concurrent(
      "{one_pass} --out cards --replace",
      "{one_pass} --phase 2 --out cards {each("--replace", "")}",
    )
  )
}

// The new run's cards have other names, so old ones that were left behind would show.
test "a run that's interrupted leaves no mixture, and no part of a card" with scenarios {
  new_cards = ["cards/pass-2027-01-06-235316.svg", "cards/pass-2027-01-07-013433.svg"]
  with_tool(() => {
    expect passcards("{overhead} --out cards").exit_code == 0
    var exit_code = 0
    simulate(() => {
      exit_code = passcards("{overhead} --phase 2 --out cards --replace").exit_code
    })

    old_left = [first_card, second_card].count(path => read_file(path) is not none)
    saved = new_cards.filter_map(path => read_file(path))
    expect old_left == 0 or saved.is_empty()
    expect saved.all(svg => svg.ends_with("</svg>\n"))
    if exit_code == 0 { expect (old_left, saved.size) == (0, 2) }
  })
}
