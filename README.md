# passcards

Makes pointing cards for following a satellite with a hand-turned antenna. Give it a circular
orbit or a two-line element set, a starting time, your location and your skyline. It lists every
pass, and saves an SVG card for each one that stays above the skyline for long enough. A card has a
compass disc with minute marks and the blocked stretches, a pointing table, and a small map of the
ground below.

## Running it

    stet build
    tmp/main --altitude 550 --inclination 97.6 --node 93 --phase 20 \
      --start 2027-01-07T22:30:00+03:00 --span 24h \
      --latitude -1.2795 --longitude 36.8165 --height 1680 \
      --skyline examples/nairobi-roof.csv --min-clear 2m --out cards

That prints:

    Date        Rise      Set          Peak  Length  Clear  Blocked  Unbroken  Card
    2027-01-07  23:53:51  00:05:33+1d   37°   702 s  379 s    323 s     249 s  1
    2027-01-08  10:19:23  10:27:21       6°   478 s   51 s    427 s      29 s  none
    2027-01-08  11:51:55  12:03:35      35°   700 s  534 s    166 s     301 s  2
    2027-01-08  22:16:18  22:23:50       5°   452 s   77 s    375 s      77 s  none

    2 cards from 4 passes. A card needs 120 s clear without a break. Times are UTC+03:00.

Open cards/pass-2027-01-07-235351.svg in a browser. Hold the disc flat, like a compass, with N to
the north.

With the browser's print settings untouched, a card comes out whole on one A4 sheet on its side,
with at least 10 mm blank at each edge. It's scaled evenly, so the disc stays round. A card with a
long table shrinks to fit too, however long the table is, so a very long one has small type.

- `--node` is the right ascension of the orbit's ascending node, and `--phase` is how far past that
  node the satellite is at the start. `--help` lists every option.
- Times are shown with the offset that `--start` has. `+1d` means the day after the rise.
- If your compass doesn't point to true north, give `--declination`, with east positive. The
  skyline, the disc and the table then all go by the compass.
- Without `--out`, the passes are only listed. A folder that already has cards is refused, unless
  you add `--replace`, which deletes the files that are named like cards.
- An option that's given twice takes its last value.
- It exits with 2 if it refuses what it was given, and with 3 if it couldn't write its output.

## Keeping to the roof's hours
Add `--hours 08:00-18:00` to search only those hours of each day, for a circle or an element set.
`--start` and `--span` still say when the search begins and ends.

- The hours are in the offset of `--start`. They include the first time, and stop just before the
  second. If the second is the earlier, they run overnight, as in `19:30-06:15`.
- Each time is HH:MM, from 00:00 to 23:59, and the second may also be 24:00. They can't be equal.
- A pass at another time of day gets no row and no card. Cards are numbered from 1 with no gaps, and
  every count is of just what's listed. The list says "Only 08:00 to 18:00 each day was searched."
- A pass that's under way as the hours begin or end is kept whole, and all of its clear time counts.
  So a card's clear stretch may lie partly or wholly outside `--hours`.
- A run that's refused without `--hours` is refused with it too.

## Following a real satellite
Give `--tle FILE` in place of `--altitude`, `--inclination`, `--node` and `--phase`. The file has
one or more sets, as downloaded, each with or without a name line. This one, examples/kipepeo.tle,
is made up:

    KIPEPEO-1
    1 99001U 26001A   27006.53412763  .00002000  00000+0  45000-3 0  9997
    2 99001  97.4123  91.2045 0013412 121.5530 238.7021 15.19431276 12348

To follow it:

    tmp/main --tle examples/kipepeo.tle --start 2027-01-07T18:00:00+03:00 --span 24h \
      --latitude -1.2795 --longitude 36.8165 --height 1680 \
      --skyline examples/nairobi-roof.csv --out cards --replace

That prints:

    KIPEPEO-1 (99001), elements of 2027-01-06T15:49:08+03:00.

    Date        Rise      Set       Peak  Length  Clear  Blocked  Unbroken  Card
    2027-01-07  23:19:46  23:31:18   62°   692 s  399 s    293 s     346 s  1
    2027-01-08  00:57:06  01:01:07    1°   241 s    0 s    241 s       0 s  none
    2027-01-08  11:11:48  11:23:08   46°   680 s  218 s    462 s     135 s  2
    2027-01-08  12:48:15  12:53:56    3°   341 s    0 s    341 s       0 s  none

    2 cards from 4 passes. A card needs 120 s clear without a break. Times are UTC+03:00.

- If the file has several catalogue numbers, choose one with `--satellite`. It takes a whole name in
  any capitals, or a number with or without its leading zeros, and has to match just one.
- Of that number's sets, the one whose epoch is nearest `--start` serves the whole search. Ties go
  to the later epoch, and then to the last in the file.
- Each card has the satellite in its heading, and the epoch in its small print. A pass that rises
  over 7 days from the epoch may be mistimed. Its card says so, and the list's last line counts such
  passes, so download a newer set.
- Downloads can be joined into one file. A byte-order mark at the start of any line is ignored.
- Damage to any set refuses the whole file, and you're told its line. That includes a scrap that
  ends as a second line does, in a point, eight digits and six more digits or blanks. But a shorter
  scrap, a damaged name or two swapped digits can go unnoticed.
- A set's ephemeris type is ignored, so every set is followed by SGP4, whatever it was fitted for.
- A run is refused if the period is 225 minutes or more, or if either end of the search is over 30
  days from the epoch. It's also refused if the satellite has come down, which means that SGP4
  fails or puts it under 100 km, between the epoch and either end of the search, or during a pass.

**How accurate it is.** The satellite moves by near-Earth SGP4 (the 2006 revision, with WGS 72).
- That meets the owner's two check positions, 3 and 10 days from their epochs, to the metre that
  they were given to. It meets eight positions from the 2006 paper's tests to a centimetre, but
  those were written down from memory. They're within a day of their epochs.
- Lists and cards agree with a second SGP4 in Python, up to 30 days to either side. It has the same
  author, so the two could share a mistake. No published SGP4 program was run beside them.
- Nothing was checked against a real satellite in the sky, so it's unknown here how fast a set goes
  stale. A low satellite can be mistimed within 7 days, and a set knows of no later manoeuvre.
- The Earth turns evenly by UTC, with no wobble of its pole, and the air bends no signal. The errors
  from that weren't measured.

## Measuring a skyline
Turn clockwise once, starting anywhere, and write the compass bearing and the protractor's
elevation of each corner in a CSV file. The skyline runs straight from each reading to the next,
and from the last back to the first. For a wall, write two readings at the same bearing. A name
is optional, and is for what stands between that reading and the next.

    bearing,elevation,name
    22,5
    22,27,Library
    51,29,Library
    51,6

Touching the skyline counts as blocked. A bearing within a millionth of a degree of a reading's
counts as exactly on it, so a satellite that sets along a wall's edge is behind the wall.

Coming within a thousandth of a degree of the zenith counts as crossing it. That takes the satellite
behind every reading of 90°, whatever its bearing, as behind a thin mast, and the card names them. A
lower reading to either side of the track doesn't block the crossing.

The three columns can be in any order, and their headings in any mix of capitals and small letters.
A file that has one of them twice is refused. Other columns are ignored, even if they share a
heading. Where name is the last column and there are no others, a row with no name can leave off
its last comma. Any other row with too few or too many cells is refused, and you're told its line.

A cell may be quoted, as in `"Hall, east"`, but it has to end on the line where it begins, even if
it's a heading. So a ditto mark (`"`) is refused, with its line.

Write decimals with a point. A name that's only digits, with or without one point, is refused, since
that's what a decimal comma leaves, as in `240,5,50`. `Block 5` and `5B` are names. A decimal comma
can still go unnoticed in a file with other columns, if its row also leaves off a cell.

A skyline that's cut short, or a lone building that's measured anticlockwise, can't be told from a
true one. So compare the disc with the view.

The example in examples/ is made up, so measure your own.

## What's proved, and what's tested
The geometry is only tested. It says where the satellite is in each second, what its compass bearing
is after `--declination`, and whether it's below the horizon. Given those answers, these things are
proved.

**The search**
- It's for the circle, latitude, longitude and declination that you gave. That it uses your height
  and your skyline file is only tested.
- It covers just the time that you asked for, and finds every pass, once and in time order. Each is
  whole, from horizon to horizon, so neither midnight nor an end of the search cuts it.
- It's refused as having no whole pass if, and only if, the satellite stays up for over 7 days
  beyond one end. A set's own limits are checked before that.
- Each second of a pass is recorded as clear or blocked, just as the skyline's rules below judge it.
  The clear and blocked seconds add up exactly to the pass's length.
- A listed pass is chosen for a card if, and only if, it stays clear for `--min-clear` without a
  break. That time may be partly or wholly outside the search and its hours.

**The hours**
- With `--hours`, a pass that was found is kept if, and only if, one of its seconds is in both the
  search and those hours, by the offset of `--start`. It's kept unchanged, and in order. Without
  `--hours`, every pass is kept. The list and the cards are both made from just the kept passes.
- A pass that breaks a set's limits stops the run, even if it's outside the hours. That `--hours`
  lifts no other refusal is only tested.
- Reading the two times, and the list's line about them, are only tested.

**Element sets**
- The search follows the set that was chosen, from the file that you named, and only after the
  whole file was accepted. Reading its numbers and finding its faults are only tested.
- A set is chosen if, and only if, just one catalogue number matches. It's that number's nearest to
  `--start`, with ties settled as above. Whether a name or a number matches is only tested.
- Nothing is listed or saved if either end of the search is over 30 days from the epoch.
- The same goes if the period is too long, or if the satellite is too low in any second of a pass or
  between the epoch and either end. That the limits are 225 minutes and 100 km is only tested.
- A pass counts as one that may be mistimed if, and only if, it rises over 7 days from the epoch.
  That the list and its card then say so is only tested.
- SGP4 is only tested, and so is that a pass is the same whichever search finds it.

**The skyline**
- A second only counts as clear if the satellite is above the skyline at its compass bearing as
  that second begins, or is at the zenith with no reading of 90°.
- A second is also blocked if the satellite slips behind a mast or a corner and is out again by the
  next. It's proved that the search for the corners between two bearings skips none. The rest of that
  is only tested.
- A reading of 90° breaks the clear time wherever the satellite crosses the zenith. With no such
  reading, a crossing that begins clear isn't blocked. Telling that it crosses, to a thousandth of a
  degree, is only tested, and so are the names on the card.
- A second is blocked for no other reason, so no good pass is turned down. That's only tested.
- The skyline's corners are in clockwise order, once around. Between two of them, its height is
  between theirs, to a billionth of a degree. The exception is a bearing within a millionth of a
  degree of a corner's, where it's at least as high as that corner.
- The rest of its shape is only tested: that the corners are your file's readings, that it runs
  straight between them, and that each bearing is looked up at the right place on it.

**The cards and the list**
- A run with `--out` that succeeds has saved each chosen pass once, in time order, numbered from 1
  and under a name of its own, in the folder that you named. No card is saved for any other pass.
  That a valid run does succeed is only tested.
- A row of the list is worked out for each pass, in order, and is given its card's number, or none.
  That the rows are printed, and in that order, is only tested.
- The pointing table's rows are worked out in time order, with one wherever the satellite goes
  behind a building or comes out. Each holds the direction and the sight of its own second.
- These proofs stop before anything is turned into words or shapes.

**Your files**
- A run that refuses its files or its search prints no list, and neither removes a file nor saves
  one. That it exits with 2 and makes no folder is only tested.
- No file is removed unless you give `--replace`. Then only files that are named like cards are
  removed, all before the first new card is saved.
- No card is saved until all the old cards that were found in the folder have been removed, so
  they're never overwritten or mixed in.
- Telling a card by its name is only tested, and so is that two runs at once take turns.

**Only tested** is all that's printed and drawn, so it's tests that show that the picture is safe
to aim by.
- The tests in src/ read the SVG back: the compass, the shaded buildings, the track, its times and
  its arrow, the timeline, the table's words, and the style that tells blocked from clear. They
  check that names fit, by Helvetica's widths, and that all of a table lies on the card, above the
  small print. They also try masts with no width, a failing disk, an interrupted run, and two runs
  at once.
- They read skylines with columns in any order and any capitals, and rows that are too short or too
  long, and check that each number reaches its own column. They try ditto marks, stray quotes and
  decimal commas too.
- They change each byte of a set to every other value, and check that it's refused or gives the same
  elements. They also put scraps of second lines, and byte-order marks, all through a file.
- test/cross_check.py compares the list and each card's heading, table, skyline, tracks and
  timeline with a separate model, on 209 random surveys. The 147 circles go from 100 km to 1.5
  million km high, at any tilt, from pole to pole, with skylines that start anywhere. Twenty run
  along walls' edges and through the zenith. The 62 sets are round, oval or coming down. It needs
  Python 3.10 or later.
- test/hours_check.py runs 151 more surveys with and without `--hours`. It checks the rows that are
  kept against a plain model of the hours, and that a kept card differs only in its number and total.
- test/browser_check.py has Chromium check that every word and shape lies on the card, with tables
  of up to thousands of lines, the longest numbers and names in wide scripts. It prints each card
  too, and measures the sheet, the margins and the scale in the PDF. It's skipped if there's no
  Chromium.
- Nothing has been compared with a real satellite, or tried in another browser or on a printer.

**Checked as it runs** are the ranges of the options and of the readings.

A circle is ideal, with no drag, drift or refraction, so it's for rehearsal. The map's
coasts were sketched by hand. A card can't know the browser's fonts, so it takes any character
beyond ASCII to be about square. A long run of much wider ones in a name, such as Ǆ or ‱, can
overrun the card's edge.
