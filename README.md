# passcards

This command makes pointing cards for following a satellite with a hand-turned antenna. You give it
an orbit, a starting time, your location and the skyline around you. It lists every pass, and saves
an SVG card for each one that stays above the skyline for long enough. A card has a compass disc
with minute marks and the blocked stretches, a pointing table, and a small map of the ground below.

## Making your first cards
Build the program, and run it on a circular orbit with the example skyline:

    stet build
    tmp/main --altitude 550 --inclination 97.6 --node 93 --phase 20 \
      --start 2027-01-07T22:30:00+03:00 --span 24h \
      --latitude -1.2795 --longitude 36.8165 --height 1680 \
      --skyline examples/nairobi-roof.csv --min-clear 2m --out cards

That prints:

    Date        Rise      Set          Peak  Length  Clear  Blocked  Unbroken  Card
    2027-01-07  23:53:51  00:05:33+1d   37°   702 s  379 s    323 s     249 s  1
    2027-01-08  10:19:23  10:27:21       6°   478 s   51 s    427 s      29 s  none
    2027-01-08  11:51:55  12:03:35      35°   700 s  534 s    166 s     301 s  2
    2027-01-08  22:16:18  22:23:50       5°   452 s   77 s    375 s      77 s  none

    2 cards from 4 passes. A card needs 120 s clear without a break. Times are UTC+03:00.

Each row is a pass, from horizon to horizon, so its time behind buildings at either end counts as
blocked. Unbroken is its longest clear stretch, and the pass gets a card if that's at least
`--min-clear`, which is 2 minutes by default. Times have the offset of `--start`, and `+1d` means the
day after the rise.

Open cards/pass-2027-01-07-235351.svg in a browser. Hold the disc flat, like a compass, with N to
the north. With the browser's print settings untouched, a card comes out whole on one A4 sheet on
its side, with at least 10 mm blank at each edge. It's scaled evenly, so the disc stays round.

- `--node` is the right ascension of the orbit's ascending node, and `--phase` is how far past that
  node the satellite is at the start. `--help` lists every option.
- If your compass doesn't point to true north, give `--declination`, with east positive. The
  skyline, the disc and the table then all go by the compass.
- A pass that's under way at either end of the search is included whole, so a card can begin before
  `--start`.
- Without `--out`, the passes are only listed. A folder that already has cards is refused, unless
  you add `--replace`, which first deletes the files that are named like cards.
- An option that's given twice takes its last value.
- The command exits with 2 if it refuses what it was given, and with 3 if it couldn't write its
  output.

## Measuring your skyline
Every run needs a skyline. The one in examples/ is made up, so measure your own.

Turn clockwise once, starting anywhere, and write the compass bearing and the protractor's
elevation of each corner in a CSV file. The skyline runs straight from each reading to the next,
and from the last back to the first. For a wall, write two readings at the same bearing. A name
is optional, and is for what stands between that reading and the next.

    bearing,elevation,name
    22,5
    22,27,Library
    51,29,Library
    51,6

Give that file as `--skyline`, and then compare a card's disc with the view. The program can't tell
a skyline that's cut short, or a lone building that's measured anticlockwise, from a true one.

**Writing the file**
- The three columns can be in any order, and their headings in any mix of capitals and small
  letters. A file that has one of them twice is refused. Other columns are ignored, even if they
  share a heading.
- Where name is the last column and there are no others, a row with no name can leave off its last
  comma. Any other row with too few or too many cells is refused, and you're told its line.
- A cell may be quoted, as in `"Hall, east"`, but it has to end on the line where it begins, even if
  it's a heading. So a ditto mark (`"`) is refused, with its line.
- Write decimals with a point. A name that's only digits, with or without one point, is refused,
  since that's what a decimal comma leaves, as in `240,5,50`. `Block 5` and `5B` are names. A decimal
  comma can still go unnoticed in a file with other columns, if its row also leaves off a cell.

**What counts as blocked**
- Touching the skyline counts as blocked. A bearing within a millionth of a degree of a reading's
  counts as exactly on it, so a satellite that sets along a wall's edge is behind the wall.
- If the satellite slips behind a mast or a corner and is out again by the next second, that second
  is blocked, even if the mast has no width.
- Coming within a thousandth of a degree of the zenith, the point straight overhead, counts as
  crossing it. That takes the satellite behind every reading of 90°, whatever its bearing, and the
  card names them. A lower reading to either side of the track doesn't block the crossing.
- Very near the zenith, a pass can lose a second to a reading that it just clears. One that peaks at
  89.9° is blocked for 1 s by a mast of 89.7°.

## Following a real satellite
A real satellite's orbit is published as a two-line element set, which describes it at one moment,
called its epoch. Give `--tle FILE` in place of `--altitude`, `--inclination`, `--node` and
`--phase`. The file has one or more sets, as downloaded, each with or without a name line. This one,
examples/kipepeo.tle, is made up:

    KIPEPEO-1
    1 99001U 26001A   27006.53412763  .00002000  00000+0  45000-3 0  9997
    2 99001  97.4123  91.2045 0013412 121.5530 238.7021 15.19431276 12348

To follow it, run:

    tmp/main --tle examples/kipepeo.tle --start 2027-01-07T18:00:00+03:00 --span 24h \
      --latitude -1.2795 --longitude 36.8165 --height 1680 \
      --skyline examples/nairobi-roof.csv --out cards --replace

That prints:

    KIPEPEO-1 (99001), elements of 2027-01-06T15:49:08+03:00.

    Date        Rise      Set       Peak  Length  Clear  Blocked  Unbroken  Card
    2027-01-07  23:19:46  23:31:18   62°   692 s  399 s    293 s     346 s  1
    2027-01-08  00:57:06  01:01:07    1°   241 s    0 s    241 s       0 s  none
    2027-01-08  11:11:48  11:23:08   46°   680 s  218 s    462 s     135 s  2
    2027-01-08  12:48:15  12:53:56    3°   341 s    0 s    341 s       0 s  none

    2 cards from 4 passes. A card needs 120 s clear without a break. Times are UTC+03:00.

- If the file has several catalogue numbers, choose one with `--satellite`. It takes a whole name in
  any capitals, or a number with or without its leading zeros, and has to match just one.
- Of that number's sets, the one whose epoch is nearest `--start` serves the whole search. Ties go
  to the later epoch, and then to the last in the file.
- Each card has the satellite in its heading, and the epoch in its small print. A pass that rises
  over 7 days from the epoch may be mistimed. Its card says so, and the list's last line counts such
  passes, so download a newer set.
- Downloads can be joined into one file. A byte-order mark at the start of any line is ignored.
- Damage to any set refuses the whole file, and you're told its line. That includes a scrap that
  ends as a second line does, in a point, eight digits and six more digits or blanks. But a shorter
  scrap, a damaged name or two swapped digits can go unnoticed.
- The satellite moves by SGP4, the standard model for such sets, in its near-Earth form (the 2006
  revision, with WGS 72). A set's ephemeris type is ignored, so that holds whatever model it was
  fitted for.
- A run is refused if the period is 225 minutes or more, or if either end of the search is over 30
  days from the epoch. It's also refused if the satellite has come down, which means that SGP4
  fails or puts it under 100 km, between the epoch and either end of the search, or during a pass.

## Searching only some hours of each day
If you can only use the antenna at certain times, add `--hours 08:00-18:00` to either command, with
`--replace` if the folder already has cards. `--start` and `--span` still say when the search begins
and ends.

- The hours are in the offset of `--start`. They include the first time, and stop just before the
  second. If the second is the earlier, they run overnight, as in `19:30-06:15`.
- Each time is HH:MM, from 00:00 to 23:59, and the second may also be 24:00. They can't be equal.
- A pass is listed if one of its seconds is in both the search and the hours. It's kept whole, and
  all of its clear time counts, so a card's clear stretch may lie partly or wholly outside them.
- Any other pass gets no row and no card. Cards are numbered from 1 with no gaps, and every count is
  of just what's listed. The list says "Only 08:00 to 18:00 each day was searched."
- A run that's refused without `--hours` is refused with it too.

## Other limits
- A circular orbit is ideal, with no drag, drift or refraction, so it's for rehearsal.
- Nothing was checked against a real satellite in the sky, so it's unknown here how fast a set goes
  stale. A low satellite can be mistimed within 7 days, and a set knows of no later manoeuvre.
- The Earth turns evenly by UTC, with no wobble of its pole, and the air bends no signal. The errors
  from that weren't measured.
- If the satellite stays up for over 7 days beyond either end of the search, as a geostationary one
  does, the whole search is refused, even if it has other passes that are whole.
- A card shrinks to fit its sheet however long its table is, so a very long one has small type.
- A card can't know the browser's fonts, so it takes any character beyond ASCII to be about square.
  A long run of much wider ones in a name, such as Ǆ or ‱, can overrun the card's edge.
- The map's coasts were sketched by hand.

## What's proved, and what's only tested
The proofs take the geometry as given, and stop before anything is turned into words or shapes.
`stet prove --list-claims` checks and lists them all, and `stet test --scripts` runs the tests.

**These are the main things that are proved.**
- **The search** finds every pass in the time that you asked for, once, whole and in order. Each
  pass's clear and blocked seconds add up to its length.
- **A card** is earned if, and only if, a listed pass stays clear for `--min-clear` without a break.
  A run with `--out` that succeeds has saved just those cards, numbered in time order.
- **A clear second** begins above the skyline, or at the zenith with no reading of 90°. Such a
  reading breaks the clear time at every crossing of the zenith.
- **The pointing table** has a row wherever the satellite goes behind something or comes out. Each
  row has the direction of its own second.
- **The hours** keep a pass, unchanged, if and only if it has a second in both them and the search.
- **The set** that's followed is the nearest to `--start` of the one satellite that matches. Nothing
  is listed or saved if either end of the search is over 30 days from its epoch.
- **Your files** are never removed without `--replace`, and old cards go before any new one is saved.
  A run that refuses its files or its search prints no list, and removes and saves nothing.

**These are only tested,** so it's tests that show that a card is safe to aim by.
- **The geometry** says where the satellite is, how high the skyline is at its bearing, and whether
  it slips behind a corner or crosses the zenith. Lists and cards are compared with a separate
  model in Python, on 209 random surveys, and 151 more are run with and without `--hours`. Those
  runs also check that good input is accepted, and that each pass that the model finds usable gets
  its card.
- **SGP4** meets two reference positions, 3 and 10 days from their epochs, to the metre that they
  were given to. It meets eight from the 2006 paper to a centimetre, but those were written down
  from memory, and are within a day of their epochs. It agrees with a second SGP4 in Python for 30
  days to either side, but that has the same author, so the two could share a mistake. No published
  SGP4 program was run beside them.
- **Reading** options, skylines and sets is tried with odd and damaged input. So are matching a
  satellite's name, the limits of 225 minutes and 100 km, and the exit codes.
- **All that's printed and drawn** is read back by tests. Chromium checks that a card fits on the
  screen and on its sheet, but no other browser or real printer was tried.
- **Saving** is tried with a failing disk, an interrupted run and two runs at once. Telling an old
  card from your other files, by its name, is tested too.

The ranges of the options and of the readings are checked on every run. The test scripts need
Python 3.10 or later, and the browser's is skipped if there's no Chromium.
