# passcards

Makes pointing cards for following a satellite with a hand-turned antenna. Give it a circular
orbit, a starting time, your location and your skyline. It lists every pass, and saves an SVG card
for each one that stays above the skyline for long enough. A card has a compass disc with minute
marks and the blocked stretches, a pointing table, and a small map of the ground below.

## Running it

    stet build
    tmp/main --altitude 550 --inclination 97.6 --node 93 --phase 20 \
      --start 2027-01-07T22:30:00+03:00 --span 24h \
      --latitude -1.2795 --longitude 36.8165 --height 1680 \
      --skyline examples/nairobi-roof.csv --min-clear 2m --out cards

That prints:

    Date        Rise      Set          Peak  Length  Clear  Blocked  Unbroken  Card
    2027-01-07  23:53:51  00:05:33+1d   37°   702 s  379 s    323 s     249 s  1
    2027-01-08  10:19:23  10:27:21       6°   478 s   51 s    427 s      29 s  none
    2027-01-08  11:51:55  12:03:35      35°   700 s  534 s    166 s     301 s  2
    2027-01-08  22:16:18  22:23:50       5°   452 s   77 s    375 s      77 s  none

    2 cards from 4 passes. A card needs 120 s clear without a break. Times are UTC+03:00.

Open cards/pass-2027-01-07-235351.svg in a browser, or print it to fit A4 on its side. Hold the
disc flat, like a compass, with N to the north.

- `--node` is the right ascension of the orbit's ascending node, and `--phase` is how far past that
  node the satellite is at the start. `--help` lists every option.
- Times are shown with the offset that `--start` has. `+1d` means the day after the rise.
- If your compass doesn't point to true north, give `--declination`, with east positive. The
  skyline, the disc and the table then all go by the compass.
- Without `--out`, the passes are only listed. A folder that already has cards is refused, unless
  you add `--replace`, which deletes the files that are named like cards.
- It exits with 2 if it refuses what it was given, and with 3 if it couldn't write its output.

## Measuring a skyline
Turn clockwise once, starting anywhere, and write the compass bearing and the protractor's
elevation of each corner in a CSV file. The skyline runs straight from each reading to the next,
and from the last back to the first. For a wall, write two readings at the same bearing. A name
is optional, and is for what stands between that reading and the next.

    bearing,elevation,name
    22,5,
    22,27,Library
    51,29,Library
    51,6,

The example in examples/ is made up, so measure your own.

## What's proved, and what's tested
The geometry says whether the satellite is below the horizon, blocked or clear in each second.
Given those answers, it's proved that:
- A search that isn't refused finds every pass, once and in time order. Each is whole, from horizon
  to horizon, so neither midnight nor an end of the search cuts it.
- A pass's clear and blocked stretches match those answers in every second, and its clear and
  blocked seconds add up exactly to its length.
- A pass is chosen for a card if, and only if, it stays clear for the required time without a
  break. The chosen passes stay in time order, and no card is drawn for any other pass.

It's also proved that the command removes no file unless you give `--replace`.

The rest is only tested: the geometry itself, reading the skyline, when a search is refused,
what's printed and drawn, that each chosen pass is saved, and which files `--replace`
deletes. test/cross_check.py compares the list, the tables and the minute marks with a separate
model, on 40 random surveys. Nothing has been compared with a real satellite. The ranges of the
options and the readings are checked as they're read.

The orbit is an ideal circle, with no drag, drift or refraction, so it's for rehearsal. The map's
coasts were sketched by hand.
