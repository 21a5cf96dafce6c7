# Notes

## Open questions about the spec
None.

## Rules that must always hold
1. A pass gets a card if, and only if, it stays above the skyline for the required time.
2. Cards come in time order, with the numbers that the list gives them. No pass is lost or appears
   twice.
3. A pass is never cut in two, by midnight or by either end of the search or of its hours.
4. A pass's clear and blocked seconds add up exactly to its length.
5. When a card says that the satellite is clear, it isn't behind a building. Nor is it touching the
   skyline, even on a wall's edge or at the zenith.
6. If I aim where the card says, when it says, I'm aiming at the satellite. With `--tle`, that's
   where standard SGP4 puts it, whatever `--start`, `--span` and `--hours` found the pass.
7. A card comes from just the satellite and the set that it names, and never from a damaged file.
8. Nothing on a card is cut off, on screen or on its one printed sheet.
9. Every reading in a skyline is used, with each number in its own column, or the file is refused.
10. Neither the capitals in a skyline's header, nor a nameless row's last comma, nor a byte-order
    mark at the start of a line in a file of sets ever changes the list or the cards.
11. A refusal exits with 2, prints no list, and leaves the cards' folder untouched. Adding `--hours`
    never lifts one.

## Other rules
**The search**
- Time goes in whole seconds, and each is judged by where the satellite is as it begins. So a
  stretch may be listed as up to a second longer than it is. Leap seconds are ignored.
- The start's offset from UTC holds for the whole search, with no daylight saving.
- `18:00-00:00` is the same hours as `18:00-24:00`, and `00:00-24:00` is the whole day. The list's
  line gives each as it was typed.
- A circle is from 100 km to 1.5 million km high, and a search lies within the years 1 to 9998.

**Skylines**
- Readings aren't sorted. If, taken clockwise, they go more than once around, the file is refused.
- Elevations are from 0 to 90, so a skyline can't dip below the level horizon.
- A lone carriage return in a quoted cell counts as running onto another line.
- On a bearing that several readings share, a card gives the name of the tallest, if it has one.
- If a wall hides the satellite just before or after it crosses the zenith, a reading of 90° adds
  its name to that blocked stretch, but no second.

**Element sets**
- A file of sets is UTF-8. A control character in a name is shown as �.
- A number is unreadable unless its point and its sign are in their standard columns, with blanks
  between the fields. That goes for the numbers that SGP4 doesn't use too, though the mean motion's
  second derivative, the ephemeris type and the two counts may be blank.
- These numbers are impossible: an inclination over 180, another angle over 360, a mean motion of 0,
  and a day that the epoch's year doesn't have, such as day 0. An orbit that's inside the Earth
  isn't damage, so it only matters if it's chosen, and then the satellite has "come down".
- A line that begins with `1 ` or `2 ` is a name only if it's at most 24 characters long and no
  catalogue number comes next. After `0 `, anything is a name, unless it ends as a second line does.
- A catalogue number is shown with five characters, and its letter matches in either case.
- A name finds a catalogue number, and then all of that number's sets count, whatever they're
  called. The list and the cards give the chosen set's own name, or none if it has none.
- A set has two periods, its mean motion's and the one that SGP4 recovers. The limit applies to both.
- The 7 days and the 30 days are measured from the exact epoch. Exactly 7 or 30 days isn't over.
- Whether a satellite has come down is checked at each whole second. For a pass, that includes the
  seconds on each side of it that a card draws.

**Cards**
- A pass of over 30 minutes has its marks further apart, so that there are at most 30. The card's
  key says how far. In a pass of over a day, a mark's time says which day it's on, as in `06:00+2d`.
- If the satellite is blocked at its highest, that row of the table says so in words.
- A label that has no room on the disc or the map is left out. The table has every mark.
- A set's card is taller than a circle's, by the heading's extra lines. A long name takes several.
- Small print that's too long for the card's width goes on a second line, and the card grows by it.
- The small print gives a set's epoch to the second, and doesn't tell apart two sets with one epoch.
- A set's map is scaled to its own pass, and has no ring. Its caption says how far away the ground
  below the rise is, and the ground below the set, to the nearest 50 km.
- If a run is interrupted, the folder has only some of one run's cards.
