# Notes

## Open questions about the spec
None.

## Rules that must always hold
1. A pass gets a card if, and only if, it stays above the skyline for the required time.
2. Cards come in time order, and no pass is lost or appears twice.
3. A pass is never cut in two, by midnight or by either end of the search or of its hours.
4. A pass's clear and blocked seconds add up exactly to its length.
5. When a card says that the satellite is clear, it isn't behind a building.
6. If I aim where the card says, when it says, I'm aiming at the satellite.
7. Nothing on a card is cut off, on screen or on its one printed sheet.
8. The same readings give the same list and the same cards, however the header is capitalised, and
   with or without a nameless row's last comma.
9. No number in a skyline is ever read as another column's.
10. From one element set, a pass has the same times and directions, whatever `--start`, `--span` and
    `--hours` found it.
11. A card comes from just the satellite and the set that it names, and never from a damaged file.
12. With `--tle`, the satellite of rule 6 is where standard SGP4 puts it.
13. A refusal exits with 2, prints no list, and leaves the cards' folder untouched.
14. A pass's number in the list is the number on its saved card.
15. Without `--hours`, every hour is searched, and neither the list nor a card mentions hours.
16. A run that's refused without `--hours` is refused with it too.
17. Every reading in a skyline is used, or the file is refused.
18. A byte-order mark at the start of a line never changes what a file of sets gives.
19. Touching the skyline counts as blocked, on a wall's edge and at the zenith too.

## Other rules
- The required time is one unbroken stretch. Two clear minutes on each side of a tower don't make
  four.
- A pass runs from horizon to horizon, so the time behind buildings at either end counts as blocked.
- The orbit that `--altitude` and `--inclination` give is a fixed circle, with no drag and no drift
  from the Earth's bulge.
- Time goes in whole seconds, and each is judged by where the satellite is as it begins. So a
  stretch may be listed as up to a second longer than it is. Leap seconds are ignored.
- If the satellite goes behind something and is out again by the next second, as at a thin mast or
  the corner of a roof, that second is blocked. A mast with no width counts too.
- If a wall hides the satellite just before or after it crosses the zenith, a reading of 90° adds its
  name to that blocked stretch, but no second.
- On a bearing that several readings share, a card gives the name of the tallest, if it has one.
- A clear stretch of exactly the required time earns a card. That time is 2 minutes by default.
- A pass that's under way at the start or the end of the search is included whole, so a card can
  begin before `--start`.
- With `--hours`, a pass is listed if one of its seconds is in both the search and the hours. So one
  from 17:55 to 18:05 isn't listed for `08:00-18:00` if the search starts at 18:02.
- `18:00-00:00` is the same hours as `18:00-24:00`, and `00:00-24:00` is the whole day. The list's
  line gives each as it was typed.
- If the satellite is still up 7 days beyond either end of the search, as a geostationary one is,
  the whole search is refused, even if it has other passes that are whole.
- A pass of over 30 minutes has its marks further apart, so that there are at most 30. The card's
  key says how far. In a pass of over a day, a mark's time says which day it's on, as in `06:00+2d`.
- A lone carriage return in a skyline's quoted cell counts as running onto another line.
- Skyline readings aren't sorted. If, taken clockwise, they go more than once around, the file is
  refused. Elevations are from 0 to 90, so a skyline can't dip below the level horizon.
- A circle is from 100 km to 1.5 million km high, and a search lies within the years 1 to 9998.
- The start's offset from UTC holds for the whole search, with no daylight saving.
- If the satellite is blocked at its highest, that row of the table says so in words.
- Small print that's too long for the card's width goes on a second line, and the card grows by it.
- A label that has no room on the disc or the map is left out. The table has every mark.
- `--replace` deletes the old cards before it saves the new ones. If a run is interrupted, the
  folder has only some of one run's cards.
- In a file of sets, a number is unreadable unless its point and its sign are in their standard
  columns, with blanks between the fields. That goes for the numbers that SGP4 doesn't use too,
  though the mean motion's second derivative, the ephemeris type and the two counts may be blank.
- These numbers are impossible: an inclination over 180, another angle over 360, a mean motion of 0,
  and a day that the epoch's year doesn't have, such as day 0. An orbit that's inside the Earth
  isn't damage, so it only matters if it's chosen, and then the satellite has "come down".
- A line that begins with `1 ` or `2 ` is a name only if it's at most 24 characters long and no
  catalogue number comes next. After `0 `, anything is a name, unless it ends as a second line does.
- A file of sets is UTF-8. A control character in a name is shown as �.
- A catalogue number is shown with five characters, and its letter matches in either case.
- A name finds a catalogue number, and then all of that number's sets count, whatever they're
  called. The list and the cards give the chosen set's own name, or none if it has none.
- A set has two periods, its mean motion's and the one that SGP4 recovers. It's refused if either is
  225 minutes or more.
- A card's small print gives the epoch to the second, and doesn't tell apart two sets with one epoch.
- The 7 days and the 30 days are measured from the exact epoch. Exactly 7 or 30 days isn't over.
- Whether a satellite has come down is checked at each whole second. For a pass, that includes the
  seconds on each side of it that a card draws.
- A set's map is scaled to its own pass, and has no ring. Its caption says how far away the ground
  below the rise is, and the ground below the set, to the nearest 50 km.
- A set's card is taller than a circle's, by the heading's extra lines. A long name takes several.
