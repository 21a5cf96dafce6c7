# Notes

## Open questions about the spec
- **May two of a skyline's other columns have just the same heading?** `note,note` is refused, as it
  always was, while `Note,note` is accepted. So here capitals decide whether a file is read, though
  never what it gives. The alternative is to ignore both columns.
- **Should a short row be refused if the file has other columns?** A row that's one cell short is
  taken to lack its name, since nothing says which cell was left off. Under
  `bearing,elevation,distance,name`, the row `262,40,Tank` is read as an elevation of 40, even if
  the elevation was forgotten and 40 is the distance. Asking for every comma in such files would
  rule that out.

## Rules that must always hold
1. A pass gets a card if, and only if, it stays above the skyline for the required time.
2. Cards come in time order, and no pass is lost or appears twice.
3. A pass is never cut in two, by midnight or by either end of the search.
4. A pass's clear and blocked seconds add up exactly to its length.
5. When a card says that the satellite is clear, it isn't behind a building.
6. If I aim where the card says, when it says, I'm aiming at the satellite.
7. Nothing on a card is cut off, on screen or on its one printed sheet.
8. The same readings give the same list and the same cards, however the header is capitalised, and
   with or without a nameless row's last comma.
9. No number in a skyline is ever read as another column's.

## Other rules
- The required time is one unbroken stretch. Two clear minutes on each side of a tower don't make
  four.
- A pass runs from horizon to horizon, so the time behind buildings at either end counts as blocked.
- The orbit that `--altitude` and `--inclination` give is a fixed circle, with no drag and no drift
  from the Earth's bulge.
- Time goes in whole seconds, and each is judged by where the satellite is as it begins. So a
  stretch may be listed as up to a second longer than it is. Leap seconds are ignored.
- If the satellite goes behind something and is out again by the next second, as at a thin mast or
  the corner of a roof, that second is blocked. A mast with no width counts too.
- Exactly on the skyline, or on the edge of a wall, counts as blocked.
- A clear stretch of exactly the required time earns a card. That time is 2 minutes by default.
- A pass that's under way at the start or the end of the search is included whole, so a card can
  begin before `--start`.
- If the satellite is still up 7 days beyond either end of the search, as a geostationary one is,
  the whole search is refused, even if it has other passes that are whole.
- A pass of over 30 minutes has its marks further apart, so that there are at most 30. The card's
  key says how far. In a pass of over a day, a mark's time says which day it's on, as in `06:00+2d`.
- Skyline readings aren't sorted. If they go anticlockwise, or more than once around, the file is
  refused. Elevations are from 0 to 90, so a skyline can't dip below the level horizon.
- An orbit is from 100 km to 1.5 million km high, and a search lies within the years 1 to 9998.
- The start's offset from UTC holds for the whole search, with no daylight saving.
- If the satellite is blocked at its highest, that row of the table says so in words.
- Small print that's too long for the card's width goes on a second line, and the card grows by it.
- A label that has no room on the disc or the map is left out. The table has every mark.
- `--replace` deletes the old cards before it saves the new ones. If a run is interrupted, the
  folder has only some of one run's cards.
