# Notes

## Open questions about the spec
- **Is the required time unbroken?** "Stays above" is read as one unbroken stretch. Two clear
  minutes on each side of a tower don't make four.
- **Where does a pass begin and end?** It's read as horizon to horizon, so that the time behind
  buildings at either end counts as blocked.
- **How simple is the orbit?** It's a fixed circle, with no drag and no drift from the Earth's
  bulge. That suits a rehearsal. A real satellite strays from it by a minute or so each day.

## Rules that must always hold
1. A pass gets a card if, and only if, it stays above the skyline for the required time.
2. Cards come in time order, and no pass is lost or appears twice.
3. A pass is never cut in two, by midnight or by either end of the search.
4. A pass's clear and blocked seconds add up exactly to its length.
5. When a card says that the satellite is clear, it isn't behind a building.
6. If I aim where the card says, when it says, I'm aiming at the satellite.
