# Reviews

## 2027-01-07, at 92d8715
Two bugs were found, both in reading files. None was found in the search, `--hours` or the cards.

**Tried**
- 240 random circles, skylines, offsets and hours, against a model written for this review. All 655
  passes and 8,649 table rows agreed. SGP4 was only read, since no published program was at hand.
- About 70 skyline files and 45 files of sets: odd names, numbers, line ends and encodings, the same
  content twice, each limit's edge, and a file of sets cut at every byte.
- The edges of `--hours`, `--start` and `--span`, links, pipes, three runs at once, and failed writes.
- Cards by eye, from 100 km at a pole to 380,000 km. A skyline of 100,000 readings took 3 s, and ten
  years with 4,468 cards took 26 s.

Below, CIRCLE is the README's first command without its `--skyline`, and SET is its second without
its `--tle`. Each run had an empty `--out`.

### Bugs
**1. Ditto marks in a skyline lose readings, and the card says "clear" behind a building.** Run CIRCLE
with this skyline, in which a student has written `"` for "the same name again":

    bearing,elevation,name
    0,4,
    22,5,
    22,8,Hall
    51,8,"
    51,4,
    240,4,
    240,50,Tower
    290,50,"
    290,4,

- Right: refuse the file with its line, as happens with one such mark, or use all nine readings (rule
  5 in NOTES.md). Without the marks there are 4 cards, and the first is blocked by the Tower for 85 s
  from 23:59:12.
- Seen: exit 0, no warning, and 2 cards. The first says "clear for 559 s" from 23:55:14, straight
  through the Tower, which isn't on the disc. The only sign is its first row, "blocked for 83 s by
  51,4, 240,4, 240,50,Tower 290,50,".
- The file is valid CSV, and src/skyline.tests allows a quoted name of two lines on purpose.

**2. A byte-order mark isn't ignored where two files of sets were joined.** This one is minor. Put
the bytes EF BB BF before examples/kipepeo.tle, add that to the end of a file with another
satellite's set, and run SET with `--satellite KIPEPEO-1`.

- Right: KIPEPEO-1's list, since NOTES.md says that "a byte-order mark is ignored". The marked file
  works alone, and so does the joined file without the mark.
- Seen: exit 2, "--satellite KIPEPEO-1 isn't the name or the number of any satellite there". Two
  marked copies of the set without its name line are refused as damaged: "line 4: it's a set's second
  line, and the first is missing".

### For the owner to decide
- **A card can have no clear second while the roof is open.** NOTES.md asks about this. Run CIRCLE with
  the example's skyline, `--node 15 --phase 0 --start 2027-01-07T00:00:00+03:00 --span 30d` and
  `--hours 08:00-18:00`. Card 13 of 30 rises at 17:58:18, and is first clear at 18:00:16. It happens
  at opening too: SET with `--hours 11:23-18:00` gives a card that's last clear before 11:20:16.
  Students would still throw these away by hand.
- **One building that's measured anticlockwise is turned inside out,** though NOTES.md says that
  anticlockwise readings are refused. With `290,0`, `290,50`, `240,50` and `240,0`, CIRCLE with
  `--min-clear 1m` says "clear for 85 s" from 23:59:12, which is just when it's behind the building.
  Those readings also fit a yard with one gap, so the program can't tell. Should the README warn of it?
- **A set's ephemeris type is ignored.** With a 4 in column 63, which marks a set that was fitted for
  SGP4-XP and not for SGP4, the example is followed as usual, with no warning. Should it be refused?
- **A second `--hours` replaces the first.** `--hours 08:00-12:00 --hours 14:00-18:00`, for a roof that
  shuts for lunch, loses the morning's cards. The list does name the hours that it used.
- **The two other known gaps are real, but unlikely to hurt.** On the equator, under an orbit with no
  tilt, a 90° mast at bearing 20 or 180 broke no pass through the zenith. A name of forty ‱ ran 86
  pixels past the card's edge.

## 2027-01-07, a second review, at c30440f
One minor bug was found, in reading a file of sets. This review looked where the first didn't. The
code hasn't changed since, so that one's findings stand, and CIRCLE and SET mean the same here.

**Tried**
- 600 random sets, against another SGP4 that was written for this review. That was from memory, so
  no published program has been compared yet. They had perigees from 105 km, any tilt, drag of
  either sign, and epochs from 1957 to 2056, up to 30 days away. All 2,407 passes agreed to within a
  second. The 39,494 table rows agreed too, as did the maps' ends, the 7-day warnings and the 50
  refusals as "come down".
- 400 random files with shared names and tied epochs, against a model of choosing a set. A file of
  300,000 sets took under a second.
- Land and sea on 1,194 maps, at 150 points each, mostly from places opposite a coast. None was
  inside out.
- The time labels on over 3,000 discs. Where marks crowd, one can lie nearer its neighbour's mark.
  On the cards that were looked at, that's only a few degrees.
- 3,000 runs with several extremes at once, such as the years 1 and 9998, the poles and absurd
  elements. None panicked or drew a NaN. A pass of 147 days took 12 s.
- Odd numbers, lengths of time and paths as options, and markup and control characters in names.
  The example's skyline gave the same list from each of its 25 starting points.
- Pipes and a folder's lock that stalled for over a minute, and killed runs. One that's killed as it
  saves can leave a hidden `.saving~` file, which `--replace` keeps, but it left no half card.

### Bugs
**1. A file of sets that has lost its beginning is accepted, and what's left of a line becomes the
satellite's name.** This is minor, since it needs sets with no name lines. Run SET with this file,
which is two sets less their first 71 bytes, as after a careless copy and paste:

     99001  97.4123  91.2045 0013412 121.5530 238.7021 15.19431276 12348
    1 99001U 26001A   26360.53412763  .00002000  00000+0  45000-3 0  9999
    2 99001  97.4123  80.4070 0013412 159.9466 193.6346 15.19221428 12344

- Right: exit 2, naming line 1, as happens when 70 bytes are lost. The README says that "damage to
  any set refuses the whole file", and rule 11 in NOTES.md that a card is never from a damaged file.
- Seen: exit 0, and the old cards are replaced. The list and both new cards call the satellite
  "99001 97.4123 91.2045 0013412 121.5530 238.7021 15.19431276 12348 (99001)". They follow the set
  that's 11 days older than the damaged one, though they do say that it may be mistimed.
- Of the 68 places to cut within that line, 66 are accepted. Its last few digits could be a real
  name, but not 68 columns of elements.

### For the owner to decide
- **A decimal comma in a nameless row moves its numbers to other columns** (rule 9). Under
  `bearing,elevation,name`, give CIRCLE the rows `0,4`, `240,4`, `240,5,50`, `290,5,50` and `291,4`,
  where 240.5 and 290.5 are meant. A 50° tower becomes a 5° one that's called "50", and the first
  card says "clear for 582 s". With points, it's blocked for 87 s in the middle. The rows are valid
  as they stand. Should a name that's just a number be refused?
- **A skyline that's cut short is mostly accepted,** at 225 of the example's 341 lengths. Its first
  263 bytes end in `262,3`, and lose the Water tank and the Halls. CIRCLE's first card then says
  "clear for 526 s" through both, in place of 249 s. The program can't tell that from a short
  survey. Should the list say how many readings were used, or warn of a wide gap between two?
