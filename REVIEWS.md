# Reviews

## 2027-01-07, at 92d8715
Two bugs were found, both in reading files. None was found in the search, `--hours` or the cards.

**Tried**
- 240 random circles, skylines, offsets and hours, against a model written for this review. All 655
  passes and 8,649 table rows agreed. SGP4 was only read, since no published program was at hand.
- About 70 skyline files and 45 files of sets: odd names, numbers, line ends and encodings, the same
  content twice, each limit's edge, and a file of sets cut at every byte.
- The edges of `--hours`, `--start` and `--span`, links, pipes, three runs at once, and failed writes.
- Cards by eye, from 100 km at a pole to 380,000 km. A skyline of 100,000 readings took 3 s, and ten
  years with 4,468 cards took 26 s.

Below, CIRCLE is the README's first command without its `--skyline`, and SET is its second without
its `--tle`. Each run had an empty `--out`.

### Bugs
**1. Ditto marks in a skyline lose readings, and the card says "clear" behind a building.** Run CIRCLE
with this skyline, in which a student has written `"` for "the same name again":

    bearing,elevation,name
    0,4,
    22,5,
    22,8,Hall
    51,8,"
    51,4,
    240,4,
    240,50,Tower
    290,50,"
    290,4,

- Right: refuse the file with its line, as happens with one such mark, or use all nine readings (rule
  5 in NOTES.md). Without the marks there are 4 cards, and the first is blocked by the Tower for 85 s
  from 23:59:12.
- Seen: exit 0, no warning, and 2 cards. The first says "clear for 559 s" from 23:55:14, straight
  through the Tower, which isn't on the disc. The only sign is its first row, "blocked for 83 s by
  51,4, 240,4, 240,50,Tower 290,50,".
- The file is valid CSV, and src/skyline.tests allows a quoted name of two lines on purpose.

**2. A byte-order mark isn't ignored where two files of sets were joined.** This one is minor. Put
the bytes EF BB BF before examples/kipepeo.tle, add that to the end of a file with another
satellite's set, and run SET with `--satellite KIPEPEO-1`.

- Right: KIPEPEO-1's list, since NOTES.md says that "a byte-order mark is ignored". The marked file
  works alone, and so does the joined file without the mark.
- Seen: exit 2, "--satellite KIPEPEO-1 isn't the name or the number of any satellite there". Two
  marked copies of the set without its name line are refused as damaged: "line 4: it's a set's second
  line, and the first is missing".

### For the owner to decide
- **A card can have no clear second while the roof is open.** NOTES.md asks about this. Run CIRCLE with
  the example's skyline, `--node 15 --phase 0 --start 2027-01-07T00:00:00+03:00 --span 30d` and
  `--hours 08:00-18:00`. Card 13 of 30 rises at 17:58:18, and is first clear at 18:00:16. It happens
  at opening too: SET with `--hours 11:23-18:00` gives a card that's last clear before 11:20:16.
  Students would still throw these away by hand.
- **One building that's measured anticlockwise is turned inside out,** though NOTES.md says that
  anticlockwise readings are refused. With `290,0`, `290,50`, `240,50` and `240,0`, CIRCLE with
  `--min-clear 1m` says "clear for 85 s" from 23:59:12, which is just when it's behind the building.
  Those readings also fit a yard with one gap, so the program can't tell. Should the README warn of it?
- **A set's ephemeris type is ignored.** With a 4 in column 63, which marks a set that was fitted for
  SGP4-XP and not for SGP4, the example is followed as usual, with no warning. Should it be refused?
- **A second `--hours` replaces the first.** `--hours 08:00-12:00 --hours 14:00-18:00`, for a roof that
  shuts for lunch, loses the morning's cards. The list does name the hours that it used.
- **The two other known gaps are real, but unlikely to hurt.** On the equator, under an orbit with no
  tilt, a 90° mast at bearing 20 or 180 broke no pass through the zenith. A name of forty ‱ ran 86
  pixels past the card's edge.
