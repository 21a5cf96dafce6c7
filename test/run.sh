#!/bin/sh
# Runs the built program, $PROGRAM, over a whole year.
set -eu

printf 'bearing,elevation\n0,5\n90,5\n90,40\n120,40\n120,5\n' > roof.csv
"$PROGRAM" --altitude 550 --inclination 97.6 --start 2027-01-01T00:00:00+03:00 --span 365d \
  --latitude -1.2795 --longitude 36.8165 --skyline roof.csv > listing

grep '^20' listing > passes
test "$(wc -l < passes)" -gt 1000
LC_ALL=C sort -cu passes
grep -q '+1d' passes

# The seconds add up, and a pass has a card just when its unbroken time is two minutes or more.
awk '$5 != $7 + $9 || ($11 >= 120) != ($13 != "none") { print; bad = 1 } END { exit bad }' passes
