#!/bin/sh
# Runs the built program, $PROGRAM, on its largest inputs. The first is a whole year.
set -eu

printf 'bearing,elevation\n0,5\n90,5\n90,40\n120,40\n120,5\n' > roof.csv
"$PROGRAM" --altitude 550 --inclination 97.6 --start 2027-01-01T00:00:00+03:00 --span 365d \
  --latitude -1.2795 --longitude 36.8165 --skyline roof.csv > listing

grep '^20' listing > passes
test "$(wc -l < passes)" -gt 1000
LC_ALL=C sort -cu passes
grep -q '+1d' passes

# The seconds add up, and a pass has a card just when its unbroken time is two minutes or more.
awk '$5 != $7 + $9 || ($11 >= 120) != ($13 != "none") { print; bad = 1 } END { exit bad }' passes

# The longest search that a set allows, from a file that's larger than the whole public catalogue.
awk 'function signed(line,  at, sum, c) {
       for (at = 1; at <= 68; at++) { c = substr(line, at, 1); sum += c == "-" ? 1 : c + 0 }
       return line (sum % 10)
     }
     BEGIN { for (n = 1; n < 100000; n++) {
       print "0 OBJECT " n
       print signed(sprintf("1 %05dU 26001A   27031.00000000  .00002000  00000+0  45000-3 0  999", n))
       print signed(sprintf("2 %05d  97.4123  91.2045 0013412 121.5530 238.7021 15.19431276 1234", n))
     } }' > all.tle
"$PROGRAM" --tle all.tle --satellite 'object 54321' --start 2027-01-01T00:00:00Z --span 60d \
  --latitude -1.2795 --longitude 36.8165 --skyline roof.csv --out cards > listing

test "$(head -n 1 listing)" = 'OBJECT 54321 (54321), elements of 2027-01-31T00:00:00+00:00.'
far=$(awk '/^20/ && ($1 < "2027-01-24" || $1 >= "2027-02-07")' listing | wc -l)
test "$far" -gt 100
test "$(tail -n 1 listing)" = "Passes over 7 days from the epoch, which may be mistimed: $((far))."

# With --hours, the same search keeps just the rows that reach into them, and renumbers their cards.
"$PROGRAM" --tle all.tle --satellite 'object 54321' --start 2027-01-01T00:00:00Z --span 60d \
  --latitude -1.2795 --longitude 36.8165 --skyline roof.csv --out cards --replace \
  --hours 07:00-19:00 > by_day

awk '/^20/ && $2 < "19:00:00" && $3 > "07:00:00" { $13 = $13 == "none" ? $13 : ++n; print }' \
  listing > expected
test "$(wc -l < expected)" -gt 50
awk '/^20/ { $1 = $1; print }' by_day | cmp - expected

# Each row's number is on its card, and there are no other cards.
grep -v none expected | tr -d : > numbered
total=$(($(wc -l < numbered)))
test "$(ls cards | wc -l)" -eq "$total"
while read -r date rise rest; do
  grep -q ">Card ${rest##* } of $total<" "cards/pass-$date-$rise.svg"
done < numbered
