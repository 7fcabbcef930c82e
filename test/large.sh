#!/bin/sh
# Runs each command on a trail far larger than any real one: 100,000 legs, 10,000 alternatives,
# and 1,000 each of chosen alternatives and stops.
set -e

awk 'BEGIN {
  print "trail Large\nplace P0"
  for (i = 1; i <= 100000; i++) {
    print "walk 101 m, bearing " (i * i % 36) * 10 ", up 3 m, down 1 m, on track " i % 7
    print "landmark 50 m, left, a cairn\nplace P" i
  }
  for (i = 0; i < 10000; i++) {
    print "alternative A" i "\nfrom P" i * 10 "\nwalk 1000 m, bearing 5\nto P" i * 10 + 5
  }
}' > large.trail
choices=$(awk 'BEGIN { for (i = 0; i < 1000; i++) print "--via A" i * 10, "--stop P" i * 100 + 7 }')

"$PROGRAM" check large.trail | grep -qF 'with 0 warnings'
"$PROGRAM" list large.trail > list
test "$(grep -c '^Alternative' list)" = 10000

# That's 95,000 legs of the main path, and 1,000 km of alternatives.
"$PROGRAM" cards large.trail $choices > out
"$PROGRAM" cards large.trail $choices --reverse > home
grep -qxF '1001 days, 10595 km, up 285000 m, down 95000 m' out
grep -qxF '1001 days, 10595 km, up 95000 m, down 285000 m' home
test "$(grep -c 'cairn on your left' out)" = 95000
test "$(grep -c 'cairn on your right' home)" = 95000
test "$(grep -cE '(bear|turn|sharp) left' out)" = "$(grep -cE '(bear|turn|sharp) right' home)"

# Of the small print, the short cards keep only the changes of track where an alternative branches off.
"$PROGRAM" cards large.trail $choices --brief > short
grep -vE '^ *Walk |^ *[0-9.]+    ' out > instructions
grep -vE '^ *[0-9.]+    Pass through P[0-9]*[05] and continue on track' short | cmp - instructions

# Another 10,000 alternatives share both ends with the first.
awk 'BEGIN {
  for (i = 0; i < 10000; i++) print "alternative B" i "\nfrom P0\nwalk 900 m, bearing 5\nto P5"
}' >> large.trail
"$PROGRAM" check large.trail > warnings
test "$(grep -c '"A0" and "B[0-9]*" leave P[05] on the same bearing' warnings)" = 20000
grep -qF 'with 20,000 warnings' warnings

# A way leaves on the left at every meter for 100 km, and then the trail turns left.
awk 'BEGIN {
  print "trail Close\nplace Start"
  for (i = 1; i < 100000; i++) print "walk 1 m, bearing 0\njunction O’P" i " # remark\nside 270"
  print "walk 1 m, bearing 0\njunction\nwalk 1 m, bearing 270\nplace End"
}' > close.trail
"$PROGRAM" cards close.trail --brief --from "O'P1" > close
test "$(grep -c 'continue straight' close)" = 100
grep -qF '99.899  At O’P99900, continue straight.' close
