#!/bin/sh
# Plans the nights on a trail with beds at 5,000 places, 1 km apart. A run should take about a second
# at most, whatever the limit. The time allowed here leaves room for a slow or busy machine.
set -e

awk 'BEGIN {
  print "trail Beds\nplace P0"
  for (i = 1; i <= 5000; i++) print "walk 1000 m, bearing " (i * i % 36) * 10 "\nplace P" i "\nbeds"
}' > beds.trail

# Takes a limit, and prints each run of equally long days, such as "2 x 1667 km".
days_with() {
  timeout 5 "$PROGRAM" cards beds.trail --max-day "$@" > out
  awk 'is_title { print } { is_title = /P[0-9]* to P[0-9]*$/ }' out | uniq -c |
    awk '{ printf "%s x %s km; ", $1, $2 }'
}

test "$(days_with 1)" = '5000 x 1 km; '
test "$(days_with 3.5)" = '1666 x 3 km; 1 x 2 km; '
test "$(days_with 70)" = '32 x 70 km; 40 x 69 km; '
test "$(days_with 2000 --reverse)" = '2 x 1667 km; 1 x 1666 km; '
test "$(days_with 4999.999)" = '2 x 2500 km; '
test "$(days_with 5000)" = '1 x 5000 km; '
test "$(days_with 4000 --from P10 --to P4990 --stop P20)" = '1 x 10 km; 2 x 2485 km; '
