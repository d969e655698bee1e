#!/bin/sh
# Runs the built program on eight workshops that all want the same 200 positions.
set -eu

awk -v size=200 'BEGIN {
  list = "p1"
  for (n = 2; n <= size; n++) list = list ", p" n
  print "positions: " list
  for (n = 1; n <= 8; n++) print "workshop: w" n "\nneeds: " size "\nprefers: " list
}' > sheet

start=$(date +%s)
"$PROGRAM" sheet > out
echo "40,320 orders took $(( $(date +%s) - start )) s"

# Nothing tells these workshops apart, so each has one chance in eight of every position.
grep -qx '8 workshops, 200 positions, 40,320 equally likely choosing orders.' out
[ "$(grep -cE '^  [0-9]+\. p[0-9]+( +1/8 +12\.5%){2}$' out)" = 1600 ]
[ "$(grep -cE '^p[0-9]+( +5,040){8} +0 +40,320$' out)" = 400 ]
[ "$(grep -c 'turns: none\.$' out)" = 2 ]
[ "$(grep -c 'no difference$' out)" = 8 ]

# The page says the same in ten firings, and nobody ever gets all 200.
"$PROGRAM" sheet --brief > page
[ "$(grep -cE '^w[1-8] +200 +1 in 10 +never +always +always$' page)" = 8 ]
[ "$(wc -l < page)" -eq 21 ]
