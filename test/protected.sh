#!/bin/sh
# Runs the built program on eight protected workshops and 60 positions, which has to take under ten
# seconds. Protecting everyone is the slowest case, since it makes the most groups to follow.
set -eu

# Everyone wants the positions in the same order, but workshop n only fits the first 4 + 7n.
awk 'BEGIN {
  list = "p1"
  for (n = 2; n <= 60; n++) {
    list = list ", p" n
    first[n] = list
  }
  print "positions: " list
  for (n = 1; n <= 8; n++) {
    print "workshop: w" n "\nneeds: " (n == 1 ? 11 : 7) "\nprotected: yes"
    print "prefers: " first[4 + 7 * n]
  }
}' > sheet

# This limits processor time, so that it doesn't matter what else the machine is doing.
start=$(date +%s)
(ulimit -t 10; "$PROGRAM" sheet > out)
echo "40,320 orders with protection took $(( $(date +%s) - start )) s"

# There's just one way to fill the kiln, so every order gives it.
grep -qx 'Positions promised: 60' out
[ "$(grep -cE '^p[0-9]+( +0)* +40,320( +0)+ +40,320$' out)" = 120 ]
[ "$(grep -cE '^  w[1-8], with protection( +0 +0\.0%){2}$' out)" = 8 ]
grep -qE '^  w1, without( +1 +100\.0%){2}$' out
