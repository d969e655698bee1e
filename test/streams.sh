#!/bin/sh
# Runs the built program with a real pipe, and with output that can't be written.
set -eu

printf 'positions: Cửa lò\nworkshop: Lan\nneeds: 1\nprefers: CỬA LÒ\n' > sheet
"$PROGRAM" sheet > from_file
cat sheet | "$PROGRAM" - > from_pipe
cmp from_file from_pipe
grep -qE '^  1\. Cửa lò +1 +100\.0% +1 +100\.0%$' from_file

if [ -c /dev/full ]; then
  code=0
  "$PROGRAM" sheet > /dev/full 2> errors || code=$?
  [ "$code" = 3 ]
  grep -q 'output was lost' errors

  code=0
  "$PROGRAM" --help > /dev/full 2> errors || code=$?
  [ "$code" = 3 ]
fi
