#!/bin/sh
# Runs the built program with a real pipe, and with output that can't be written.
set -eu

printf 'positions: Cửa lò\nworkshop: Lan\nneeds: 1\nprefers: CỬA LÒ\n' > sheet
"$PROGRAM" sheet > from_file
cat sheet | "$PROGRAM" - > from_pipe
cmp from_file from_pipe
grep -qE '^  1\. Cửa lò +1 +100\.0% +1 +100\.0%$' from_file

# Whatever a command prints, it exits with 3 if that's lost.
if [ -c /dev/full ]; then
  for command in sheet 'sheet --brief' 'sheet --drawn Lan' --help -h 'sheet --drawn --help'; do
    "$PROGRAM" $command > printed
    [ -s printed ]

    code=0
    "$PROGRAM" $command > /dev/full 2> errors || code=$?
    echo "$command to a full disk exited with $code"
    [ "$code" = 3 ]
    grep -q 'output was lost' errors
  done
fi
