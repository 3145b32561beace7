#!/bin/sh
# Runs the built program with every limited option at its limit, and then far beyond each.
set -eu

"$PROGRAM" generate > events
"$PROGRAM" run events -q --workers 1000 --resize 5=1000 --chaos 100000 --max-delay 1000 > out
tail -n 1 out | grep -qx 'The published results are the same.'

# Checks that an option's value is refused, with the option's range.
refused() {
  code=0
  "$PROGRAM" run events -q "$1" "$2" > out 2> err || code=$?
  test "$code" = 2
  test ! -s out
  grep -qx "restream: $1 must be $3 (see --help)" err
}

refused --workers 1000000 '1 to 1000'
refused --resize 5=1000000 '1 to 1000'
refused --resize 5=4294967295 '1 to 1000'
refused --chaos 444444444 '0 to 100000'
refused --max-delay 4294967295 '1 to 1000'
