#!/bin/sh
# Runs the built program, $PROGRAM, in an empty folder.
set -eu

printf 'web ada 5\napp ada 59\nweb bo 65\nweb bo 3\n' > events
"$PROGRAM" run events --quiet --results --crash 4=worker-1 --resize 20=3 > out
printf 'ada 0..60 2\nbo 0..60 1\nbo 60..120 1\n' > expected
head -n 3 out | diff expected -
tail -n 1 out | grep -qx 'The published results are the same.'

code=0
"$PROGRAM" run missing 2> err || code=$?
test "$code" = 2
grep -q 'no such file or folder' err
