#!/bin/sh
# Tests the output and exit codes of the built program, $PROGRAM. It runs in an empty folder.
set -eu

"$PROGRAM" store run > out <<END
begin morning
record morning C-12 2027-01-06 ann failed door seal torn
commit morning
END
echo 'committed morning' | diff - out

"$PROGRAM" store history C-12 > out
echo 'C-12 2027-01-06 ann failed door seal torn' | diff - out

code=0
echo 'commit evening' | "$PROGRAM" store run 2> err || code=$?
[ "$code" = 1 ]
echo "cabins: line 1: transaction evening isn't open" | diff - err
