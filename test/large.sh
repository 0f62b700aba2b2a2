#!/bin/sh
# Records 300,000 inspections of 500 cabins, which is far more than the cache holds, beside a large
# transaction that's aborted. Then it records one inspection of 10 MB.
set -eu

awk 'BEGIN {
  print "begin doomed"
  for (i = 0; i < 300000; i++) {
    if (i % 1000 == 0) print "begin t"
    line = sprintf("C-%03d 2027-01-06 ann passed grip and door checked, visit %d", i % 500, i)
    print "record t " line
    print line > "recorded"
    if (i % 7 == 0) print "record doomed " line
    if (i % 1000 == 999) print "commit t"
  }
  print "abort doomed"
}' > statements

"$PROGRAM" store run < statements > replies
[ "$(grep -c committed replies)" = 300 ]
"$PROGRAM" store history > history
LC_ALL=C sort -s -k1,1 recorded | cmp - history

# The start of the log has been discarded.
[ ! -e store/log-0000000000000000 ]

{ printf 'BIG 2027-01-06 ann failed '; head -c 10000000 /dev/zero | tr '\0' x; echo; } > big
{ echo 'begin t'; printf 'record t '; cat big; echo 'commit t'; } | "$PROGRAM" store run > replies
"$PROGRAM" store history BIG | cmp - big
