#!/bin/sh
# Loads 300 rounds of 1,000 inspections with --keep-going. In every third round, half of the dates
# are mistyped.
set -eu

awk 'BEGIN {
  for (round = 0; round < 300; round++) {
    spoiled = round % 3 == 0
    print "begin t"
    for (i = 0; i < 1000; i++) {
      mistyped = spoiled && i % 2
      line = sprintf("C-%03d 2027-01-%s ann passed round %d", i % 500, mistyped ? "6" : "06", round)
      print "record t " line
      if (!spoiled) print line > "recorded"
      if (mistyped) {
        print "cabins: line " (round * 1002 + i + 2) ": expected a date, such as 2027-01-31" > "expected"
      }
    }
    print "commit t"
    if (spoiled) {
      print "cabins: t wasn\047t committed, since a mistaken line may have been part of it" > "expected"
    }
  }
  print "cabins: 50,000 mistakes" > "expected"
}' > statements

code=0
"$PROGRAM" store run --keep-going < statements > replies 2> reports || code=$?
[ "$code" = 1 ]
cmp expected reports
[ "$(grep -c committed replies)" = 200 ]
[ "$(grep -c aborted replies)" = 100 ]
"$PROGRAM" store history > history
LC_ALL=C sort -s -k1,1 recorded | cmp - history
