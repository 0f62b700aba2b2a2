#!/bin/sh
# Loads 300 rounds of 1,000 inspections with --keep-going, two rounds to a date. In every third
# round, half of the dates are mistyped. If it's the first of its date, the second has to wait.
set -eu

awk 'BEGIN {
  for (round = 0; round < 300; round++) {
    spoiled = round % 3 == 0
    held = round % 6 == 1
    year = 2027 + int(round / 2)
    print "begin t"
    for (i = 0; i < 1000; i++) {
      mistyped = spoiled && i % 2
      date = year "-01-" (mistyped ? "6" : "06")
      line = sprintf("C-%03d %s ann passed round %d", i % 500, date, round)
      print "record t " line
      if (!spoiled && !held) print line > "recorded"
      if (mistyped) {
        print "cabins: line " (round * 1002 + i + 2) ": expected a date, such as 2027-01-31" > "expected"
      }
    }
    print "commit t"
    if (spoiled) {
      print "cabins: t wasn\047t committed, since a mistaken line may have been part of it" > "expected"
    } else if (held) {
      print "cabins: t wasn\047t committed, since " date " has a round to mend first" > "expected"
    }
  }
  print "cabins: 50,000 mistakes" > "expected"
}' > statements

code=0
"$PROGRAM" store run --keep-going < statements > replies 2> reports || code=$?
[ "$code" = 1 ]
cmp expected reports
[ "$(grep -c committed replies)" = 150 ]
[ "$(grep -c aborted replies)" = 150 ]
"$PROGRAM" store history > history
LC_ALL=C sort -s -k1,1 recorded | cmp - history
