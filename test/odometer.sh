#!/bin/sh
# A wild distance mustn't make a small file slow. Each of these takes well under a second.
set -eu

# In each run, one reading is 2^32 - 1 centimeters, which is how a watch can say that it has none.
awk 'BEGIN {
  print "member,run,seconds,meters"
  for (run = 0; run < 200; run++) {
    for (second = 0; second <= 400; second += 10) {
      print "Ann,Run " run "," second "," (second == 300 ? "42949672.95" : second * 4)
    }
  }
}' > faulty.csv
timeout 30 "$PROGRAM" compare faulty.csv > compared
grep -qxF 'The record stays with Ann (4:10.0).' compared
