#!/bin/sh
# Compares a million samples, and the largest time and distance that a file may have.
set -eu

# One run at 4 m/s, with two long waits exactly a kilometer apart. A search that paired every sample
# of one wait with every sample of the other wouldn't finish.
awk 'BEGIN {
  print "member,run,seconds,meters"
  for (second = 0; second <= 1000000; second++) {
    print "Ann,Long," second "," meters + 0
    if (second >= 300000 && (second < 300250 || second >= 600000)) meters += 4
  }
}' > long.csv
"$PROGRAM" compare long.csv > compared
grep -qxF 'The record stays with Ann (4:10.0).' compared
grep -qxF 'The record stays with Ann (41:40.0).' compared

printf 'member,run,seconds,meters\nAnn,Far,0,0\nAnn,Far,10000000000,100000000\n' > far.csv
"$PROGRAM" compare far.csv --km 1 --km 100000 > compared
grep -qxF 'The record stays with Ann (27:46:40.0).' compared
grep -qxF 'The record stays with Ann (2777777:46:40.0).' compared
