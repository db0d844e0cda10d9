#!/bin/sh
# A wild distance mustn't make a small file slow. Each of these takes well under a second.
set -eu

# In each run, one reading is 2^32 - 1 centimeters, which is how a watch can say that it has none.
awk 'BEGIN {
  print "member,run,seconds,meters"
  for (run = 0; run < 200; run++) {
    for (second = 0; second <= 400; second += 10) {
      print "Ann,Run " run "," second "," (second == 300 ? "42949672.95" : second * 4)
    }
  }
}' > faulty.csv
timeout 30 "$PROGRAM" compare faulty.csv > compared
grep -qxF 'The record stays with Ann (4:10.0).' compared

# The work depends on the number of samples, whatever they say. These runs have any times and
# distances that a file may have, so they leap forward and back, or are just very long. A leap back
# has to come within the hour, or the file is refused.
awk 'BEGIN {
  srand(1)
  print "member,run,seconds,meters,paused"
  for (run = 0; run < 500; run++) {
    seconds = meters = 0
    for (sample = 0; sample < 5; sample++) {
      previous = meters
      meters = rand() * 100000000
      gap = rand() * 2 * 10 ^ int(rand() * 10)
      seconds += meters < previous ? gap % 3600 : gap
      paused = rand() < 0.2 ? "yes" : "no"
      printf "Member %d,Run,%.3f,%.3f,%s\n", run, seconds, meters, paused
    }
  }
}' > drawn.csv
timeout 30 "$PROGRAM" compare drawn.csv --km 1 --km 42 --km 30000 > compared
test "$(grep -c '^The record ' compared)" = 3
