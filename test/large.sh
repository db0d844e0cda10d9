#!/bin/sh
# Compares and ranks a million samples, and the largest time and distance that a file may have.
set -eu

# One run at 4 m/s, with two long waits exactly a kilometer apart. A search that paired every sample
# of one wait with every sample of the other wouldn't finish.
awk 'BEGIN {
  print "member,run,seconds,meters"
  for (second = 0; second <= 1000000; second++) {
    print "Ann,Long," second "," meters + 0
    if (second >= 300000 && (second < 300250 || second >= 600000)) meters += 4
  }
}' > long.csv
"$PROGRAM" compare long.csv > compared
grep -qxF 'The record stays with Ann (4:10.0).' compared
grep -qxF 'The record stays with Ann (41:40.0).' compared
"$PROGRAM" board long.csv --csv > ranked
grep -qxF '400 m,1,Ann,100.0,Long,0,300000.0' ranked
grep -qxF 'Marathon,1,Ann,10548.8,Long,1000,600000.0' ranked

# A hop of 14 m on the first step, and every 1,000 seconds after it. All 1,000 of them are mended.
awk 'BEGIN {
  print "member,run,seconds,meters"
  for (second = 0; second <= 1000000; second++) {
    print "Ann,Bridges," second "," meters + 0
    meters += second % 1000 == 0 ? 14 : 4
  }
}' > hops.csv
timeout 60 "$PROGRAM" board hops.csv --distance 3996km --csv > ranked
grep -qxF '3996 km,1,Ann,999999.0,Bridges,14,1.0' ranked
timeout 60 "$PROGRAM" compare hops.csv --km 1 > compared
grep -qxF '    The winning stretch began at 0.014 km, 0:01.0 into Bridges.' compared

# A million hops in a row, of which only the first is mended. Looking back over every earlier jump
# for each of them wouldn't finish.
awk 'BEGIN {
  print "member,run,seconds,meters"
  for (second = 0; second <= 1000000; second++) print "Ann,Car," second "," second * 14
}' > car.csv
timeout 60 "$PROGRAM" board car.csv --distance 5km > ranked
grep -qF 'a jump of 14 m in 1 s at 0.014 km, and its longest part is 0.000 km.' ranked

printf 'member,run,seconds,meters\nAnn,Far,0,0\nAnn,Far,10000000000,100000000\n' > far.csv
"$PROGRAM" compare far.csv --km 1 --km 100000 > compared
grep -qxF 'The record stays with Ann (27:46:40.0).' compared
grep -qxF 'The record stays with Ann (2777777:46:40.0).' compared
"$PROGRAM" board far.csv --distance 400m --distance 100000km > ranked
grep -qxF '    1  Ann     11:06:40.0  27:46:40.0  0.000 km, 0:00.0 into Far' ranked
grep -qxF '    1  Ann     2777777:46:40.0  27:46:40.0  0.000 km, 0:00.0 into Far' ranked

# A quarter of a million members, slowest first and in tied pairs, each with a broken run and a
# short one too. Counting those who were faster anew for each member wouldn't finish.
awk 'BEGIN {
  print "member,run,seconds,meters"
  for (member = 0; member < 250000; member++) {
    print "M" member ",Park,0,0\nM" member ",Park," 200000 - int(member / 2) ",1000"
    print "M" member ",Leap,0,0\nM" member ",Leap,1,1000"
    print "M" member ",Hop,0,0\nM" member ",Hop,300,980\nM" member ",Hop,301,1000"
  }
}' > crowd.csv
timeout 60 "$PROGRAM" board crowd.csv --distance 1km > ranked
test "$(grep -c ' into Park$' ranked)" = 250000
test "$(grep -c '^249999  M[01] ' ranked)" = 2
test "$(grep -c ': Leap has a jump of 1000 m ' ranked)" = 250000
test "$(grep -c ': Hop reads 1.000 km, but is 0.980 km ' ranked)" = 250000
