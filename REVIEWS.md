# Reviews

## 2027-01-09, after "One small hop shouldn't cost a race"
**No bug found.**

### What was tried
- About 30,000 generated runs, on the edges of wobbles, hops, pauses and jumps, against a separate
  model in exact fractions. The times, starts, places, broken runs and old laps all agreed, and the
  reasons added up.
- Odd files: empty, cut short, doubled, linked, piped in, with a byte order mark, repeated columns,
  stray quotes, odd numbers, and names with control characters or formulas. Also the limits of
  `--km` and `--distance`, a start below zero, a full disk and a missing `main.foreign`.
- Large files: a season of 8.6 million rows (`board` 6 s, `compare` 13 s, 610 MB), one run of
  5 million rows (5 s and 17 s), 50,000 runs, and 50,000 members who share a record.

### For the owner to decide
These aren't counted as bugs, but each could hurt a member. Samples are written as seconds/meters.

1. **A mended hop can make a race vanish without a word.** Ann runs 0/0, 1000/4000, 1001/4014,
   2500/10010, and Ben 0/0, 2600/10000. Her run is taken as 9,996 m, so at 10 km she's neither
   ranked nor listed as broken. `compare` leaves her out too, and says "The record stays with Ben
   (43:20.0)", though the group's older function gives her 41:37.5 on the watch's readings. The
   ticket asks for this, but a race is often stopped just past the line. Should she be told why?
2. **A second hop still costs the race.** 0/0, 1000/4000, 1001/4014, 2001/8014, 2002/8028,
   2600/10420 is broken at 10 km. Of 200 made-up 10.1 km races with about one hop an hour, 98 had a
   hop, and 30 of those still lost their time.
3. **So does one hop after an earlier jump,** even a glitch as the watch starts: 0/0, 1/40,
   1000/4000, 1001/4014, 2600/10420 is broken at 10 km. Mending every hop would settle this and 2.
   See also the open question in NOTES.md.
4. **A spike that comes back isn't mended away.** 0/0, 1000/4000, 1001/4020, 1002/4008, 2600/10400
   is broken at 10 km by "a jump of 12 m backward", though the watch was wrong for one second.
5. **The first 50 m of a paused ride can win a short record.** Ann runs 350 m in 70 s, pauses, and
   is driven off: 74/400, 374/4000. She gets 1:14.0 for 400 m, and beats a true 1:16.0.
6. **The limits that README.md names are real.** An unpaused ride, 0/0, 720/5000, takes the 5 km
   record in 12:00.0. A GPS error of 20 m over 4 s turns a 400 m of 1:20.0 into 1:16.0. Neither is
   flagged. A runner who forgets to resume halfway through 5 km gets no time, but is listed as broken.
7. **Ignoring case doesn't cover the Turkish ı and İ.** `Yılmaz` and `YILMAZ` are ranked as two
   members, in places 1 and 2. That's Unicode's default, which NOTES.md doesn't mention.
