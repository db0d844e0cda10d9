# Reviews

## 2027-01-09, after "One small hop shouldn't cost a race"
**No bug found.**

### What was tried
- About 30,000 generated runs, on the edges of wobbles, hops, pauses and jumps, against a separate
  model in exact fractions. The times, starts, places, broken runs and old laps all agreed, and the
  reasons added up.
- Odd files: empty, cut short, doubled, linked, piped in, with a byte order mark, repeated columns,
  stray quotes, odd numbers, and names with control characters or formulas. Also the limits of
  `--km` and `--distance`, a start below zero, a full disk and a missing `main.foreign`.
- Large files: a season of 8.6 million rows (`board` 6 s, `compare` 13 s, 610 MB), one run of
  5 million rows (5 s and 17 s), 50,000 runs, and 50,000 members who share a record.

### For the owner to decide
These aren't counted as bugs, but each could hurt a member. Samples are written as seconds/meters.

1. **A mended hop can make a race vanish without a word.** Ann runs 0/0, 1000/4000, 1001/4014,
   2500/10010, and Ben 0/0, 2600/10000. Her run is taken as 9,996 m, so at 10 km she's neither
   ranked nor listed as broken. `compare` leaves her out too, and says "The record stays with Ben
   (43:20.0)", though the group's older function gives her 41:37.5 on the watch's readings. The
   ticket asks for this, but a race is often stopped just past the line. Should she be told why?
2. **A second hop still costs the race.** 0/0, 1000/4000, 1001/4014, 2001/8014, 2002/8028,
   2600/10420 is broken at 10 km. Of 200 made-up 10.1 km races with about one hop an hour, 98 had a
   hop, and 30 of those still lost their time.
3. **So does one hop after an earlier jump,** even a glitch as the watch starts: 0/0, 1/40,
   1000/4000, 1001/4014, 2600/10420 is broken at 10 km. Mending every hop would settle this and 2.
   See also the open question in NOTES.md.
4. **A spike that comes back isn't mended away.** 0/0, 1000/4000, 1001/4020, 1002/4008, 2600/10400
   is broken at 10 km by "a jump of 12 m backward", though the watch was wrong for one second.
5. **The first 50 m of a paused ride can win a short record.** Ann runs 350 m in 70 s, pauses, and
   is driven off: 74/400, 374/4000. She gets 1:14.0 for 400 m, and beats a true 1:16.0.
6. **The limits that README.md names are real.** An unpaused ride, 0/0, 720/5000, takes the 5 km
   record in 12:00.0. A GPS error of 20 m over 4 s turns a 400 m of 1:20.0 into 1:16.0. Neither is
   flagged. A runner who forgets to resume halfway through 5 km gets no time, but is listed as broken.
7. **Ignoring case doesn't cover the Turkish ı and İ.** `Yılmaz` and `YILMAZ` are ranked as two
   members, in places 1 and 2. That's Unicode's default, which NOTES.md doesn't mention.

## 2027-01-09, a second look at the same code
**No bug found.**

### What was tried
- 10,000 generated runs, each against an altered copy: every row twice, the rows mixed, the clock or
  the odometer moved near its limit, and the members reversed. No time changed. A run cut short was
  never faster, and a longer distance always took longer.
- The Python beside the program: moved, reached by a link or the PATH, with an empty or misleading
  environment, beside files named like its modules, on one core, 16 at once, and killed while busy.
  The report was the same, or there was none and the exit code was README.md's.
- Input from a stalling pipe, a folder, closed streams and oddly named files. Spreadsheet exports
  with CR, CR LF, UTF-16, semicolons or empty rows. A refusal's line after blank lines and line
  breaks in names. Hebrew, Persian and emoji names, and options given to the wrong command.
- Shapes that could be slow: 250,000 members who share a record in `compare` (6 s), 90,000 uneven
  laps at `--km 40000` (1 s), and 800,000 steps of a millimeter (under 1 s).

### For the owner to decide
These are new, and each follows the rules as written. Samples are written as seconds/meters.

1. **A lost signal can still win 400 m, faster than anyone in a club runs.** Ann runs 0/0, 300/1200,
   360/1720, 660/2920, and Ben a true 1:00.0. She's first with 0:46.2, all inside the one silent
   minute, and nothing flags it. README.md names this gap.
2. **A last row in the same second can make a race vanish.** 0/0, 1200/4997, 1200/5001 ends in a
   wobble, so it's taken as 4,997 m. At 5 km Ann is neither ranked nor listed as broken, and the
   record "stays with" Ben's 21:40.0. A watch that adds a row when it's stopped could do this.
3. **Two people can become one.** `Weiß` runs 1 km in 5:00.0 in Park, and `Weiss` in 4:00.0 in Road.
   The board has only Weiß, first with 4:00.0, since ignoring case also makes ß and ss the same.
4. **One person can become two who look alike.** `Ann Lee` is ranked again if her name has a
   no-break space or two spaces in it, or a zero-width space or a direction mark after it, as pasted
   names may. So are `O'Neil` and `O’Neil`. A direction mark also prints as `�` in the sentences.
5. **A small error at a stop still costs a race.** Drifting back 11 m while standing, as in 0/0,
   600/2500, 610/2494, 620/2489, 630/2495, 1250/5100, is broken at 5 km. So is catching up by 12 m
   just before resuming: 0/0, 600/2500 paused, 660/2500 paused, 660/2512, 1300/5100. If the row at
   660/2500 isn't paused, that's a hop, and the time is 21:18.3.
6. **One missing reading, written as 0, breaks a race, and its line points to the start.** 0/0,
   600/2500, 601/0, 602/2508, 1250/5100 has "a jump of 2508 m in 1 s at 0.000 km", though the fault
   was at 2.5 km. One reading that's far too high lists a 2.4 km jog as a broken marathon.
7. **A watch that counts in hundredths of a mile gives no times.** With a row each second, every
   step forward is a jump of 16.094 m. The run is listed as broken, with a longest part of 0.000 km.
8. **Two outings with one name are joined if the odometer carries on.** 0/100000, 1500/105000,
   604800/105000, 606300/110000 is two 5 km runs a week apart, and is ranked at 10 km in 168:25:00.0.
9. **`--csv` passes on control characters in names,** which the tables replace. An escape sequence
   reaches the terminal, and `=1+1` gets no apostrophe after a zero byte. Whether a spreadsheet
   would run that wasn't tried.
