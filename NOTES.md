# Notes

## Rules that must always hold
1. My best effort covers exactly the named distance, to the millimeter, whatever that distance is.
2. All the time that passed within it counts. No stop, pause, wobble or mended hop takes any out of my run.
3. It never crosses a jump of any kind, and none of a mended hop's meters count toward it.
4. No stretch of any of my runs was faster, wherever it began.
5. Adding rows to the end of my run never changes how its earlier rows are taken, so in a file that's accepted it never makes my best effort slower.
6. The step to a wobble never breaks my run, and mending a hop never makes my best effort slower.
7. A club record goes to whoever has the fastest time, and nobody else.
8. The reason that I'm given for a changed time is true, and its numbers add up.
9. Everyone with a time is ranked once, and my place is one more than the number who were faster.
10. At whole kilometers, the board and the comparison give me the same time and start.
11. If my run covers the distance, or its readings reach it, then it has a stretch, is broken or is short, and only one of those. Both commands list a short run, but only the board lists a broken one. Either line is true.
12. No name in the file can put a control character in any output.

## Other rules
- The older function in legacy/whole_laps.py knows nothing of jumps, and counts its laps from a run's first sample.
- A record changes hands whenever its holders differ, even if one only joins another.
- A pause's total includes its steps that are jumps for another reason, and any that come before the stretch or the laps. Going backward takes nothing off it.
- The step after a wobble may be a jump, since it's measured from the distance as taken. Readings of 500 m and 510 m in one second, and 514 m in the next, are a hop of 14 m in 1 s.
- A distance that starts again within the hour is one run with a jump in it. The old laps stop counting until the distance passes its earlier high.
- Standing still just before or after a stretch isn't part of it. That includes a mended hop, even one that takes no time, so such a stretch begins at the reading after it. A stretch may begin or end at the edge of a jump.
- If a member's stretches are equal to the millisecond, the one that's shown is from the run that's first in the file. Of exactly equal ones in a run, it's the earliest. The same goes for the old laps.
- The distance at which a stretch began is rounded down to a meter.
- A pause while standing at the old laps' first mark isn't among the pauses that they left out, since it's no part of the effort. A wait there with the timer running is part of the laps.
- If the old laps crossed a jump, the reason also gives their pauses, and any time that the stretch saves on the laps with those put back.
- A member with no time either way is left out of that distance's table.
- In a name, a tab or a line break is white space and not a control character. An accented letter matches whether it's written as one character or two.
- Seconds run from 0 to 10,000,000,000 and meters from 0 to 100,000,000, so that interpolation is exact. Both are rounded to three places as they're read.
- The board's distances are written in lower case, with no sign or space, and are checked before the file is read. `1mi` is headed `1 mi`, and `1000m` is headed `1000 m`.
- Whether a run is short is decided to the millimeter, so at a distance that isn't whole meters, its two lengths may be printed alike.
- A run's parts are compared to the millimeter. A lone sample between two jumps, or between a jump and either end of the run, is a part of no length.
- In the board's CSV, a member's or a run's name counts as a formula if it begins with `=`, `+`, `-` or `@`, or a full-width form of one, even if it's only a number such as `-5`.
- A mark that changes the direction of text is replaced like a control character, unless it was dropped as the name was read. The one exception is U+061C, which the tables leave out.
