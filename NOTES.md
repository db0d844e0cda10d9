# Notes

## Open questions
- **How fast is an impossible jump?** The spec doesn't say. It's over 12.5 m/s between two samples, which no sprinter has reached. A bicycle ride, or a GPS error that's spread over a long gap, can stay under that and count as running.
- **Does ground that's covered while the watch is paused count?** It does, with its time, as long as it isn't a jump. Most watches record none.
- **What exactly did the older Python function do?** It wasn't supplied, so it's written here from the spec's words. Its splits are whole kilometers, and it knows nothing of jumps.

## Rules that must always hold
1. My best effort covers exactly the named distance.
2. Any time that I spent stopped within it counts, whether or not I paused my watch.
3. It never crosses a rejected jump.
4. No stretch of any of my runs was faster, wherever it began.
5. Running farther never makes my best effort slower.
6. A club record goes to whoever has the fastest time, and nobody else.
7. The reason that I'm given for a changed time is true, and its numbers add up.

## Other rules
- Times are rounded up to a tenth of a second, and members with the same tenth share a record. A record changes hands whenever its holders differ, even if one only joins another.
- Standing still just before or after a stretch isn't part of it. A stretch may begin or end at the edge of a jump.
- If a member's stretches are equal to the millisecond, the one that's shown is from the run that's first in the file. Of exactly equal ones in a run, it's the earliest. The same goes for the old laps.
- Where a stretch began is given as the file's own distance, rounded down to a meter, and the time since the run's first sample, rounded up to a tenth. Whole laps count from that sample.
- A pause while standing at the old laps' first mark isn't among the pauses that they left out, since it's no part of the effort. A wait there with the timer running is part of the laps.
- If the old laps crossed jumps, only the first is named. Their pauses are given too, and so is any time that the stretch saves on the laps with those put back.
- A member with no time either way is left out of that distance's table.
- Names of members and runs ignore case and surrounding spaces, and are shown as first written. Rows of different runs may be mixed.
- A mistake anywhere in the file refuses all of it, with the line. That includes an unknown column, and a time that goes back within a run.
- Seconds run from 0 to 10,000,000,000 and meters from 0 to 100,000,000, so that interpolation is exact. Both are rounded to three places as they're read.
