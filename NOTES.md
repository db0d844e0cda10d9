# Notes

## Open questions
- **How fast is an impossible jump?** The spec doesn't say. It's over 12.5 m/s between two samples, which no sprinter has reached. A bicycle ride, or a GPS error that's spread over a long gap, can stay under that and count as running.
- **Does ground that's covered while the watch is paused count?** It does, with its time, as long as it isn't a jump. Most watches record none.
- **What exactly did the older Python function do?** It wasn't supplied, so it's written here from the spec's words. Its splits are whole kilometers, and it knows nothing of jumps.

## Rules that must always hold
1. My best effort covers exactly the named distance.
2. Any time that I spent stopped within it counts, whether or not I paused my watch.
3. It never crosses a rejected jump.
4. No stretch of any of my runs was faster, wherever it began.
5. Running farther never makes my best effort slower.
6. A club record goes to whoever has the fastest time, and nobody else.
7. The reason that I'm given for a changed time is true, and its numbers add up.
