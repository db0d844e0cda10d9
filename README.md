# Fastest Stretch of a Run

Replaces a running group's whole-lap personal bests with the fastest stretch starting anywhere, and
shows which club records change hands. It also prints a record board at real race distances.

## Running it
Build it with `stet build`, which needs Python 3.11 and a C compiler. Keep `tmp/main.foreign`
beside `tmp/main`, since it has the group's older function (legacy/whole_laps.py) and its Python.

    tmp/main demo --km 5          # compare a made-up club
    tmp/main sample > runs.csv    # write that club's runs
    tmp/main compare runs.csv     # compare a file (- is standard input), at 1, 5 and 10 km
    tmp/main board runs.csv       # rank a file's members at race distances

The first of those prints:

    5 km
    Member     Laps  Stretch   Change  Stretch began
    Amara   19:21.6  20:56.2  +1:34.6  0.166 km, 0:38.9 into Town loop
    Ben     20:23.3  19:40.2  -0:43.1  1.565 km, 8:29.9 into River tempo
    Chloe   24:47.4  24:47.4   0:00.0  0.007 km, 0:02.7 into Track night
    Dev     21:38.8  22:18.2  +0:39.4  0.019 km, 0:05.0 into Park 5K
    Elif    20:26.9  20:25.5  -0:01.4  0.458 km, 2:14.6 into Harbor 10K

    The record changes hands, from Amara (19:21.6) to Ben (19:40.2).
      Amara: the laps in Town loop left out 1:35.0 of pauses, but another start saves 0:00.4.
      Ben: another start saves 0:43.1.
        The winning stretch began at 1.565 km, 8:29.9 into River tempo.
    Other changes:
      Dev: the laps in Tunnel route crossed a jump of 420 m in 5 s at 2.304 km.
      Elif: another start saves 0:01.4.

`--km` takes whole kilometers, and can be repeated. The file has a row for each sample:

    member,run,seconds,meters,paused
    Ann,Park,0,0,no
    Ann,Park,120,500,yes
    Ann,Park,180,500,no
    Ann,Park,300,1000,no

`seconds` is a clock that never pauses, and `meters` is the distance so far. `paused` is optional,
and `yes` means that the watch was paused until the next sample. Give each outing its own name,
since all of a member's rows with one name are one run. A file is refused, with the line, if a
sample is more than 10 m behind its run's previous one and more than an hour after it.

As a member's or a run's name is read, the invisible U+200B, U+200E, U+200F and U+FEFF are dropped.
Then each run of white space, no-break spaces included, becomes one plain space, and the name is
trimmed. If nothing is left, it's refused as blank. In matching names, case is ignored and `’`
equals `'`. The first spelling is shown, cleaned. Ignoring case has a limit: it makes `Weiß` and
`Weiss` one member, but leaves `Yılmaz` and `YILMAZ` two.

The exit code is 1 for a mistake in the file, 2 for a wrong option, a file that can't be read or a
missing `main.foreign`, and 3 if the Python raises an error or gives a wrong answer, or output is
lost. If Python's process dies, as it may when memory runs out, the command panics with 101.

## The record board
`board` reads and refuses files just as `compare` does, and ranks the same fastest stretches. The old
laps play no part. For the made-up club, `tmp/main board runs.csv --distance mile --distance 10km`
prints:

    Mile
    Place  Member    Time  Per km  Stretch began
        1  Amara   6:12.0  3:51.2  3.643 km, 15:43.1 into Town loop
        2  Ben     6:19.0  3:55.5  2.754 km, 13:11.1 into River tempo
        3  Elif    6:29.0  4:01.8  7.739 km, 32:16.1 into Harbor 10K
        4  Chloe   6:50.6  4:15.2  0.824 km, 4:44.5 into Track night
        5  Dev     7:09.6  4:27.0  1.099 km, 4:55.5 into Park 5K

    10 km
    Place  Member     Time  Per km  Stretch began
        1  Elif    40:59.4  4:06.0  0.483 km, 2:20.7 into Harbor 10K
        2  Amara   46:58.6  4:41.9  1.473 km, 6:56.5 into Sunday long
        3  Ben     47:19.8  4:44.0  0.000 km, 0:00.0 into River tempo
    Broken runs:
      Dev: Tunnel route has a jump of 420 m in 5 s at 2.304 km, and its longest part is 7.702 km.

**A GPS error weighs most at short distances.** An error of 20 m is too small to be a jump if it's
spread over a few seconds, but it's 5% of 400 m and only 0.2% of 10 km. The fastest stretch also
tends to be the one with the error in it. So check a short record before you publish it.

`--distance` can be repeated. It takes `mile`, `half`, `marathon`, or digits joined to `m`, `km` or
`mi`, as in `800m` or `10mi`. With `m` or `km` there may be up to three decimal places, as in `1.5km`.
The limits are 400 m and 100,000 km. The default is 400m, 1km, mile, 5km, 10km, half and marathon.
The shortest comes first, and equal distances get one section, named by the first given.

Members with the same tenth of a second share a place, as in 1, 1, 3, and come in the file's order.
`Per km` is the time as shown, divided by the distance and rounded up to a tenth.

Jumps cut a run into *parts*. A run is *broken* at a distance if its forward steps, jumps included,
add up to at least that distance, but no part is that long. The board lists it even if its member
has a time from another run. The jump that's named ends the longest part, or begins it if that's the
run's last. Of equal parts, the first is taken.

`--csv` prints only the rankings, for a spreadsheet. Open it with commas as the separator. A name
that would run as a formula gets an apostrophe in front. A control character in a name is printed as
`�`, here and in every other output.

    distance,place,member,seconds,run,start_meters,start_seconds
    Mile,1,Amara,372.0,Town loop,3643,943.1
    Mile,2,Ben,379.0,River tempo,2754,791.1

## What counts as running
A sample is a *wobble* if it's at most 10 m behind the previous one, or has the same time and is at
most 10 m ahead. It keeps its time and its `paused`, but is taken to be at the previous sample's
distance, as that one was taken.

A *step* runs from one sample to the next. No stretch crosses a *jump*, which is a step that:
- goes backward, or faster than 12.5 m/s,
- covers more than 100 m plus 7 m for each second that it lasts, as when a lost signal comes back
  far ahead (520 m in 60 s is allowed), or
- goes forward in a pause, and leaves that pause's total over 50 m. A pause is one or more paused
  steps in a row, and its total is the meters that they go forward. Up to 50 m counts, with its
  time, so drifting at a red light costs nobody a run.

A *hop* is a jump that goes forward by at most 25 m on a step that isn't paused, as when a watch
catches up after a bridge. It may take no time at all, and it's found once wobbles have been held.
A hop is *mended* unless an earlier jump of that run, mended or not, ended less than 60 s before the
hop began. The step keeps its time but covers no distance, and every later sample of that run is
taken to be that many meters further back, so the dropped meters add up. Readings of 500 m, 520 m a
second later, and then 1,020 m are taken as 500 m, 500 m and 1,000 m. The step is then no jump, and
a stretch may cross it.

Any other hop still cuts the run, since hops in a row look like a car. But a hop stays mended
whatever follows it, so a glitch on the way home can't cost you the race.

Times, laps and lengths use the distances as taken. But where a stretch began and where a jump was
are printed as the watch's own distance, with wobbles held and nothing dropped for earlier hops.

A run is *short* at a distance if its highest reading in the file is at least that far past its
first, but its forward steps as taken, jumps included, add up to less. `compare` and `board` end
that distance's section with a line for each, even if its member has a time from another run. Both
lengths are rounded down to a meter. Members, and then their runs, come in the file's order.

    Short runs:
      Ann: Race reads 10.010 km, but is 9.996 km without its hops and wobbles.

There are three limits to what the samples can tell:
- A ride with the watch running looks like fast running, so it can still take a record.
- A runner who forgot to resume looks like a paused ride, so no stretch crosses that part.
- A watch that counts in hundredths of a mile, with a row each second, gives no times. Each of its
  steps forward is a hop of 16 m, and they come too close together to be mended.

## What's proved
These hold for any samples that a file may have and any distance, to the millimeter, taking the pace
as steady from each sample to the next. Distances are as taken, with wobbles held and hops mended. A
*best effort* is a fastest stretch, and an *old best* is a time by whole laps.

For a best effort:
- It covers exactly the named distance, and crosses no jump. No pause in it moves the runner more
  than 50 m.
- Its time is all the time that passed in it, stopped, paused or not, rounded up.
- No stretch of any of the member's runs is faster, whichever millimeter it sets off from, and none
  in an earlier run is as fast. A member who has any stretch of the distance gets a best effort.
- Adding more running to the end of a recording, or another run, never makes it slower, or takes it
  away.
- It's never faster than 80 seconds a kilometer. If it lies within one step, it's slower than 1:47 a
  kilometer, or than 2:08 if it's a kilometer or more. That's still faster than anyone runs, so it
  doesn't keep out an unpaused ride or every GPS error.
- Where it began is worked out from its own run: the watch's own distance, which is never below
  zero, the time since that run's first sample, rounded up to a tenth of a second, and the run's
  name.

For the way that samples are taken:
- A sample is refused for its place in a run just when it's earlier than the previous one, or more
  than 10 m behind it and more than an hour later.
- A wobble is held as above, so it keeps its time, and the step to it is never a jump. Holding
  wobbles changes no other row.
- A hop is mended as above just when no jump ended less than 60 s before it. The step keeps its
  time, covers no distance and is no longer a jump. Every other step keeps its time and its length,
  and is a jump just if it was one. A run with no such hop is left as it is.
- Mending keeps each sample's distance on the watch, beside its distance as taken.
- Mending never makes a best effort slower than if the hops had cut the run, or takes it away. But
  it does shorten the run, so it can cost an old best.
- A later row never changes how an earlier one was held or mended, or which steps are jumps.

For the comparison:
- Each record, old and new, is held by just the members with the lowest time, to a tenth of a second.
- The verdict is "Nobody has a time at this distance." just when no member has one, old or new.
- Every holder of the new record gets a line for where their stretch began. Every holder, old or new,
  and everyone whose time changed, gets a line for the reason.
- A reason blames a jump just when the old laps crossed one, and it's the first that they crossed.
- The pauses that it blames are the time that the watch was really paused in those laps, from
  setting off past their first mark, to within a tenth of a second.
- Those pauses and what another start or run saves add up to the change. The one exception is laps
  that crossed a jump, where the new time may be slower still, or gone. Then no saving is given.
- A jump or a pause is put down to the run that the old laps were in.

For the board:
- At whole kilometers, it ranks the very stretch that the comparison finds for each member.
- Everyone with a time is ranked once, fastest first and then in the file's order. A place is one
  more than the number who were faster, to a tenth of a second.
- A pace per kilometer is the time divided by the distance, rounded up to a tenth.
- A run is listed as broken just when it covers the distance and has no stretch of it. Each is listed
  once, by member and then by run.
- A broken run's part is its longest, or the first of equals, and is shorter than the distance. Its
  jump is a real one that ends that part, or begins it if it's the last.

For short runs:
- A run is listed as short just when it is, with the length of its forward steps. Each is listed
  once, by member and then by run.
- A run whose readings reach the distance has a stretch, is broken or is short, and only one of
  those. Each row is proved to update how far they reach, but that this figure is kept with its run
  is only tested.

The proofs begin once a row has been read and its run found, and end once the answers are worked
out. That the printed tables, sentences and CSV show those answers is only tested, down to whether a
reason's line gives each of its causes. The proofs about members and records only cover a command
that finishes. They take each member's old best as given: both Python's choice of laps, and the
choice among the member's runs.

## What's checked as it runs
Nothing is proved about the Python. The laps that it picks as a member's best are checked on every
run: they have to be in the recording, and unless they cross a jump, their time has to be the
timer's, to the millisecond. If not, the command prints no comparison and exits with 3.

## What's only tested
- That the old best is the member's fastest laps, that its time is right where it crosses a jump,
  and that a right answer from Python is never refused.
- Reading the CSV, including how names are cleaned and matched, which run a row goes to, and a
  refusal's line and message.
- That each run is handed over for mending once, after its wobbles have been held.
- The options and the exit codes, including how a distance is read and headed, and the order of the
  board's sections.
- The wording and layout of the report and the board, including how a time or a distance is written,
  and which value goes in which cell.
- That a jump is printed at the watch's own distance, and that a stretch which sets off at a hop of
  no time is placed after it.
- The board's CSV, with its quotes and apostrophes.
- That no name puts a control character in any output.

The way from the CSV to the whole report, Python included, is compared with a slow model on generated
clubs (src/model.tests), and so are the board and its CSV. The built program is also run on a million
samples, with and without hops, on runs with wild distances, and on a board of a quarter of a million
members.
