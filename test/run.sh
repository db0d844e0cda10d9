#!/bin/sh
# Runs the built program, with the Python that's shipped beside it.
set -eu

"$PROGRAM" demo > demo
grep -qxF 'The record changes hands, from Amara (19:21.6) to Ben (19:40.2).' demo
grep -qxF '    The winning stretch began at 1.565 km, 8:29.9 into River tempo.' demo

"$PROGRAM" sample > runs.csv
"$PROGRAM" compare runs.csv > compared
diff demo compared

code=0
"$PROGRAM" compare missing.csv 2> errors || code=$?
test "$code" = 2
grep -qF 'no such file or folder' errors
