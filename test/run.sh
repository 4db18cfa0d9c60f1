#!/bin/sh
# Tests the built program, $PROGRAM, on the commands that need no server. It runs in an empty folder.
set -eu

printf 'plan basic 9\n2024-04-11 ann subscribe basic c1\n2024-05-01 ann cancel\n' > book
"$PROGRAM" quote book > out
grep -q '^Total  *6.00$' out

code=0
"$PROGRAM" quote missing 2> err || code=$?
test "$code" = 2
grep -q 'no such file or folder' err

"$PROGRAM" --help | grep -q usage
