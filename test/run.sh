#!/bin/sh
# Tests the built program, $PROGRAM. It runs in an empty folder.
set -eu

"$PROGRAM" --seed 1 < /dev/null > out
grep -q 'YOUR NEST' out
