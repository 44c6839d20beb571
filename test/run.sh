#!/bin/sh
# Runs the built program, $PROGRAM, in an empty folder.
set -eu

largest_seed=18446744073709551615
"$PROGRAM" --seed $largest_seed > printed
"$PROGRAM" --seed $largest_seed --out saved
cmp printed saved
grep -q 'Everything is as it began' saved

"$PROGRAM" | grep -q 'A suitcase for'
"$PROGRAM" --help | grep -q usage
