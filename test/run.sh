#!/bin/sh
# Plays the built program, $PROGRAM, for a day. It runs in an empty folder.
set -eu

printf 'buy 2 turnips\nwater 3\nopen\nquit\n' > moves
"$PROGRAM" --seed 7 < moves > first
grep -q '^Takings: ' first
grep -q '^  turnips .* day 1$' first
grep -q 'Tuesday morning, day 2' first

# The same seed and the same moves give the same game.
"$PROGRAM" --seed 7 < moves > second
cmp first second
