#!/bin/sh
# Plays the built program, $PROGRAM, for five years, and then checks that a real file keeps a game.
set -eu

awk 'BEGIN {
  split("turnips barley onions salt bones cabbage thyme", wares)
  print "heat embers"
  for (day = 0; day < 1826; day++) {
    print "buy " wares[day % 7 + 1]
    for (liter = 0; liter < 10; liter++) print "water 1"
    print "open"
  }
}' > moves
"$PROGRAM" --seed 7 < moves > played
grep -q 'morning, day 1827 ' played

# A trace of Gran's stock is still there, and no line has outgrown the page.
tail -n 45 played | grep -q "^  Gran's stock .* a trace"
awk 'length > 78 { print; bad = 1 } END { exit bad }' played

head -n 240 moves | "$PROGRAM" inn --seed 7 > before
echo pot | "$PROGRAM" inn > after
grep -q 'morning, day 20 ' after
