#!/bin/sh
# Plays the built program, $PROGRAM, for five years, and then checks that a real file keeps a game.
set -eu

awk 'BEGIN {
  split("turnips barley onions salt bones cabbage thyme", wares)
  print "heat embers"
  for (day = 0; day < 1826; day++) {
    print "buy " wares[day % 7 + 1]
    for (liter = 0; liter < 10; liter++) print "water 1"
    print "open"
  }
}' > moves
"$PROGRAM" --seed 7 < moves > played
grep -q 'morning, day 1827 ' played

# A trace of Gran's stock is still there, and no line has outgrown the page.
tail -n 45 played | grep -q "^  Gran's stock .* a trace"
awk 'length > 78 { print; bad = 1 } END { exit bad }' played

head -n 240 moves | "$PROGRAM" inn --seed 7 > before
echo pot | "$PROGRAM" inn > after
grep -q 'morning, day 20 ' after

# With a feast asked for every day, and water for all, each that's paid for is held once.
awk 'BEGIN {
  split("wren anselm hob tansy odile pip marl brask yusra gudrun quill fen", guests)
  split("monday tuesday wednesday thursday friday saturday sunday", weekdays)
  print "heat embers"
  for (day = 0; day < 1826; day++) {
    print "invite " guests[day % 12 + 1] " " weekdays[day % 7 + 1]
    for (liter = 0; liter < 20; liter++) print "water 1"
    print "open"
  }
  for (day = 0; day < 7; day++) {
    for (liter = 0; liter < 20; liter++) print "water 1"
    print "open"
  }
  print "feasts"
}' | "$PROGRAM" --seed 7 > feasted
booked=$(grep -c ' will feast here on ' feasted)
test "$booked" -gt 500
test "$(grep -c ', at the head of a feast$' feasted)" -eq "$booked"
tail -n 2 feasted | grep -q '^No feast is booked'
awk 'length > 78 { print; bad = 1 } END { exit bad }' feasted

# After five years with the doors shut, all that was bought is there, and the pot isn't empty.
awk 'BEGIN {
  print "buy 3 bones"
  print "heat embers"
  for (day = 0; day < 1826; day++) print "shut"
}' | "$PROGRAM" --seed 7 | tail -n 45 > quiet
grep -q 'morning, day 1827 ' quiet
grep -q '^The road goes by. You spend 0d on wood, and have 7d.$' quiet
grep -q '^  bones  *-  *-  *3.0 kg   day 1$' quiet
grep -q '^The pot holds 11.0 L ' quiet
