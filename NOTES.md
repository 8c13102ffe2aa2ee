# Notes

## Open questions
- SPEC.md doesn't say whether a game is kept between runs. It is if the player names a file, and
  otherwise the program touches no file.
- SPEC.md gives no way to win or lose. The game never ends, and an inn can't go under.

## Rules that must always hold
1. A bowl takes the same share of everything in my pot, give or take rounding, and what's in the
   bowl is exactly what left the pot.
2. Boiling takes only water.
3. What I put in stays in until it's served. Nothing can be picked back out.
4. Everything goes from raw to tender to dissolved at its own pace, and never goes back.
5. A guest judges the bowl in front of them by their own lasting tastes, and by nothing else.
6. My pot never empties, and never overflows.
7. I pay the posted price, I get every penny that my guests pay, and I'm never in debt.
