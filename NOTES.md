# Notes

## Open questions
- SPEC.md doesn't say whether a game is kept between runs. It is if the player names a file, and
  otherwise the program touches no file.
- SPEC.md gives no way to win or lose. The game never ends, and an inn can't go under.
- Should an eighth party be able to come? It would take 100 renown, and rounding keeps renown from 5
  to 96. Rounding also stops it up to 5 points short of what guests think, so an inn that always
  pleases settles at 71 from below, with six parties, and at 80 from above, with seven. Rounding
  toward each verdict would cure both, and would change the game's balance.
- Should the oldest traces ever leave the pot? The ladle rounds the oldest shares down, so up to
  100 mg stays for good. That keeps a trace of Gran's stock, as the ending says, but it can also keep
  a speck of some old purchase, which the list then shows as the oldest. Rounding evenly would in
  time serve both.
- Should `buy 2 cabbages` and `add water` be understood? A ware is named by three or more of its
  first letters, and `add` means `buy`, so both get "Nobody here has heard of that".

## Rules that must always hold
1. A bowl takes the same share of everything in my pot, give or take rounding, and what's in the
   bowl is exactly what left the pot.
2. Boiling takes only water.
3. What I put in stays in until it's served. Nothing can be picked back out.
4. Everything goes from raw to tender to dissolved at its own pace, and never goes back.
5. A guest judges the bowl in front of them by their own lasting tastes, and by nothing else.
6. My pot never empties, and never overflows.
7. I pay the posted price, I get every penny that my guests pay, and I'm never in debt.

## Other rules that a player would notice
- A liter weighs a kilogram. Neither the ladle nor the fire takes the last 4 liters, so a party may
  go short or be turned away.
- The inn is open from 6 am to 10 pm at the chosen heat, and is on embers overnight. The heat stays
  as it was set until it's changed.
- What's bought goes straight into the pot. There's no larder, and no undo. Tasting takes nothing.
- Wood is paid for on opening: nothing for embers, 5d for a simmer and 12d for a boil.
- A thick stew burns at a boil, and a stodgy or dry one at a simmer too. The burnt taste stays with
  whatever was in the pot then.
- A guest judges their party's first bowl, and pays 1d, 2d, 3d, 4d or 6d for each bowl by that
  verdict. Even the worst stew earns something.
- A bowl counts as raw once a twentieth of it is. A favorite counts once 3% of the bowl is that
  ingredient, tender.
- A guest notices what they love or hate from a level of 15, and finds it strong from 30. They mind
  a bowl that's two steps thicker or thinner than they like.
- A guest puts a flavor down to the ingredient that gives most of it, and to the day whose purchases
  of that give most.
- Renown follows recent verdicts, and a party that's turned away counts as disgusted. Three parties
  come each day, and one more for each 20 points.
- Each day one ware is half price, rounded down, and one is double. The rest drift by up to a fifth.
  On the first day, the cheap one is turnips.
- The guest book shows only what a guest loves until they've been served.
- A file that isn't a whole, playable inn is refused and left alone. If two runs share a file, the
  one that finds it changed stops without saving. Both exit with 1. `--seed` is ignored for a saved
  game.
