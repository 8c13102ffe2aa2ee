# Notes

## Open questions
None.

## Rules that must always hold
1. A bowl takes the same share of everything in my pot, give or take rounding, and what's in the
   bowl is exactly what left the pot.
2. Boiling takes only water.
3. What I put in stays in until it's served. Nothing can be picked back out.
4. Everything goes from raw to tender to dissolved at its own pace, and never goes back.
5. A guest judges the bowl in front of them by their own lasting tastes, and by nothing else. Money
   can't sway a verdict: a host judges a bowl just as on any other day.
6. My pot never empties, and never overflows.
7. I pay the posted price, I get every penny that my guests pay, and I'm never in debt.
8. A line that's refused changes nothing.
9. What the forecast and the morning page tell me is true of the day that I then play, if I open.
10. My saved inn still opens.
11. Every feast that I pay for is either held once, on its day, or canceled for half of what I paid.
12. On a shut day, nothing leaves my pot but steam.
13. A shut day cooks everything for just as long as an open one.
14. If `taste` says nothing of burning, the day that I then play doesn't burn the stew, whether I
    open or shut.
15. The favorite's row shows 3% or more for a guest's bowl exactly when their favorite counts in
    their verdict.
16. If my game is kept in a file, every move is saved before I'm shown it.

## Other rules that a player would notice
- The game never ends, and an inn can't go under.
- A liter weighs a kilogram. Neither the ladle nor the fire takes the last 4 liters, so a party may
  go short or be turned away.
- The ladle rounds the oldest shares down, so the oldest milligrams may stay in the pot for good.
- "Oldest from", in the evening's list and in `pot`, is the oldest day whose purchases of that
  ingredient still weigh a gram or more together. Gran's day counts as a day. If no day has a gram
  left, it's the oldest that has any.
- The day runs from 6 am to 10 pm at the chosen heat, open or shut, and the night is on embers. The
  heat stays as it was set until it's changed.
- The almanac's hours are by the clock, from 6 am, with the day at a simmer and the night on embers.
  Its days are right to within a day.
- What's bought goes straight into the pot. There's no larder, and no undo. Tasting takes nothing.
- A `buy` or `add` whose next or last word is `water` is an order for water, and any other words are
  its amount. So `add some water` is asked for whole liters. Water and Gran's stock aren't wares, and
  have no plural.
- Wood is paid for on `open` or `shut`: nothing for embers, 5d for a simmer and 12d for a boil.
- On a shut day travelers pass by, and aren't turned away, so renown and the guest book don't change.
  Nor do the bookings, or tomorrow's prices and travelers. Any number of days running can be shut.
- `shut` is refused for the first of these: more words after it, wood that can't be paid for, and a
  feast today.
- A thick stew burns at a boil, and a stodgy or dry one at a simmer too. The burnt taste stays with
  whatever was in the pot then.
- A guest judges their party's first bowl, and pays 1d, 2d, 3d, 4d or 6d for each bowl by that
  verdict. Even the worst stew earns something.
- A bowl counts as raw once a twentieth of it is. A favorite counts once 3% of the bowl is that
  ingredient, tender.
- A guest notices what they love or hate from a level of 15, and finds it strong from 30. They mind
  a bowl that's two steps thicker or thinner than they like.
- A guest puts a flavor down to the ingredient that gives most of it, and to the day whose purchases
  of that give most.
- A guest who praises their favorite aloud, and also calls it raw, names the day that most of the raw
  part is from, the oldest on a tie. No other complaint of raw food names a day.
- Renown follows recent verdicts, and a party that's turned away counts as disgusted. Three parties
  come each day, and one more for each 20 points. Rounding keeps renown from 5 to 96, so seven
  parties are the most that come in play, or eight with a feast.
- A feast can be booked from two to seven days ahead, for a guest who has been served. A guest has
  one booking at most, and so has a day. Today's feast doesn't take the same weekday next week.
- A feast costs 30d, and 10d more for each keepsake on the mantel, paid at once. Canceling returns
  half of what was paid, whatever the price is by then. It's too late on the day or the day before.
- An `invite` is refused for the first of these: its wording, a guest who was never served, one who
  is already booked, tomorrow, a day that's taken, and the price. The guest comes before the day,
  and both are whole words.
- The host comes once, at their usual hour, wanting three times their usual bowls. Nobody else's
  coming changes. Parties of the same hour are served in the guest book's order, host or not.
- A host may go short or hungry, with no refund. For renown a feast counts as three parties in a
  row, even if it's turned away. A delight at a feast counts as three, and nobody gives a second
  keepsake.
- `taste hob` gives the same warnings as `taste`, which are about the whole day. For a guest who
  isn't on the road it gives no forecast, and so no warnings. With a word that's no guest's name,
  it's an unknown command.
- The warning that shutting would burn the stew follows the other warnings, and comes before any
  about wood. It's given even if the wood can't be paid for, but not on the day of a feast.
- Each day one ware is half price, rounded down, and one is double. The rest drift by up to a fifth.
  On the first day, the cheap one is turnips.
- The guest book shows only what a guest loves until they've been served. Until then, `taste hob` has
  no row for their favorite either, and plain `taste` never has one. The row is rounded down.
- A game is kept only in a file that the player names. Otherwise the program touches no file.
- Input has no size limit, and a save has no checksum.
- A file that isn't a whole, playable inn is refused and left alone. If two runs share a file, the
  one that finds it changed stops without saving. Both exit with 1. `--seed` is ignored for a saved
  game.
- A save lists bookings only while there are any, so one that has lost its whole list opens with
  none, as an older save does. A booking that couldn't have been made counts as damage.
