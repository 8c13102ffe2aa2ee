# Notes

## Open questions
None.

## Rules that must always hold
1. A bowl takes the same share of everything in my pot, give or take rounding, and what's in the
   bowl is exactly what left the pot.
2. Nothing leaves my pot but in a guest's bowl or as steam, and steam is only water. So nothing can
   be picked back out, and a shut day takes only steam.
3. Everything goes from raw to tender to dissolved at its own pace, whether I open or shut, and
   never goes back.
4. My pot never empties, and never overflows.
5. A guest judges the bowl in front of them by their own lasting tastes, and by nothing else, not
   even a feast.
6. I pay the posted price, I get every penny that my guests pay, and I'm never in debt.
7. Every feast that I pay for is either held once, on its day, or canceled for half of what I paid.
8. A line that's refused changes nothing.
9. The morning page and the forecast are true of the day that I then open. A favorite's row shows 3%
   or more for a guest's bowl exactly when it counts in their verdict. If `taste` says nothing of
   burning, the stew doesn't burn that day, whether I open or shut.
10. If my game is kept in a file, every move is saved before I'm shown it, and later versions of the
    program still open it.

## Other rules that a player would notice

### Commands
- Commands can be typed in any case. `add` means `buy`, and the amount may come before or after the
  name. `embers`, `simmer` or `boil` alone sets that heat.
- A ware is named by three or more of its first letters, or by its whole name with an "s" added.
  Water and Gran's stock aren't wares, and have no plural.
- A `buy` or `add` whose next or last word is `water` is an order for water, and any other words are
  its amount. So `add some water` is asked for whole liters.
- Guests go by wren, anselm, hob, tansy, odile, pip, marl, brask, yusra, gudrun, quill and fen.
  Those names and the weekdays have to be whole words.
- `shut` is refused for the first of these: more words after it, wood that can't be paid for, and a
  feast today.
- `invite` is refused for the first of these: its wording, a guest who was never served, one who is
  already booked, tomorrow, a day that's taken, and the price.

### The pot and the market
- A liter weighs a kilogram. Neither the ladle nor the fire takes the last 4 liters, so a party may
  go short or be turned away. Each heat steams away its own amount an hour, while there's water.
- The ladle rounds the oldest shares down, so the oldest milligrams may stay in the pot for good.
- The chosen heat lasts from 6 am to 10 pm, and stays as it was set until it's changed. Its wood is
  paid for on `open` or `shut`.
- "Oldest from", in the evening's list and in `pot`, is the oldest day whose purchases of that
  ingredient still weigh a gram or more together. Gran's day counts as a day. If no day has a gram
  left, it's the oldest that has any.
- The almanac's hours are by the clock, from 6 am, with the day at a simmer and the night on embers.
  Its days are right to within a day.
- Every ware is on sale each day. One is half price, rounded down, and one is double. The rest drift
  by up to a fifth. On the first day, the cheap one is turnips.

### Guests
- A bowl counts as raw once a twentieth of it is. A favorite counts once 3% of the bowl is that
  ingredient, tender.
- A guest notices what they love or hate from a level of 15, and finds it strong from 30. They mind
  a bowl that's two steps thicker or thinner than they like.
- A bowl is just what a guest wants if it has their favorite and their thickness, what they love is
  strong but not overpowering, and they don't notice what they hate.
- A guest puts a flavor down to the ingredient that gives most of it, and to the day whose purchases
  of that give most.
- A complaint of raw food names a day only if the guest also praises that ingredient aloud. It's the
  day that most of the raw part is from, or the oldest on a tie.
- Shutting doesn't put off tomorrow's prices or travelers. They go by the day, and the number of
  parties by renown.
- The guest book shows only what a guest loves until they've been served.
- Renown starts at 20 and follows recent verdicts, and a party that's turned away counts as
  disgusted. Delighting everyone never lowers it, and disgusting everyone never raises it. Rounding
  keeps it from 5 to 96, so seven parties are the most that come in play, or eight with a feast.

### Feasts
- Today's weekday means a week from today, and today's own feast doesn't take that day. The morning
  page lists the bookings.
- A guest whose keepsake is already won can still be booked, and `invite` says that it's won.
- The host comes at their usual hour, and takes nobody's place on the road. Parties of the same hour
  are served in the guest book's order, host or not.
- A host may go short or hungry, with no refund. For renown they count three times in a row, even if
  they're turned away.

### The forecast
- `taste hob` gives the same warnings as `taste`, which are about the whole day. For a guest who
  isn't on the road it gives no forecast, and so no warnings. With a word that's no guest's name,
  it's an unknown command.
- The favorite's row is only in `taste hob`, and only once that guest has been served. It shows what
  percent of the stew is their favorite, tender, rounded down.
- The warning that shutting would burn the stew follows the other warnings, and comes before any
  about wood. It's given even if the wood can't be paid for, but not on the day of a feast.

### Saved games
- The program touches no file but the one that the player names. `--seed` is ignored for a saved
  game, and input has no size limit.
- A file that isn't a whole, playable inn is refused and left alone. If two runs share a file, the
  one that finds it changed stops without saving. Both exit with 1.
- A save is damaged if a field is missing or unknown, the pot is outside its limits or holds
  something from a later day, the day, the purse or a burn has reached ten billion, or a booking
  couldn't have been made.
- A save lists bookings only while there are any, so one that has lost its whole list opens with
  none, as an older save does.
