# The Pot That Never Empties

Keep a roadside inn with one everlasting stew. Each morning you buy ingredients, add water and set
the heat. Everything goes from raw to tender to dissolved at its own pace while travelers ladle it
away, so today's cheap turnips are still there next week, and somebody will say so. Twelve travelers
use the road, each with tastes of their own. Delight one three times, and they leave a keepsake.

## Playing

    stet build
    tmp/main my-inn

That keeps the game in the file `my-inn` after every move, and carries on from it next time. With no
file, nothing is kept. `--seed 7` makes a new game's prices and travelers repeatable. A first day:

    buy 2 turnips
    water 3
    heat simmer
    taste
    open

`taste` forecasts the day's stew, `almanac` says what each ingredient does, `guests` says who likes
what, and `pot` and `market` list their contents. There are also `help` and `quit`.

A ware is named by three or more of its first letters, or by its whole name with an "s" added. `add`
means `buy`, and the amount may come before or after the name. `add 3 water` does what `water 3`
does, and `embers`, `simmer` or `boil` alone sets that heat.

## Keeping the doors shut

If the stew isn't fit to serve yet, `shut` passes the day without opening. Nobody is served and
nothing is earned. Travelers just pass by, so renown and the guest book stay as they were. The pot
cooks, steams and may burn as on any day, and wood costs the same. You can shut for as many days
running as you like, but not on the day of a feast. `taste` forecasts the day as it would go if
you opened, but also warns if the stew would burn only if you shut.

## Feasts

Once you've served a guest, you can stake money on them and a day, and cook toward it.

    invite hob friday
    feasts
    cancel hob
    taste hob

`invite` books the next Friday, so today's weekday means a week from today, and tomorrow is too
soon. Guests go by wren, anselm, hob, tansy, odile, pip, marl, brask, yusra, gudrun, quill and fen.
Names and weekdays are whole words, in any case. A guest can have one feast booked, and so can a
day. It costs 30d, and 10d more for each keepsake on the mantel, paid at once.

`feasts` lists the bookings and today's price, and the morning page lists the bookings too. `cancel`
returns half of what you paid, unless the feast is today or tomorrow. `taste hob` forecasts the
first bowl of anyone who's on the road today, host or not. Once you've served them, it also shows
what percent of it is their favorite, tender, which has to be 3% to count.

The host comes at their usual hour, wanting three times their usual bowls, and judges and pays as on
any day. They may go short or hungry, and there's no refund. For renown a feast counts as three
parties, and one delight wins the keepsake, unless it's already won. In that case `invite` says so,
but still books the feast, which can pay in bowls and renown.

## What's proved

These hold after every move that finishes, on any day of any game. They're about what happens in the
inn. Reading what you type, the text that's printed (the forecast and the reason for a refusal
included), and writing and reading a save are only tested. So are the tables of cooking times, heats
and usual prices, and working out a stew's flavor levels and thickness.

**The pot**
- It always holds from 4 to 40 liters.
- Every bowl that a guest gets weighs exactly 400 g. It takes the same share of the water and of
  every purchase that's in the pot when it's ladled, to within a milligram.
- Nothing can be picked back out. Buying, watering and setting the heat remove nothing. From opening
  to the next morning nothing is added, and whatever is gone went out in a guest's bowl or was steam.
- Steam is only water, and is the heat's own amount for each hour, unless the pot is dry or down to
  4 liters.
- Open or shut, everything cooks for 16 hours at the chosen heat and 8 on embers, and never goes back
  a stage.
- A thick stew burns at a boil, and a stodgy or dry one at a simmer too. Nothing else burns it.
  Whatever was in the pot then keeps the burn. How burnt a bowl tastes is only tested.
- "Oldest from" is the oldest day whose purchases of that ingredient still weigh a gram together. If
  no day's do, it's the oldest of all. Finding those purchases in the pot is only tested.

**Money**
- A purchase costs the market's price for the day, and is refused only if it isn't for sale, won't
  fit or costs more than you have. A refusal changes nothing.
- Every ware is on sale each day. One is half its usual price, one is double, and the rest are
  within a fifth of it, before rounding to whole pence.
- A party pays 1d, 2d, 3d, 4d or 6d a bowl, by the verdict on its first bowl, and it all goes into
  your purse. A day's wood costs 0d, 5d or 12d. You can always open on embers, and are never in debt.

**Guests**
- On an open day three parties come, and one more for each 20 points of renown. A feast's host comes
  too, if not among them. Each is served or turned away, and none goes short while the pot can spare
  a bowl.
- Renown starts at 20 and never passes 96, so seven parties are the most that come in play, or eight
  with a feast.
- A bowl counts as raw once a twentieth of it is raw. A guest's favorite counts once 3% of the bowl
  is that ingredient, tender. The figure that's worked out for `taste hob` is 3% or more for just
  those bowls. That it's given the guest's bowl, and printed, is only tested.
- A guest notices what they love or hate from a level of 15, finds it strong from 30, and minds a
  bowl that's two steps too thick or thin.
- A raw or burnt bowl leaves a guest unimpressed or disgusted. Nobody is delighted if they don't
  notice what they love, or if what they hate is strong.
- A bowl does delight a guest if it has their favorite and their thickness, what they love is strong
  but not overpowering, they don't notice what they hate, and it has no fault that anyone would find.
  What counts as burnt or as a fault, and the rest of the scoring, is only tested.
- Delighting every party never lowers renown, and disgusting every party never raises it.
- A keepsake comes at a guest's third delight, and at no other time. A delight at a feast counts as
  three.

**Feasts**
- A feast costs 30d and 10d for each keepsake, and is booked for two to seven days ahead. It's
  refused only if the guest was never served, the guest or the day is booked, it's tomorrow or it
  costs more than you have. A refusal changes nothing.
- A booking stays until it's canceled or its day is played, and that day is never skipped. Then the
  host comes exactly once, wanting three times their usual bowls, and nobody else's coming changes.
  No feast is held that wasn't booked.
- Canceling returns half of what was paid for that feast, and leaves the others. It's refused only
  if there's no such feast, or it's today or tomorrow.
- A host pays for each bowl by the same verdict as on any other day.

**Shut days**
- Nothing leaves the pot but steam. Every milligram of every purchase is there the next morning.
- One day passes, and its wood is paid for. Nobody is served or turned away, nothing is earned, and
  renown, the guest book and the bookings stay as they were.
- Shutting is refused if the wood costs more than you have or a feast is booked for today, and at no
  other time. A refusal changes nothing.
- A shut day burns the stew just when the forecast's trial of it does, and at the same hour. When
  `taste` warns of that is only tested.

**Commands**
- Looking at something changes nothing. Once a command has been read, it makes that move and no
  other. The heat stays as it was set.
- In a game that's kept in a file, any command that changes the inn has the new inn saved before its
  reply is ready. What the saving puts in the file is only tested.

The compiler also checks that a verdict can depend only on the guest and the bowl, that tastes are
constants, and that the program buys, waters, sets the heat, invites, cancels, opens and shuts only
in answer to the command that it last read.

## What's checked at run time

Arithmetic is checked for overflow. A saved game is checked as it's read: no field is missing or
unknown, the pot holds 4 to 40 liters, nothing in it is from a later day, and the day, the purse and
the burns are under ten billion. Each booking is for a guest who has been served, on a day from
today to a week ahead, at today's price or a lower one that feasts have had, and no guest or day has
two. There's no checksum, so a changed digit may go unnoticed. So may a lost booking, or the loss of
the whole list, which is left out when it's empty.

## What's only tested

- Flavors, thickness and scoring are compared with a plain version, and so are the bowls and burns of
  hundred-day games, with shut days and without.
- A shut day is compared with the same day opened, for its cooking and for tomorrow's prices and
  travelers.
- How far verdicts move renown, that a feast moves it three times, which travelers come and in what
  order, and reading commands.
- Games of many feasts are compared with a plain ledger of the bookings, the replies, the purse,
  renown and keepsakes.
- All of the printed text, including that the prices on the board are the ones charged, that the
  printed payments add up to the purse, and that a guest names the right day's cooking, for a
  flavor or for a favorite that's partly raw.
- The forecast's figures, marks and warnings, and the morning page, are compared with the day that's
  then played with the doors open, in carelessly kept inns, with feasts and without. So is
  `taste hob`. The almanac's times are compared with a real pot.
- For every guest, the favorite's row is compared with their verdict, and the guest book's advice is
  tried on them.
- When `taste` says nothing of burning, the day is played both open and shut, and burns neither way.
  That's tried on pots that are kept low and on the edge of burning.
- That the program carries out each line once, and saves each move before showing it. The file is
  read back after commands of every kind. Saving is tested against crashes, damaged files and two
  players at once.
- Simple robot innkeepers show that care pays, and that every guest can be won.
