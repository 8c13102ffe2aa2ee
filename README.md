# The Pot That Never Empties

This is a terminal game about keeping a roadside inn with one everlasting stew. Each morning you buy
ingredients, add water and set the heat. Everything goes from raw to tender to dissolved at its own
pace while travelers ladle it away, so today's cheap turnips are still there next week, and somebody
will say so.

Twelve travelers use the road, each with tastes of their own. Delight one three times, and they
leave a keepsake. See if you can win all twelve. The game never ends, and your inn can't go under.

## Your first day

Build the game, and start it:

    stet build
    tmp/main my-inn --seed 7

It's saved in the file `my-inn` after every move, and carries on from there next time. With no file,
nothing is kept. The seed decides the prices and the travelers, so leave it out for a game of your
own.

The morning page shows your pot, who's on the road and what's at the market. Prices are in pence,
written `d`. Turnips are cheap today, so type these lines:

```text
buy 2 turnips
water 3
taste
open
```

What you buy goes straight into the pot, for good:

```text
In goes 2.0 kg of turnips, for 2d. You have 38d, and room for 10.9 L.
At this heat, it'll be ready by 10 am.
The pot holds 32.0 L of brothy stew, with room for 7.9 L more.
```

`taste` forecasts the stew as it will be if you open, and warns you if it will burn, be raw or run
short. `open` plays the day, and each guest says what they think. Here are the last two:

```text
2 pm: Pip the goose-girl, with her little brothers
    "Tender carrots! How did you know? I do wish it were more sweet. It's all
    right, I suppose."
    CONTENT: pays 9d for 3 bowls.

6 pm: Yusra the spice trader, with her muleteers
    "I do wish it were more fiery. I would not carry it far."
    UNIMPRESSED: pays 6d for 3 bowls.

Takings: 27d for 10 bowls, less 5d for wood. Purse: 60d. Renown: 28 (was 20).
```

A list of what's still in the pot follows, and then it's Tuesday. Better verdicts pay more and raise
your renown, which brings more guests. `guests` says who likes what, `almanac` says what each
ingredient does, and `help` lists every command. `quit` stops the game.

## The days after

**The heat** is set by `heat embers`, `heat simmer` or `heat boil`, and a day's wood for them costs
0d, 5d or 12d. A hotter fire cooks faster, but steams away more water and may burn the stew.

**If the stew isn't fit to serve,** `shut` passes the day without opening. The pot cooks, steams and
may burn as on any day, and wood costs the same. Travelers just pass by, so you earn nothing and
lose no renown. You can shut for as many days as you like, but not on the day of a feast. `taste`
also warns you if only shutting would burn the stew.

**A feast** stakes money on a guest whom you've served. `invite hob friday` books one for the next
Friday, which has to be two to seven days ahead. A guest can have one booking, and so can a day. It
costs 30d, and 10d more for each keepsake that you have, paid at once. `feasts` lists the bookings,
and `cancel hob` returns half of what you paid, unless the feast is today or tomorrow.

The host wants three times their usual bowls, and counts as three parties for your renown. One
delight wins their keepsake, unless it's already won. On the day, `taste hob` forecasts his first
bowl, as it does for anyone on the road.

## What's proved

These hold after every move that finishes, on any day of any game.

- **The pot** always holds from 4 to 40 liters. Every bowl weighs 400 g, and takes the same share of
  the water and of each purchase, to within a milligram. Nothing leaves but in a bowl or as steam,
  and steam is only water.
- **Cooking** lasts 16 hours at the chosen heat and 8 on embers, open or shut, and nothing goes back
  a stage. A thick stew burns at a boil, and a stodgy or dry one at a simmer too. Nothing else burns
  it, and whatever was in the pot keeps the burn.
- **Money** adds up. A purchase costs the day's price, and is refused only if it isn't for sale,
  won't fit or costs more than you have. A party pays 1d, 2d, 3d, 4d or 6d a bowl, by the verdict on
  its first, and you get all of it. You can always open on embers, and are never in debt.
- **Guests** come on an open day in three parties, and one more for each 20 points of renown. A
  feast's host comes too, if not among them. Nobody goes short while the pot can spare a bowl. A
  keepsake comes at a guest's third delight and at no other time, and a delight at a feast counts
  as three.
- **A verdict** depends only on the guest and the bowl. A raw or burnt bowl leaves a guest
  unimpressed or disgusted. Nobody is delighted if they don't notice what they love, or if what they
  hate is strong. A bowl with no fault delights a guest if it's just what they want.
- **Feasts** are booked, priced and refunded as described above. A booking stays until it's canceled
  or its day is played. Then the host comes exactly once, wanting three times their usual bowls.
- **A shut day** takes nothing from the pot but steam, and nothing from the purse but the price of
  the wood. Renown, the guest book and the bookings stay as they were.
- **A command,** once it's been read, makes its own move and no other. Looking changes nothing, and
  nor does a move that's refused. In a game that's kept, a changed inn is handed over to be saved
  before the reply is shown.

`stet prove` checks these, and some finer points that `stet prove --list-claims` lists.

## What's only tested

- Reading what you type is only tested, and so is all the printed text, from the guests' comments to
  the reason for a refusal. The forecast and the morning page are compared with the day that's then
  played, and the warnings of burning are tried both open and shut.
- Flavors, thickness, how burnt a bowl tastes, what counts as a fault and the rest of the scoring
  are compared with a plain version.
- The cooking times, the heats and the usual prices are only tested. So are which travelers come,
  and how far a verdict or a feast moves renown.
- Writing and reading a save are tested against crashes, damaged files and two players at once. A
  save is checked each time that it's read, but it has no checksum, so a changed digit may go
  unnoticed.
- Simple robot innkeepers show that care pays, and that every guest can be won.

`stet test --scripts` runs the tests. [NOTES.md](NOTES.md) has the finer rules of the game.
