# The Pot That Never Empties

Keep a roadside inn with one everlasting stew. Each morning you buy ingredients, add water and set
the heat. Everything goes from raw to tender to dissolved at its own pace while travelers ladle it
away, so today's cheap turnips are still there next week, and somebody will say so. Twelve travelers
use the road, each with tastes of their own. Delight one three times, and they leave a keepsake.

## Playing

    stet build
    tmp/main my-inn

That keeps the game in the file `my-inn` after every move, and carries on from it next time. With no
file, nothing is kept. `--seed 7` makes a new game's prices and travelers repeatable. A first day:

    buy 2 turnips
    water 3
    heat simmer
    taste
    open

`taste` forecasts the day's stew, `almanac` says what each ingredient does, `guests` says who likes
what, and `pot` and `market` list their contents. There are also `help` and `quit`.

## What's proved

These hold for every call that returns. Arithmetic is checked for overflow at run time.

- A bowl weighs exactly 400 g, and holds exactly what left the pot. It takes the same share of the
  water and of every purchase, to within a milligram.
- An hour on the fire removes only water, and takes nothing back to an earlier stage.
- Nothing can be picked back out. Buying, watering and setting the heat remove nothing, and of each
  ingredient, whatever is gone by the next morning went out in a guest's bowl.
- The pot always holds from 4 to 40 liters. A saved pot is checked for that as it's read.
- A purchase costs the market's price for the day, and is refused only if it isn't for sale, won't
  fit or costs more than you have. A refusal changes nothing.
- A day adds the takings to the purse, less the firewood, and you can always open on embers. Adding
  up the takings is only tested.
- A bowl that counts as raw or burnt leaves nobody content. What counts as such is only tested.
- A keepsake comes only from a delighted guest, and only once.

The compiler also checks that a verdict can depend only on the guest and the bowl, and tastes are
constants.

## What's only tested

The cooking times, the flavors and thickness, burning, how a bowl is scored, prices, renown, reading
commands and all of the printed text. Saving is tested against crashes, damaged files and two players
at once. Simple robot innkeepers show that care pays, and that every guest can be won.
