# Reviews

## 2027-01-07, at 3c9cdc7

**No bug found.**

### What was tried
- 90 random games of 60 turns, with feasts and shut days, restarted from the save several times a
  day. A separate model, which took only the tables from the source, agreed on every milligram,
  verdict, payment, burn and point of renown in 2,748 open days and 891 shut ones. The forecast's
  flavors and warnings, and "Tomorrow you can count on", were true of the days that were opened.
- Saves: cut short at every byte, each number changed to nine odd values, reached through a link or a
  dangling one, deleted in use, killed 60 times in play, and shared by six runs at once. Nothing
  panicked, no move that had been shown was lost, and no cut file was opened or overwritten.
- Input: mixed case, CRLF, a byte-order mark, bad UTF-8, huge and negative amounts, a 20 MB line, the
  largest seed, and the game's own output and save as its input.
- A game of 20,000 days, with three purchases tried on each, took 43 s, ten times as long as 2,000.

### For the owner to decide
These are all as the ticket, NOTES.md or README.md say, but each could hurt a player.

1. **`shut` can burn a stew when `taste` gave no warning of burning.** With `--seed 7`, play `open`
   three times, then `water 1`, `taste` and `shut`. The forecast shows no burning, and warns only
   that there won't be enough to go round, which is a reason to shut. Shutting then gives "At 5 pm
   you smell burning", and the next morning the stew is burnt 12, where 10 leaves nobody content.
   The forecast is of an open day, as the ticket asks, and a low pot can end up thicker when shut.
   Should `taste` also warn when a shut day would burn?
2. **A feast forces the doors open, however bad the stew is.** With `--seed 7`, play `open`,
   `invite wren thursday`, `shut` and `shut`. On Thursday both `shut` and `cancel wren` are refused,
   so everyone on the road has to be served. This is the open question in NOTES.md.
3. **A save that has been altered can open without a word.** After `open` and `invite wren thursday`,
   remove `feasts` from the file. It opens with no booking, and the 30d is gone. A renown changed to
   100 opens too, and brings eight parties, though play never passes 96. The program itself was never
   seen to write such a file.

## 2027-01-07, at e774848

**No bug found.** This review looked where the one above didn't: the guests' words, the lists, saves
from earlier versions, and a real terminal.

### What was tried
- What guests say: 8,818 comments against a separate model of the bowl, which took only the tables
  from the source. Each of the 3,075 flavors that was put down to a purchase was there, and had the
  right ingredient and day. Whatever was called raw was raw. Another 93,394 comments, from 3,000
  random games, were searched for contradictions. Nothing panicked, and no line outgrew the page.
- The closing list, the guest book, keepsakes and the feast's price agreed with that model on 2,700
  days. From a save written by hand, the last two keepsakes came on one day, the ending was shown
  once, and a feast booked before them was refunded at half of its old price.
- Saves from five earlier versions, back to 658871a, 20 of each. All opened, and 15 more turns left
  the same file, byte for byte, as the old version wrote. The 19 given cases pass too.
- A real terminal and a pipe, with Ctrl-C, Ctrl-D and a hang-up. Replies came at once, and moves were
  kept. A save that outgrew the file size limit stopped the game, and the last one still opened.
- As the save: a folder, a missing folder, an empty file, odd and long names, a hard link, and
  reformatted JSON. A named pipe with no writer waits for good, as `cat` does. Closed input, and
  closed or full output, end the game with a message. Denied permissions weren't tried.
- A pot of 4,891 separate purchases: opening its save, `taste`, `pot` and `open` took 0.03 s.

### For the owner to decide
None of these breaks a rule, but each could mislead a player.

1. **A feast can be bought for a keepsake that's already won, with no warning.** `help` says of a
   feast that "one delight wins the keepsake", and README.md says much the same. Only NOTES.md says
   that nobody gives a second. With ten keepsakes, Hob's among them, `invite hob thursday` takes 130d
   with the usual reply. His nine bowls can bring in 54d at most, and canceling loses 65d. Should
   `invite` say that he has already left his?
2. **"A good kilo of their favorite" isn't enough in a well-filled pot, and `taste` doesn't show
   it.** With `--seed 7`, play `buy 1 onions`, `buy 1 pepper`, `water 6` and `open`, and Yusra praises
   the onions and is content. With `water 8` they're under 3% of her bowl, and she's unimpressed,
   without a word about them. The game never mentions the 3%, and `taste yusra` has no row for it, so
   a feast could be lost this way. Should it show the guest's favorite?
3. **A guest can call one ingredient both perfect and raw.** With `--seed 8`, play `buy 2 turnips`,
   `open`, `buy 2 turnips`, `embers` and `open`. Anselm says "Ah, turnips, and done just right! You
   can't serve turnips raw like this!" The first is true of yesterday's and the second of today's, and
   the verdict is right. 140 of the 93,394 comments praised and faulted one ingredient in this way.
   Should these remarks name the day, as those on flavors do?
