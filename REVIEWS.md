# Reviews

## 2027-01-07, at 3c9cdc7

**No bug found.**

### What was tried
- 90 random games of 60 turns, with feasts and shut days, restarted from the save several times a
  day. A separate model, which took only the tables from the source, agreed on every milligram,
  verdict, payment, burn and point of renown in 2,748 open days and 891 shut ones. The forecast's
  flavors and warnings, and "Tomorrow you can count on", were true of the days that were opened.
- Saves: cut short at every byte, each number changed to nine odd values, reached through a link or a
  dangling one, deleted in use, killed 60 times in play, and shared by six runs at once. Nothing
  panicked, no move that had been shown was lost, and no cut file was opened or overwritten.
- Input: mixed case, CRLF, a byte-order mark, bad UTF-8, huge and negative amounts, a 20 MB line, the
  largest seed, and the game's own output and save as its input.
- A game of 20,000 days, with three purchases tried on each, took 43 s, ten times as long as 2,000.

### For the owner to decide
These are all as the ticket, NOTES.md or README.md say, but each could hurt a player.

1. **`shut` can burn a stew when `taste` gave no warning of burning.** With `--seed 7`, play `open`
   three times, then `water 1`, `taste` and `shut`. The forecast shows no burning, and warns only
   that there won't be enough to go round, which is a reason to shut. Shutting then gives "At 5 pm
   you smell burning", and the next morning the stew is burnt 12, where 10 leaves nobody content.
   The forecast is of an open day, as the ticket asks, and a low pot can end up thicker when shut.
   Should `taste` also warn when a shut day would burn?
2. **A feast forces the doors open, however bad the stew is.** With `--seed 7`, play `open`,
   `invite wren thursday`, `shut` and `shut`. On Thursday both `shut` and `cancel wren` are refused,
   so everyone on the road has to be served. This is the open question in NOTES.md.
3. **A save that has been altered can open without a word.** After `open` and `invite wren thursday`,
   remove `feasts` from the file. It opens with no booking, and the 30d is gone. A renown changed to
   100 opens too, and brings eight parties, though play never passes 96. The program itself was never
   seen to write such a file.
