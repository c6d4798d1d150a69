# Notes

## What must always hold
These hold in every garden, chilled or not, unless they say otherwise.

1. The wool on me and the wool on the ground always add up to the same length, in one unbroken strand from the peg to me. My last stitch can never be spent.
2. Frost plays by the printed rules: one square a turn, next to frost, and never onto wool, a stone or me.
3. A seedling that I've looped stays safe for as long as I leave the loop there.
4. I win exactly when more than half of the seedlings see the dawn, looped or not.
5. Every garden can be won against any Frost: none of its almanac's moves is refused, and sleeping after them wins.
6. A move or a `chill` that's refused, or a line that the game doesn't understand, costs me nothing. Nor does asking for a page.
7. A move that I type is one move of mine and one of Frost's. Sleeping leaves my wool as it lies.
8. If the game says that I can sleep, and I do, I win.
9. A garden that I open by number or by `next` is unchilled and always the same, whatever I played or chilled before. Every number from 1 to 999 gives a wild one within two seconds.
10. At midnight, a chilled garden differs from the unchilled one by that one square of frost alone.
11. No garden is a gift. None is won by sleeping from midnight. An unchilled wild garden isn't won by one move and then `sleep`, and no two moves there get me told that enough are out of Frost's reach. The Long Border, unchilled, isn't won by three moves or fewer and then `sleep`. `wait` and `knit` count as moves.
12. At least four of The Long Border's squares can be chilled.

These describe the wild gardens, unchilled.

13. Numbers 1 to 333 are Hardy, with 3 seedlings and 2 squares of frost. 334 to 666 are Half-hardy, with 5 and 3, and 667 to 999 are Tender, with 7 and 4.
14. At midnight each has two to eight stones, and no plant twice. All its frost lies beside the wall. No seedling is snug or frozen, and each is at least 3 away. I can run in at least two directions.
15. No two have the same layout, even mirrored or with other plants in the same squares. No more than ten share an almanac.

## Other rules that a player would notice
**A night**
- The lamb's dash is set by its size at the start of the turn, and limits knitting too.
- The square that the lamb stands on takes no stitch until it leaves.
- A move with a number is made in full or refused.
- One move either lays wool or takes it up. Heading back along the strand stops at its corner.
- Frost goes on from a seedling that it has frozen, and nothing thaws.
- Frost has no randomness, so the same moves get the same answers.
- A night goes on until dawn even when it can no longer be won.
- `sleep` tells each of Frost's moves, but only prints the garden at dawn. If Frost has nowhere to go, that's said once.

**Choosing a garden**
- `next` goes from The Long Border to wild garden 1, and then by number. Winning wild garden 999 says that it was the last.
- `wild` with any digits that aren't 1 to 999, however many, is refused with "Wild gardens are numbered 1 to 999." So is `next` in wild garden 999.
- `garden` with any digits that aren't 1 to 6 is refused with "Gardens are numbered 1 to 6. Type gardens to see them, or wild for more."
- `wild` alone says how to open a wild garden, and `gardens` tells of it.
- A wild garden's packet is headed `WILD GARDEN` and `No. 37`, over a line that begins with its grade. Its sowing instructions name it `Wild Garden 37`.

**Chills**
- `chill` works at any stage of a night. The line under the packet's heading then reads `Chilled at f1.` instead, and the sowing instructions add `, chilled at f1` to the garden's name.
- A chilled garden keeps its almanac if that's still sure to win, and otherwise gets a new one.
- A `chill` is refused with the first of these that applies.
  - "Name a square beside the wall, as in chill f1." That's for `chill` alone, or with anything but such a square. `chillf1` isn't a command.
  - "That square isn't bare at midnight." The unchilled garden has a stone, a seedling, frost or the lamb there.
  - "The almanac knows no sure way to win with frost there. Try another square."
  - "You could sleep all night and win with frost there. Try another square."

**Typing and printing**
- Commands may be in either case. `north`, `up`, `k`, `back`, `z`, `rules`, `?`, `q` and the like work too.
- Zeros before a number don't count, so `wild 007` is wild garden 7.
- News or a refusal that would be wider than 80 columns goes on to a second line.
- The end of the input is the same as `quit`. The exit code is 0 whoever won.
