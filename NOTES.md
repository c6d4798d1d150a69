# Notes

## What must always hold
These hold in the six gardens and in the 999 wild ones, chilled or not, except that 10 to 14 describe wild gardens unchilled, and 18 The Long Border.

1. The wool on me and the wool on the ground always add up to the same length.
2. My wool is one unbroken strand, from the peg to me.
3. My last stitch can never be spent.
4. Frost plays by the printed rules: one square a turn, next to frost, and never onto wool, a stone or me.
5. A seedling that I've looped stays safe for as long as I leave the loop there.
6. Every garden can be won against any Frost: none of its almanac's moves is refused, and sleeping after them wins. I win exactly when most of its seedlings see the dawn.
7. A move that I can't make, or a line that the game doesn't understand, costs me nothing. Nor does asking for a page.
8. A move that I type is one move of mine and one of Frost's. Sleeping leaves my wool as it lies.
9. If the game says that I can sleep, and I do, I win.
10. Every number from 1 to 999 gives a wild garden within two seconds, and always the same one, whatever was played before.
11. Wild gardens 1 to 333 are Hardy, with 3 seedlings and 2 squares of frost. 334 to 666 are Half-hardy, with 5 and 3, and 667 to 999 are Tender, with 7 and 4.
12. At midnight a wild garden has two to eight stones, and no plant twice. All its frost lies beside the wall. No seedling is snug or frozen, and each is at least 3 away. I can run in at least two directions.
13. No wild garden is a gift. Sleeping from midnight loses, and so does any one move and then `sleep`. No two moves get me told that enough are out of Frost's reach.
14. No two wild gardens have the same layout, even mirrored or with other plants in the same squares. No more than ten share an almanac.
15. At midnight, a chilled garden differs from the unchilled one by that one square of frost alone.
16. A `chill` that's refused costs me nothing.
17. A garden that I open by number or by `next` is unchilled and always the same, whatever I chilled before.
18. The Long Border, unchilled, is never won by three moves or fewer and then `sleep`. `wait` and `knit` count as moves. At least four of its squares can be chilled.
19. No garden is won by sleeping from midnight.

## Other rules that a player would notice
- The lamb moves first. Its dash is set by its size at the start of the turn, and limits knitting too.
- The square that the lamb stands on takes no stitch until it leaves, but Frost can't take it.
- A move with a number is made in full or refused. A bare direction stops at whatever is in the way.
- One move either lays wool or takes it up. Heading back along the strand stops at its corner.
- Exactly half of the seedlings isn't most.
- A seedling that's alive at dawn is saved, looped or not. So a lamb may knit itself back up once Frost has too little night left.
- A feint may beat Frost, with nothing looped.
- Frost goes on from a seedling that it has frozen, and nothing thaws.
- Frost has no randomness, so the same moves get the same answers.
- A night goes on until dawn even when it can no longer be won.
- `sleep` tells each of Frost's moves, but only prints the garden at dawn. If Frost has nowhere to go, that's said once.
- No line is wider than 80 columns. News or a refusal that would be goes on to a second line.
- Every garden is open from the start, and nothing is saved between runs.
- `next` goes from The Long Border to wild garden 1, and then by number. Winning wild garden 999 says that it was the last.
- `wild` with any digits that aren't 1 to 999, however many, is refused with "Wild gardens are numbered 1 to 999." So is `next` in wild garden 999.
- `garden` with any digits that aren't 1 to 6 is refused with "Gardens are numbered 1 to 6. Type gardens to see them, or wild for more."
- Zeros before a number don't count, so `wild 007` is wild garden 7.
- `wild` alone prints the grades and how to open one. The rules page and `gardens` both tell of it.
- A wild garden's packet is headed `WILD GARDEN` and `No. 37`, over a line that begins with its grade unless it's chilled. Its sowing instructions name it `Wild Garden 37`.
- `chill f1` starts the present garden over with frost at f1 too, from any stage of a night. `again` keeps the chill, and another `chill` takes its place.
- The line under a chilled packet's heading reads `Chilled at f1.`, and the sowing instructions add `, chilled at f1` to the garden's name. The rules page tells of `chill`.
- `chill` alone, or with anything but a square beside the wall, is refused with "Name a square beside the wall, as in chill f1." `chillf1` isn't a command.
- A square beside the wall that has a stone, a seedling, frost or the lamb at midnight in the unchilled garden is refused with "That square isn't bare at midnight."
- A chill for which there's no sure way to win is refused with "The almanac knows no sure way to win with frost there. Try another square."
- A way is only sure if it keeps most of the seedlings where no Frost could get by dawn. So some chills that could be won are refused, such as `chill c1` in wild garden 30, where Frost has time for any one seedling but not for enough of them together.
- A chill that has a sure way, but that `sleep` from midnight would win, is refused with "You could sleep all night and win with frost there. Try another square."
- A `chill` is answered within two seconds.
- A chilled garden keeps its almanac if that's still sure to win, and otherwise gets a new one.
- The almanac's way is sure to win, but needn't be the shortest, or save every seedling.
- Commands may be in either case. `north`, `up`, `k`, `back`, `z`, `rules`, `?`, `q` and the like work too.
- The end of the input is the same as `quit`. The exit code is 0 whoever won.
