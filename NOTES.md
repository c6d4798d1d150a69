# Notes

## Open questions about the spec
- **Is "every garden can be won" against this Frost, or against any?** We take the harder reading: each garden has a way to win whatever Frost does.
- **Does a seedling have to be looped to count as saved?** We say no. Any seedling that isn't frozen at dawn is saved, so a lamb may knit itself back up once Frost has too little night left. In The Two Gates, `wait`, `wait`, `w 3`, four more waits, `knit 3` and `sleep` wins at no cost in wool. The other reading would count only the seedlings that are snug at dawn.
- **May a feint beat Frost?** We say yes, since the spec only asks that it thinks several moves ahead. Frost will spend turns on a raid that the lamb then blocks, so the last and hardest garden, The Long Border, is won by `e 3`, `e 1`, `e 2` and `sleep`, with nothing looped. To stop that would take a tighter layout or a stronger Frost.

## What must always hold
1. The wool on me and the wool on the ground always add up to the same length.
2. My wool is one unbroken strand, from the peg to me.
3. My last stitch can never be spent.
4. Frost plays by the printed rules: one square a turn, next to frost, and never onto wool, a stone or me.
5. A seedling that I've looped stays safe for as long as I leave the loop there.
6. Every garden can be won, and I win exactly when most of its seedlings see the dawn.
7. A move that I can't make, or a line that the game doesn't understand, costs me nothing. Nor does asking for a page.
8. A move that I type is one move of mine and one of Frost's. Sleeping leaves my wool as it lies.
9. If the game says that I can sleep, and I do, I win.

## Other rules that a player would notice
- The lamb moves first. Its dash is set by its size at the start of the turn, and limits knitting too.
- The square that the lamb stands on takes no stitch until it leaves, but Frost can't take it.
- A move with a number is made in full or refused. A bare direction stops at whatever is in the way.
- One move either lays wool or takes it up. Heading back along the strand stops at its corner.
- Exactly half of the seedlings isn't most.
- Frost goes on from a seedling that it has frozen, and nothing thaws.
- Frost has no randomness, so the same moves get the same answers.
- A night goes on until dawn even when it can no longer be won.
- `sleep` tells each of Frost's moves, but only prints the garden at dawn. If Frost has nowhere to go, that's said once.
- No line is wider than 80 columns. News or a refusal that would be goes on to a second line.
- Every garden is open from the start, and nothing is saved between runs.
- Commands may be in either case. `north`, `up`, `k`, `back`, `z`, `rules`, `?`, `q` and the like work too.
- The end of the input is the same as `quit`. The exit code is 0 whoever won.
