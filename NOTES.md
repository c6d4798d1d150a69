# Notes

## Open questions about the spec
- **Is "every garden can be won" against this Frost, or against any?** We take the harder reading: each garden has a way to win whatever Frost does.
- **Does a seedling have to be looped to count as saved?** We say no. Any seedling that isn't frozen at dawn is saved, so a lamb may knit itself back up once Frost has too little night left.

## What must always hold
1. The wool on me and the wool on the ground always add up to the same length.
2. My wool is one unbroken strand, from the peg to me.
3. My last stitch can never be spent.
4. Frost plays by the printed rules: one square a turn, next to frost, and never onto wool, a stone or me.
5. A seedling that I've looped stays safe for as long as I leave the loop there.
6. Every garden can be won, and I win exactly when most of its seedlings see the dawn.
7. A move that I can't make, or a line that the game doesn't understand, costs me nothing.
