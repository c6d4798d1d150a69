# The Lamb and the Frost

This is a board game for one player, in the terminal. You are a lamb knitted from 24 stitches, in a vegetable garden on the last cold night of spring. When you run, you leave a stitch of yourself on every square. Then Frost, who looks three turns ahead, spreads by one square. It can't cross wool, so a seedling that you loop is safe. You win if more seedlings are alive than frozen at dawn, which comes after 12 turns.

## Building and playing
You need Stet to build it, and a terminal with 80 columns and UTF-8 to play.

    stet build
    tmp/main

The game prints its rules and the first garden, and then reads a command from each line. These five moves loop all three seedlings:

    printf '%s\n' e 'e 1' 's 2' w 'n 1' | tmp/main

Each move prints the garden. The output ends like this, with the lamb at `@`, its wool behind it, and frost as `***`:

```
╭───────────────────────────────────────────╮
│ THE NURSERY ROW                     No. 1 │  YOU, knitted in 100% wool
│ An easy sort for beginners.               │
│      a  b  c  d  e  f  g  h  i  j  k      │          ,@@@,
│    ┏━━━━━━━━━━━━━━━━━━━━━━━━━━━━━━━━━┓    │   .---. @@@@@@@
│  1 ┃*********>*< ·  ·  ·  ·  ·  · ***┃    │   '--._( o   o )
│  2 ┃ ·  · *** ·  ·  ·  ·  ·  ·  ·  · ┃    │         \  v  /vvvvvv
│  3 ┃ ·  · *** ·  ·  ·  ·  ·  ·  ·  · ┃ n  │        vv'-^-'vvvvvvv
│  4 ┃ ·  ·  ·  o───────────╮  ·  ·  · ┃w+e │        vvvvvvvvvvvvvv
│  5 ┃ ·  ·  ·  @ (P)(B)(T) │  ·  ·  · ┃ s  │         vvvvvvvvvvvvv~~
│  6 ┃ ·  ·  ·  ╰───────────╯  ·  ·  · ┃    │          ||  ||
│  7 ┃ ·  ·  ·  ·  ·  ·  ·  ·  ·  ·  · ┃    │          ""  ""
│    ┗━━━━━━━━━━━━━━━━━━━━━━━━━━━━━━━━━┛    │
│ CONTENTS ╌╌╌╌╌╌╌╌╌╌╌╌╌╌╌╌╌╌╌╌ save 2 of 3 │  vvvvvvvvvvvvv~~~~~~~~~~~
│ (P) Pea      snug    (B) Bean     snug    │  13 on you + 11 on the ground
│ (T) Tomato   snug                         │  Dash: up to 4 squares
│ SEASON ╌╌╌╌╌╌╌╌╌╌╌╌╌╌╌╌╌╌╌╌╌ 7 turns left │  Latest loss: a hind leg
│ midnight ██████████░░░░░░░░░░░░░░ dawn    │
╰───────────────────────────────────────────╯
You run 1 north.
Frost weighs 1,659 futures, and spreads to d1.
Enough are out of Frost's reach. You can sleep, save more, or dare to knit.
Good night, lamb.
```

Add `sleep` after `'n 1'`, and the night ends in `YOU WIN`, with sowing instructions that tell what grew and what it cost you.

| Type | To |
|-|-|
| `n`, `e`, `s`, `w` | run as far as you can. Heading back along your wool knits it up |
| `e 2` | run just two squares |
| `knit`, `knit 2` | follow your wool back and take it up, round corners too |
| `wait`, `sleep` | let one turn pass, or the rest of the night |
| `again`, `next` | start over, or go on to the next garden |
| `gardens`, `garden 3` | list the first six gardens, or open one |
| `wild`, `wild 37` | list the grades of wild garden, or open one |
| `chill f1` | start over with one more square of frost |
| `almanac` | be told a way to win |
| `look`, `help`, `quit` | see the garden, read the rules, or leave |

## Gardens, almanacs and chills
Six gardens were laid out by hand. After them come 999 *wild* gardens, in three grades, which the game lays out from their numbers. All are open from the start, and nothing is saved between runs.

Every garden has an *almanac*, which is a list of moves that wins if you type them from midnight and then sleep. It needn't be the shortest way, or save every seedling.

To *chill* a garden is to start it over with one more square of frost, on a bare square beside the wall. `again` keeps the chill, and another `chill` takes its place. Chills have these limits:

- A chill is refused if the game finds no sure way to win, as happens for about a third of those squares. A way only counts as sure if it keeps clear of frost that spreads every way at once, and keeps most of the seedlings from it until dawn. That's stricter than Frost, so a refused garden might have been won. `chill c1` in wild garden 30 is refused, though `w 3`, `n 3`, `n 1` and `sleep` would win it.
- A chill is also refused if `sleep` alone would win. One move and `sleep` may still win, as `n 1` and `sleep` do after `wild 833` and `chill a7`.
- A chill needn't make a garden new, or harder. The old moves often still win, as the unchilled almanac's do after `garden 3` and `chill b1`.

## What's proved
`stet prove` proves what follows for every garden, chilled or not, whatever is played. The proofs start once a line has been read as a command, and stop before anything is drawn. They don't rule out every crash or hang.

**The lamb.** The wool on the lamb and on the ground always adds up to 24, and at least one stitch is on the lamb. The wool is one unbroken strand that never crosses itself, on bare soil with no frost. A run only adds a straight line to its end, and knitting only takes from its end. A move is made exactly when the printed rules allow it, so the lamb can go 3 squares, and 1 more for every 6 stitches spent. A direction takes the lamb that way by the number given, or else as far as it may go.

**Frost.** Each of Frost's moves takes exactly one square that touches frost, and never a stone, wool or the lamb. It passes only if it has no such square. It picks the spread that scores best, just as if it had tried every move of both sides as far as it looks ahead. That adds a score for a lamb that keeps still to one for a lamb that plays its best. The scoring itself is only tested, and a feint can still beat Frost.

**Commands.** A move that's allowed is exactly one move of the lamb's, and then the spread that Frost chooses. `sleep` lasts until dawn and leaves the wool as it lies, while Frost gains at most a square a turn. Asking for a page changes nothing, and nor does a line that's refused. `again`, `next`, `garden 3` and `wild 37` start the right garden at midnight, if there is one, and only `again` keeps a chill. `chill` starts the same garden over, with frost added on that square alone, whatever was played or chilled before. It's refused if the square isn't beside the wall, or isn't bare at midnight in the unchilled garden.

**Shelter and winning.** Every loop is found, and Frost's distance from each square is exact. A sheltered square stays free of frost until the lamb knits up part of its loop. A night is won exactly when it's dawn and more seedlings are alive than frozen. If the game says "Enough are out of Frost's reach", then `sleep` wins, and enough stay out of reach until the lamb knits. Heading back along the wool counts as knitting.

**The gardens.** Three more rules hold because the program tries a garden out before you can play it. What's proved is that each trial is enough, and that no garden opens without passing.

- Every garden can be won, whatever Frost does. None of its almanac's moves is refused, and waiting after them wins. The almanac is tried against the frost that spreads every way at once. The build does that for the first six, so a new one needs an almanac that passes. The game does it each time that it lays out a wild garden, and at each `chill`.
- In an unchilled wild garden, no first two moves put enough seedlings out of Frost's reach to be sure of winning. The game draws layouts at random until one passes both this trial and the one above.
- `sleep` from midnight loses a chilled garden. Each `chill` plays that night against Frost, and is only refused for this reason if `sleep` would win.

That some layout passes for every wild number is only tested, and so is the search for a chilled garden's new almanac.

## What's only tested
`stet test --scripts` runs the tests.

**Reading and printing.** Each word is read as the right command, each of the six gardens is laid out as its plan is written, and each line gets one answer. The picture of the garden, the lamb's portrait, the news and the sowing instructions show the true state of the game, in generated games that start from midnight or from a lamb that's nearly spent. The rules page lists every command, and every reason for refusing a chill. `almanac` prints the way that was proved, and typing it wins.

Every reply fits in 80 columns. For that, each command is tried at each stage of a won night and a lost one, in the six gardens and in the wild ones at each end of each grade. The game also stops if text would overflow the frame round the garden, and the tests draw every garden at midnight, so they'd catch a new name that's too long.

**Playing against Frost.** Frost's score for a position counts the seedlings that it has frozen, and those that it could reach by dawn. `sleep` plays just as waiting each turn would, and from midnight it loses each of the six gardens. The sixth, The Long Border, isn't won unchilled by any three moves or fewer and then `sleep`.

**Wild gardens, unchilled.** All 999 open within two seconds, fit in 80 columns at midnight, and are the same on every run. Each has its grade's seedlings and frost, and keeps the other rules for midnight in NOTES.md. No two share a layout, even mirrored, and no more than ten share an almanac. None is won by `sleep`, or by one move and `sleep`, though `stet test` only tries that in 18 of them.

**Chills.** A bare square beside the wall is refused for having no sure way just when no series of moves is sure, and that reason comes before the one about sleeping. The tests compare each square of 13 gardens with a model that tries every move. A `chill` is answered within two seconds, and test/chill.sh times the slowest ones.

Two scripts are too slow to run with the tests, so run them by hand after `stet build`.

- slow/gifts.sh plays `sleep`, and every one move and `sleep`, in all 999 wild gardens, which takes a few minutes. **Run it after any change to Frost or to how wild gardens are laid out.**
- slow/chills.sh counts the answers to every chill in all 1,005 gardens, which takes about ten minutes. **Run it after any change to Frost, to the gardens or to how a sure way is found or tried.**

## The code
Start with src/night.stet, which has the rules. src/frost.stet and src/raid.stet choose Frost's moves. src/game.stet says what each command does, and src/game/ has what's promised of each, the printing and the game's tests.

src/plot.stet is the garden that's being played. It comes from src/gardens.stet, which has the first six, or from src/wild.stet, which picks among the random layouts of src/draft.stet. src/chill.stet chills it, and src/scout.stet finds it a new almanac if it needs one.

The three trials are in src/blizzard.stet, src/gift.stet and src/slumber.stet, in the order above. src/winnable.stet proves that every unchilled garden has passed the first, and src/promise.stet proves that it's safe to sleep when the game says so.
