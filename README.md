# The Lamb and the Frost

A board game for the terminal. You are a knitted lamb on the last cold night of spring. Run, and you leave a stitch of yourself on every square. Then Frost, who looks three turns ahead, spreads by one. It can't cross wool, so loop the seedlings, and have most of them alive at dawn. There are six gardens, and then 999 wild ones that the game lays out, in three grades. Any of them can be chilled with one more square of frost.

```
╭───────────────────────────────────────────╮
│ THE NURSERY ROW                     No. 1 │  YOU, knitted in 100% wool
│ An easy sort for beginners.               │
│      a  b  c  d  e  f  g  h  i  j  k      │          ,@@@,
│    ┏━━━━━━━━━━━━━━━━━━━━━━━━━━━━━━━━━┓    │   .---. @@@@@@@
│  1 ┃*********>*< ·  ·  ·  ·  ·  · ***┃    │   '--._( o   o )
│  2 ┃ ·  · *** ·  ·  ·  ·  ·  ·  ·  · ┃    │         \  v  /vvvvvv
│  3 ┃ ·  · *** ·  ·  ·  ·  ·  ·  ·  · ┃ n  │        vv'-^-'vvvvvvv
│  4 ┃ ·  ·  ·  o───────────╮  ·  ·  · ┃w+e │        vvvvvvvvvvvvvv
│  5 ┃ ·  ·  ·  @ (P)(B)(T) │  ·  ·  · ┃ s  │         vvvvvvvvvvvvv~~
│  6 ┃ ·  ·  ·  ╰───────────╯  ·  ·  · ┃    │          ||  ||
│  7 ┃ ·  ·  ·  ·  ·  ·  ·  ·  ·  ·  · ┃    │          ""  ""
│    ┗━━━━━━━━━━━━━━━━━━━━━━━━━━━━━━━━━┛    │
│ CONTENTS ╌╌╌╌╌╌╌╌╌╌╌╌╌╌╌╌╌╌╌╌ save 2 of 3 │  vvvvvvvvvvvvv~~~~~~~~~~~
│ (P) Pea      snug    (B) Bean     snug    │  13 on you + 11 on the ground
│ (T) Tomato   snug                         │  Dash: up to 4 squares
│ SEASON ╌╌╌╌╌╌╌╌╌╌╌╌╌╌╌╌╌╌╌╌╌ 7 turns left │  Latest loss: a hind leg
│ midnight ██████████░░░░░░░░░░░░░░ dawn    │
╰───────────────────────────────────────────╯
You run 1 north.
Frost weighs 1,659 futures, and spreads to d1.
Enough are out of Frost's reach. You can sleep, save more, or dare to knit.
```

## Playing

    stet build
    tmp/main

It needs 80 columns and UTF-8, and prints the rules as it starts. Type one of these on each line.

| Type | To |
|-|-|
| `n`, `e`, `s`, `w` | run as far as you can. Heading back along your wool knits it up |
| `e 2` | run just two squares |
| `knit`, `knit 2` | follow your wool back, round corners too |
| `wait`, `sleep` | let one turn pass, or the rest of the night |
| `again`, `next`, `gardens`, `garden 3` | start over, or go to another garden |
| `wild`, `wild 37` | see the grades of wild garden, or open one. A number always gives the same garden |
| `chill f1` | start over with one more square of frost, on a bare square beside the wall. It's refused if the almanac would have no sure way to win, as for about a third of those squares, or if `sleep` alone would win |
| `almanac` | be told a way to win |
| `look`, `help`, `quit` | see the garden, read the rules, or leave |

A chill needn't make a garden new, or harder. The old moves often still win, as the unchilled almanac's do after `garden 3` and `chill b1`. And one move and `sleep` may still win a chilled garden, as `n 1` and `sleep` do after `wild 833` and `chill a7`.

This wins the first garden:

    printf '%s\n' e 'e 1' 's 2' w 'n 1' sleep | tmp/main

## What's proved
These hold for the state of the game, whatever is played, in the six gardens and in the wild ones, chilled or not.

**The lamb**
- The wool on the lamb and on the ground always adds up to 24, and at least one stitch is on the lamb.
- The wool is one unbroken strand that never crosses itself, on bare soil with no frost. A run only adds a straight line to its end, and knitting only takes from its end.
- A move is made exactly when the printed rules allow it. The dash is 3 squares, and 1 more for every 6 stitches spent.
- A direction takes the lamb that way, by the number given, or else as far as it may go.

**Frost**
- Each move of Frost's takes exactly one square that touches frost, and never a stone, wool or the lamb. It passes only if it has no such square.
- Frost picks the spread that scores best, just as if it had tried every move of both sides as far as it looks ahead. It adds two scores: one for a lamb that keeps still, and one for a lamb that plays its best. The scoring itself is only tested, and a feint can still beat Frost.

**A turn**
- A move that's allowed is exactly one move of the lamb's, and then the spread that Frost chooses by looking three turns ahead.
- `sleep` lasts until dawn, and leaves the wool as it lies. Frost gains at most a square a turn.
- `look`, `help`, `almanac`, `gardens`, `wild` alone and any line that's refused change nothing. `again`, `next`, `garden 3` and `wild 37` start the right garden at midnight, if there is one. `again` keeps the chill, and the others open their garden unchilled.

**Shelter and winning**
- Every loop is found, and Frost's distance from each square is exact. A sheltered square stays free of frost until the lamb knits up part of its loop.
- A night is won exactly when it's dawn and more seedlings are alive than frozen.
- If the prompt is "Enough are out of Frost's reach", `sleep` wins. Whatever Frost does, enough stay out of reach until the lamb knits. Heading back along the wool counts as knitting.
- Each of the six gardens can be won unchilled, whatever Frost does. None of the almanac's moves is refused, and waiting after them wins. This proof relies on a check of the six gardens that the build runs, so a new garden needs an almanac that passes it.

**Wild gardens, unchilled**

Two rules are checked each time that a wild garden is laid out, and a draft that fails either is thrown away. What's proved is that the checks are enough, and that no garden opens without them.
- It can be won, whatever Frost does. None of its almanac's moves is refused, and waiting after them wins.
- The lamb's first two moves never put enough seedlings out of Frost's reach to be sure of winning, whatever Frost does.

That some draft passes for every number is only tested, on all 999.

**Chilled gardens**
- `chill` starts the same garden over, and its midnight differs from the unchilled one by frost on that square alone, whatever was played or chilled before. One that's refused changes nothing.
- It's refused if the square isn't beside the wall, or isn't bare at midnight in the unchilled garden.
- A chilled garden can be won, whatever Frost does. None of its almanac's moves is refused, and waiting after them wins. That's checked at each `chill`, and what's proved is that the check is enough, and that no garden is chilled without it.
- `sleep` from midnight loses a chilled garden. That's checked at each `chill` too, by playing the night against Frost. What's proved is that the check ends just as `sleep` would, that no garden is chilled without it, and that a chill is only refused for this reason if `sleep` would win.

A chill is also refused if the game finds no way that passes the check for a sure win. Finding one is only tested. That check is strict, so a refusal doesn't prove that the garden couldn't be won. `chill c1` in wild garden 30 is refused, though `w 3`, `n 3`, `n 1` and `sleep` would win it.

**Where the proofs stop**

They start once a line has been read as a command, and stop before anything is drawn. They don't rule out every crash or hang.

## What's only tested
- Each word is read as the right command, each plan is laid out as it's written, and each line gets one answer.
- The packet, the portrait, the news and the sowing instructions show the true state of the game. Generated games check that from midnight, and from a lamb that's nearly spent.
- Every reply fits in 80 columns. Each command is tried in the six gardens and in the wild ones at each end of each grade, at each stage of a night that's won and of one that's lost.
- The rules page lists every command, and every reason for refusing a chill.
- The almanac prints the way that was proved, and typing it wins.
- `sleep` plays just as waiting each turn would.
- Frost's score for a position counts the seedlings that it has frozen, and those that it could reach by dawn. Sleeping through the night loses each of the six gardens.
- The Long Border, unchilled, isn't won by three moves or fewer and then `sleep`. A test plays every such night against Frost.
- Unchilled, all 999 wild gardens open within two seconds, fit in 80 columns at midnight, and are the same on every run. Each has its grade's seedlings and frost, and keeps the other rules for midnight in NOTES.md. No two share a layout, even mirrored, and no more than ten share an almanac.
- No unchilled wild garden is won by `sleep`, or by one move and `sleep`. slow/gifts.sh plays every such night in all 999, which takes a few minutes, so `stet test` only tries 18. **Run it after any change to Frost or to how wild gardens are laid out.**
- A chill is refused for having no sure way just when the square is bare and beside the wall, and no series of moves keeps clear of frost that spreads every way at once, and keeps most of the seedlings from it until dawn. That reason comes before the one about sleeping. A model that tries every move checks that for each square of 13 gardens. slow/chills.sh counts the answers in all 1,005.
- A `chill` is answered within two seconds. test/chill.sh times the slowest ones.

That text fits inside the packet's frame is checked each time that it's drawn, and the game stops if it doesn't. The tests draw every garden at midnight, so they'd catch a new name that's too long.

## The code
src/night.stet has the rules, and is the place to start. src/frost.stet and src/raid.stet are Frost's mind, src/gardens.stet has the six layouts, and src/game.stet turns typed lines into printed ones. src/wild.stet lays out a wild garden by checking the drafts of src/draft.stet, and src/gift.stet tells it which are too easy. src/chill.stet chills a garden, src/scout.stet finds it a new almanac if it needs one, and src/slumber.stet tells whether sleeping would win it. src/promise.stet proves that it's safe to sleep, and src/winnable.stet that every garden can be won.
