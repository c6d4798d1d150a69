# The Lamb and the Frost

A board game for the terminal. You are a knitted lamb on the last cold night of spring. Run, and you leave a stitch of yourself on every square. Then Frost, who looks three turns ahead, spreads by one. It can't cross wool, so loop the seedlings, and have most of them alive at dawn. There are six gardens.

```
╭───────────────────────────────────────────╮
│ THE NURSERY ROW                     No. 1 │  YOU, knitted in 100% wool
│ An easy sort for beginners.               │
│      a  b  c  d  e  f  g  h  i  j  k      │          ,@@@,
│    ┏━━━━━━━━━━━━━━━━━━━━━━━━━━━━━━━━━┓    │   .---. @@@@@@@
│  1 ┃*********>*< ·  ·  ·  ·  ·  · ***┃    │   '--._( o   o )
│  2 ┃ ·  · *** ·  ·  ·  ·  ·  ·  ·  · ┃    │         \  v  /vvvvvv
│  3 ┃ ·  · *** ·  ·  ·  ·  ·  ·  ·  · ┃ n  │        vv'-^-'vvvvvvv
│  4 ┃ ·  ·  ·  o───────────╮  ·  ·  · ┃w+e │        vvvvvvvvvvvvvv
│  5 ┃ ·  ·  ·  @ (P)(B)(T) │  ·  ·  · ┃ s  │         vvvvvvvvvvvvv~~
│  6 ┃ ·  ·  ·  ╰───────────╯  ·  ·  · ┃    │          ||  ||
│  7 ┃ ·  ·  ·  ·  ·  ·  ·  ·  ·  ·  · ┃    │          ""  ""
│    ┗━━━━━━━━━━━━━━━━━━━━━━━━━━━━━━━━━┛    │
│ CONTENTS ╌╌╌╌╌╌╌╌╌╌╌╌╌╌╌╌╌╌╌╌ save 2 of 3 │  vvvvvvvvvvvvv~~~~~~~~~~~
│ (P) Pea      snug    (B) Bean     snug    │  13 on you + 11 on the ground
│ (T) Tomato   snug                         │  Dash: up to 4 squares
│ SEASON ╌╌╌╌╌╌╌╌╌╌╌╌╌╌╌╌╌╌╌╌╌ 7 turns left │  Latest loss: a hind leg
│ midnight ██████████░░░░░░░░░░░░░░ dawn    │
╰───────────────────────────────────────────╯
You run 1 north.
Frost weighs 1,659 futures, and spreads to d1.
Enough are out of Frost's reach. You can sleep, save more, or dare to knit.
```

## Playing

    stet build
    tmp/main

It needs 80 columns and UTF-8, and prints the rules as it starts. Type one of these on each line.

| Type | To |
|-|-|
| `n`, `e`, `s`, `w` | run as far as you can. Heading back along your wool knits it up |
| `e 2` | run just two squares |
| `knit`, `knit 2` | follow your wool back, round corners too |
| `wait`, `sleep` | let one turn pass, or the rest of the night |
| `again`, `next`, `gardens`, `garden 3` | start over, or go to another garden |
| `almanac` | be told a way to win |
| `look`, `help`, `quit` | see the garden, read the rules, or leave |

This wins the first garden:

    printf '%s\n' e 'e 1' 's 2' w 'n 1' sleep | tmp/main

## What's proved
These hold for the state of the game, whatever is played.
- The wool on the lamb and on the ground always adds up to 24, and at least one stitch is on the lamb.
- The wool is one unbroken strand that never crosses itself, on bare soil with no frost. A run only adds a straight line to its end, and knitting only takes from its end. Neither goes beyond the lamb's dash, which never shrinks as the lamb does.
- Each move of Frost's takes exactly one square that touches frost, and never a stone, wool or the lamb. It passes only if it has no such square.
- A square that the game finds to be sheltered stays free of frost for as long as the lamb doesn't knit.
- A night is won exactly when it's dawn and more seedlings are alive than frozen.
- A line that's refused changes nothing.

## What's only tested
- Every garden can be won. The almanac's way is played against Frost, and against a blizzard that spreads every way at once, and so covers all that any Frost could do. Sleeping through the night loses every garden.
- The packet, the portrait and the sowing instructions show the true state of the game.
- Every loop is found, "3 away" is the right distance, and a run with nothing in its way is allowed.
- Frost's search picks what a plain minimax would.

That the lamb only moves in its own turn, and never after dawn, is checked on every move.

## The code
src/night.stet has the rules, and is the place to start. src/frost.stet and src/raid.stet are Frost's mind, src/gardens.stet has the layouts, and src/game.stet turns typed lines into printed ones.
