# Reviews

## 2027-01-06, at fadef09
**No bug found.** Two known gaps are listed below for the owner to decide.

### What was tried
- 4,375 random nights in the built program, about half of them chilled, against a separate model of the rules. It checked which moves were refused, each spread, every square drawn, the distances, the wool, the prompt, the verdict, the 80 columns and `again`. Some went down to the last stitch. The slowest reply took 0.7 s.
- Every square beside the wall was chilled, in all 1,005 gardens. Each of the 16,545 that were allowed added that one square alone. For the 8,792 with "no sure way", a separate search of every run, knit and wait found no way that passes the game's check either.
- The almanac was typed in for all 1,005 gardens and for 2,019 chilled ones, and always won.
- All 999 wild gardens have their grade's frost and seedlings, and no two share a layout. slow/gifts.sh passes.
- Odd lines: empty ones, huge numbers, leading zeros, tabs, CRLF, NUL, other Unicode spaces, two squares after `chill`, no last newline, and the game piped into itself. Also moves after dawn, a refused chill after an allowed one, and `next` in wild garden 999.

### For the owner to decide
1. **Some chills that can be won are refused, and in the first six gardens most chills are refused.** NOTES.md has this in its two open questions.
   - `wild 30`, `chill c1` prints "The almanac knows no sure way to win with frost there. Try another square." The ticket allows that square, and `w3`, `n3`, `n1`, `sleep` would win against any Frost, which can't block those moves, and needs 13 spreads for two seedlings but has 12. So "every garden can be won" doesn't call for this refusal.
   - About a third of the bare squares beside the wall are refused overall, but in the first six gardens it's 103 of 164. The Two Gates refuses 22 of 26, The Sundial 23 of 28 and The Long Border 22 of 28. The rules page doesn't mention this refusal, so a player has to find a square by trial.
   - At least 7 of those 103 can be won against the game's own Frost, as a short search with its rules showed. One is `garden 3`, `chill e1`, by `s2`, `w3`, `w1`, `s4`, `e4`, `n3`, `sleep`. That doesn't show that they can be won against any Frost.
2. **The last of the six gardens is won by running in a straight line.** `garden 6`, `e 3`, `e 1`, `e 2`, `sleep` prints `YOU WIN`, with nothing looped. NOTES.md allows it as a feint, but this garden is meant to be the hardest.

## 2027-01-06, at f8c137c
**No bug found.** This looked where the review above didn't, and adds two gaps for the owner to decide.

### What was tried
- The words of 2,000 random nights in the built program, against a separate model: the reason given for each refused move, the news of parts lost and got back, the seedling that Frost names, and the sowing instructions' plants and cost. 259 ended on the last stitch. In each, `sleep` from a random turn played just as waiting did.
- The 24 portraits all differ, show the losses that the news tells of, and come back the same on knitting.
- Walling Frost in until it had nowhere to go, in nine gardens. In the six with night left, knitting let it spread again.
- Rules 12 and 14 of NOTES.md in all 999 wild gardens, mirrored either way. Going through all 999 by `chill` and `next` gave the same pages as opening them by number.
- A terminal in place of a pipe, with pasted lines, an arrow key, backspace, Ctrl-C and Ctrl-D. Also input that's closed or a folder, and output to a full device.
- Whether a chill makes a garden new or harder, which is where both gaps are.

### For the owner to decide
1. **A chill can make a garden so easy that doing nothing wins.** The ticket and NOTES.md let chilled gardens off the rule that none is a gift, so no written rule is broken.
   - `wild 751`, `chill d7`, `sleep` prints `YOU WIN`, with 4 of 7 for no stitches. Unchilled, `sleep` loses with 2 of 7, and the same twelve spreads are still open to Frost after the chill.
   - `sleep` was tried from midnight in all 16,545 chilled gardens, and wins just two others: `wild 431`, `chill k7`, and `wild 444`, `chill k1`.
   - With one random chill in each of the 999, two more were won by one move: `wild 833`, `chill a7`, `n 1`, `sleep`, and `wild 919`, `chill i7`, `e 1`, `sleep`.
2. **After most chills, the same moves still win.** The ticket wants a chill because "the same moves win it every time". Its own case 1 is won by the old moves too, so this may be accepted.
   - In gardens 3 to 6, the unchilled almanac wins after every one of the 26 chills that are allowed. So a player who knows it can't get a fresh puzzle from any square there.
   - It wins after 54 of the 61 chills allowed in the first six gardens, and after 1,440 of the 1,683 in wild gardens 7, 17, and so on to 997. In 44 of those 100, it wins after every chill.
