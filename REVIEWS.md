# Reviews

## 2027-01-07, after take-backs (813ef6e)
**No bug found.**

### What was tried
- 390 whole games of the built program on a 78 by 24 terminal, on all six machines, about 45,000
  keys. After each key, the screen was compared with a separate model of NOTES.md: the player's
  blocks, the guesses, the history, the deletes, the message and the number left. The games had about
  650 take-backs, among erases, warnings, refusals, the help and the question on leaving. The rivals'
  moves weren't modeled, but their rows had to be the same whenever a write came round again.
- The first 97 writes of all 99,999 puzzles on every machine, which is as far as a game can go.
  Nothing panics, no write has more than four deletes, and Film studio's footage always lives at
  least 40 writes and is written again by write 76.
- u 5,000 times in a row, u after a resize, and u once out. Alt, Ctrl and function keys, pasted text,
  terminals from 1 by 1 to 1,000 by 500, a hangup, no terminal, and bad puzzle numbers.

### For the owner to decide
Both are deliberate, and follow from NOTES.md.

1. **A slip can't be taken back if a rival goes out on the same write,** though your own drive is
   fine and you have all three left. The ticket has no such exception. It's the open question in
   NOTES.md, and it comes up at most twice a game. On Print shop, puzzle 3, type these two lines:

       11112222344433455365566e161e2e41211444422e52555e65666e16111e31
       e2e4e5e633223342245e354334666633e111115e3e635636e2e46

   Write 79 is waiting, and blocks 2, 3, 4 and 6 have room. Press 6, and Greedy goes out. Now u says
   "That write put a drive out, so it can't be taken back."

   The write that puts you out stands too, but that matters less: it's either your only move, or one
   that you were warned about and chose again. On Weather station, puzzle 1, type
   `1111222233334444555566666`, and u then does nothing, with no message.
2. **Alt-u during an erase takes back the move before it too.** It counts as Esc and then u, while u
   alone would only cancel the erase. On Print shop, puzzle 3, press 1, 1, e, 1 and Alt-u. Write 2 is
   waiting again, and two take-backs are left. The move can be made again, but the take-back is spent.
