# Reviews

## 2027-01-07, after take-backs (813ef6e)
**No bug found.**

### What was tried
- 390 whole games of the built program on a 78 by 24 terminal, on all six machines, about 45,000
  keys. After each key, the screen was compared with a separate model of NOTES.md: the player's
  blocks, the guesses, the history, the deletes, the message and the number left. The games had about
  650 take-backs, among erases, warnings, refusals, the help and the question on leaving. The rivals'
  moves weren't modeled, but their rows had to be the same whenever a write came round again.
- The first 97 writes of all 99,999 puzzles on every machine, which is as far as a game can go.
  Nothing panics, no write has more than four deletes, and Film studio's footage always lives at
  least 40 writes and is written again by write 76.
- u 5,000 times in a row, u after a resize, and u once out. Alt, Ctrl and function keys, pasted text,
  terminals from 1 by 1 to 1,000 by 500, a hangup, no terminal, and bad puzzle numbers.

### For the owner to decide
Both are deliberate, and follow from NOTES.md.

1. **A slip can't be taken back if a rival goes out on the same write,** though your own drive is
   fine and you have all three left. The ticket has no such exception. It's the open question in
   NOTES.md, and it comes up at most twice a game. On Print shop, puzzle 3, type these two lines:

       11112222344433455365566e161e2e41211444422e52555e65666e16111e31
       e2e4e5e633223342245e354334666633e111115e3e635636e2e46

   Write 79 is waiting, and blocks 2, 3, 4 and 6 have room. Press 6, and Greedy goes out. Now u says
   "That write put a drive out, so it can't be taken back."

   The write that puts you out stands too, but that matters less: it's either your only move, or one
   that you were warned about and chose again. On Weather station, puzzle 1, type
   `1111222233334444555566666`, and u then does nothing, with no message.
2. **Alt-u during an erase takes back the move before it too.** It counts as Esc and then u, while u
   alone would only cancel the erase. On Print shop, puzzle 3, press 1, 1, e, 1 and Alt-u. Write 2 is
   waiting again, and two take-backs are left. The move can be made again, but the take-back is spent.

## 2027-01-07, again: the rivals, the endings and the terminal (8b46e83)
**No bug found.**

### What was tried
- 810 whole games of the built program, on all six machines, in threes joined by a and n, starting
  from puzzles that include 99,999 and those with the best, the worst and tied scores for the rivals.
  After each of about 63,000 writes, both rivals' rows were compared with a model in another language
  that got only the history on the screen. Their habits were copied from the code, so this shows that
  they use nothing else and are drawn rightly, and not that the habits are good ones.
- In the same games: the colors of the pages and the history, each frame while the rivals play on,
  the reason that the drive died, and the verdict, which came up in all nine of its wordings.
- Both rivals to the end of all 99,999 puzzles on every machine. They score from 48 to 96.
- While the rivals play on: the help, a terminal that shrinks, a stopped process, a terminal that
  isn't read, stray keys, a, n and q. Game keys behind the help and the question on leaving, in each
  step of a turn. Ctrl-C and three signals on four screens. NO_COLOR, and dumb or unset TERM. 1,000
  short games in one sitting, which ended at 3.5 MB.
- The write that ends all erasing with no warning, as write 73 does if you copy Sorter on Weather
  station, puzzle 1. It costs nothing, unless a delete is coming: just four pages are free by then, so
  any block would end erasing, and an erase first would win no page back.

### For the owner to decide
1. **Some puzzles can't be won, and a perfect game is told that "one more write would win".** A drive
   can take at most 96 writes, and Sorter takes all 96 on 785 puzzles of Print shop (the first is 134)
   and 8 of Film studio (the first is 1442). You settled that no puzzle is promised to be winnable,
   but the question then said that a search had won every game that it tried, and these two machines
   came later. On Print shop, puzzle 134, type these two lines:

       11112222333e11e21341144224e35252656633335e3333e4e5634e6e344435e1e255
       35663366111e4e522122e64444e25555662626e11e4e5111444e642552556666

   You have 96 written and 0 moved, with every block worn. The verdict is "You outlasted Greedy. You
   tied with Sorter, so one more write would win.", which invites another try that can't do better.
