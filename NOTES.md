# Notes

## Rules that must always hold
1. A drive has exactly one current copy of each file that it has taken and not since seen deleted,
   and none of any other.
2. No erase loses a file or brings one back.
3. Each erase adds exactly one unit of wear, to that block alone, and nothing else adds any.
4. The automatic players see no more of the future than I do. No rival, guess or warning knows of a
   delete before the screen shows it.
5. All three of us get the same writes, and the same deletes at the same point, on the same drive,
   under the same rules.
6. A move that's refused changes nothing, and my game ends only when I have no move left.
7. A drive that's out never changes, so a write that put one out, mine or a rival's, can't be taken
   back.
8. No game has more than three take-backs. If I take a move back and make it again, the game goes on
   exactly as if I'd never pressed u, apart from the number left.
9. No drive ever takes more than 96 writes.
10. The verdict ends ", and no drive can do better." exactly when I share a best score of 96, and
    ", so one more write would win." exactly when I share a lower one.

## Other rules
These are the ones that neither SPEC.md nor README.md gives.

### Writing and erasing
- A file's old copy stays alive until the new one is written, so an erase has to move it too.
- A block that has a written page may be erased even if none of its pages is stale.
- An erase happens all at once, when its last survivor has a place. Until then, e starts it again.
- The warning needs the same block twice in a row. Choosing another block in between, even a full
  one, or pressing e or Esc, starts the count again. On a machine with deletes, the warning admits
  that one could still make room, and doesn't say "ever".
- u takes back a move, which is a write that was taken or an erase that was finished, and not a
  refused key, a canceled erase or a look at the help. A write's take-back also takes back the next
  write's arrival and its deletes, and a block that needed the warning needs it again. A refused u
  gives the first of these that fits: "No take-backs left.", "Nothing to take back." and "That write
  put a drive out, so it can't be taken back." Wherever the line of keys says "e erase a block",
  "u take back (3)" follows, with the number left.

### The history and the guess
- The history includes the incoming write. A game starts with an empty drive and a full history.
- A delete takes effect before anyone chooses a block, with no key. Its × is in the column of the
  write that it came with, and until that write is taken, the screen names the files.
- A life runs from a file's ■ to its next mark, ■ or ×. Its beat is the average of the whole lives
  in the history, to the nearest write, with a half rounded up. It's hot if that's 6 or less, and
  warm if it's more. It's cold if it has no whole life, or has missed two beats since its last ■.
- The guess beside a page is the beat less the writes since the file's last ■, and at least 1. The
  guesses follow the history even on a drive that's out. A machine with deletes words the beat as
  "lives about 5 writes", and the others as "about every 5 writes".

### The machines and the rivals
- Each machine has at most 16 file names, which are reused.
- The machine and the puzzle number fix the deletes too. A write comes with the deletes of at most
  one job, so it deletes at most four files.
- In Print shop, beside a busy log or two, overlapping jobs of different lengths each write three or
  four files, at separate times, and later delete them together.
- In Film studio, previews come and go in batches, and some are rewritten first. Footage lives far
  longer than the history shows, but is deleted and replaced during a game: it's written in the
  first turns, lives at least 40 writes, and has been written again by write 76.
- On puzzles 1 to 100 of each of those two, careful play wins at most 30. Some other way, which uses
  only what the screen shows, wins at least 50.
- Sorter moves a block of cold files into its first worn-out block only, so that it can be beaten.

### The screen and the terminal
- The verdict names everyone who shares the best score. It's green if the player wins, and otherwise
  yellow.
- Nothing is saved between runs.
- Alt with a digit or u is Esc and then that key, also during an erase. So there Alt-u cancels the
  erase, and then asks to take back the move before it.
- In a terminal that's too small, the game waits, and only Ctrl-C works. In a larger one, the screen
  is in the middle.
