# Notes

## Rules that must always hold
1. A drive has exactly one current copy of each file that it has taken and not since seen deleted,
   and none of any other.
2. No erase loses a file or brings one back.
3. Each erase adds exactly one unit of wear, to that block alone, and nothing else adds any.
4. The automatic players see no more of the future than I do. No rival, guess or warning knows of a
   delete before the screen shows it.
5. All three of us get the same writes, and the same deletes at the same point, on the same drive,
   under the same rules.
6. A move that's refused changes nothing, and my game ends only when I have no move left.
7. A drive that's out never changes, so a write that put one out, mine or a rival's, can't be taken
   back.
8. No game has more than three take-backs. If I take a move back and make it again, the game goes on
   exactly as if I'd never pressed u, apart from the number left.
9. No drive ever takes more than 96 writes.
10. The verdict ends ", and no drive can do better." exactly when I share a best score of 96, and
    ", so one more write would win." exactly when I share a lower one.

## Other rules
- A file is one page.
- A drive has 6 blocks of 4 pages, and each block can be erased 3 times. A worn-out block can be
  filled once more, and keeps its pages, but can never be erased again.
- The player moves an erased block's survivors into other blocks' free pages, so a drive that's too
  full can't reclaim anything.
- A file's old copy stays alive until the new one is written, so an erase has to move it too.
- On Print shop and Film studio, a write may arrive with deletes of other files, which the machine
  and the puzzle number fix. They take effect before anyone chooses a block, with no key, on every
  drive that's still playing. Until that write is taken, the screen names the files.
- A deleted file's page goes stale, and it has no copy until it's written again. A drive with no
  copy is unchanged. A delete frees no page, adds no wear and scores nothing.
- A drive is judged after the deletes that came with the incoming write, so they can save it. Later
  ones don't reach a drive that's out, though the guesses beside its pages still follow the history.
- A block that has a written page may be erased even if none of its pages is stale.
- An erase doesn't use up a turn, and happens all at once, when its last survivor has a place.
- A write has to be chosen twice in a row exactly when a block that has a stale page can be erased
  now, and no block could ever be erased after the write if nothing more were deleted. So there's no
  warning if the only erases that it rules out are of blocks with nothing stale, which would win no
  page back. Choosing another block in between, even a full one, or pressing e or Esc, starts the
  count again. On a machine with deletes, the warning admits that one could still make room, and
  doesn't say "ever".
- The score is the number of incoming writes taken. Moved pages don't count, and a tie isn't a win,
  for the player or for a rival. The verdict names everyone who shares the best score. It's green
  if the player wins, and otherwise yellow.
- When the player's drive dies, the rivals play on with the same writes until theirs do.
- The history is the last 28 writes, including the incoming one. A game starts with an empty drive
  and a full history. A delete is a × in its file's row, in the column of the write that it came
  with.
- A life runs from a file's ■ to its next mark, ■ or ×. Its beat is the average of the whole lives
  in the history, to the nearest write, with a half rounded up. It's hot if that's 6 or less, and
  warm if it's more. It's cold if it has no whole life, or has missed two beats since its last ■.
- The number beside a page is the beat less the writes since the file's last ■, and at least 1. A
  machine with deletes words the beat as "lives about 5 writes", and the others as "about every 5
  writes".
- Each machine has at most 16 file names, which are reused.
- In Print shop, beside a busy log or two, overlapping jobs of different lengths each write three or
  four files, at separate times, and later delete them together. Names show a file's job.
- In Film studio, previews come and go in batches, and some are rewritten first. Footage lives far
  longer than the history shows, but is deleted and replaced during a game: it's written in the
  first turns, lives at least 40 writes, and has been written again by write 76.
- A write comes with the deletes of at most one job, so it deletes at most four files.
- On puzzles 1 to 100 of each of those two, playing as Sorter does and parking cold files in every
  worn block wins at most 30. Some other way, which uses only what the screen shows, wins at least 50.
- Sorter moves a block of cold files into its first worn-out block only, so that it can be beaten.
- u takes back a move, which is a write that was taken or an erase that was finished, and not a
  refused key, a canceled erase or a look at the help. A write's take-back also takes back the next
  write's arrival and its deletes, and a block that needed the warning needs it again. A refused u
  gives the first of these that fits: "No take-backs left.", "Nothing to take back." and "That write
  put a drive out, so it can't be taken back." Once the player is out, u does nothing. Wherever the
  line of keys says "e erase a block", "u take back (3)" follows, with the number left.
- Nothing is saved between runs.
- Alt with a digit or u is Esc and then that key, also during an erase. So there Alt-u cancels the
  erase, and then asks to take back the move before it.
- In a terminal that's too small, the game waits, and only Ctrl-C works.
