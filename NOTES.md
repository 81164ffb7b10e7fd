# Notes

## Open questions
- Should every puzzle be winnable? Today any number is dealt, with no check. A search that knew the
  writes in advance won all 1,000 games that it tried, including the 50 on each level in which a
  rival scores most. To promise it, we would have to solve all 399,996, and skip any that fail.
- Should Alt and a digit do nothing? A terminal sends that as Esc and the digit, so today it takes
  back an unfinished erase and then makes a write, which can't be undone. Ignoring it would also
  drop both keys whenever a digit arrives within 50 ms of Esc, as it can on a slow connection.

## Rules that must always hold
1. Every file that I've written has exactly one current copy on my drive.
2. Erasing never loses a file.
3. Each erase adds exactly one unit of wear, to that block alone, and nothing else adds any.
4. The automatic players see no more of the future than I do.
5. All three of us get the same writes, on the same drive, under the same rules.
6. A move that's refused changes nothing, and my game ends only when I have no move left.

## Other rules
- A file is one page.
- A drive has 6 blocks of 4 pages, and each block can be erased 3 times. A worn-out block can be
  filled once more, and keeps its pages, but can never be erased again.
- The player moves an erased block's survivors into other blocks' free pages, so a drive that's too
  full can't reclaim anything.
- A file's old copy stays alive until the new one is written, so an erase has to move it too.
- A block that has a written page may be erased even if none of its pages is stale.
- An erase doesn't use up a turn, and happens all at once, when its last survivor has a place.
- A write has to be chosen twice in a row exactly when a block that has a stale page can be erased
  now, and no block could ever be erased after the write. So there's no warning if the only erases
  that it rules out are of blocks with nothing stale, which would win no page back. Choosing
  another block in between, even a full one, or pressing e or Esc, starts the count again.
- The score is the number of incoming writes taken. Moved pages don't count, and a tie isn't a win,
  for the player or for a rival. The verdict names everyone who shares the best score.
- When the player's drive dies, the rivals play on with the same writes until theirs do.
- The history is the last 28 writes, including the incoming one. A game starts with an empty drive
  and a full history.
- A file is hot if the history shows it rewritten every 6 writes or sooner, and warm if it's
  slower. That beat is the average of its gaps, to the nearest write, with a half rounded up. It's
  cold if it appears less than twice, or has missed two beats.
- Sorter moves a block of cold files into its first worn-out block only, so that it can be beaten.
- A finished write or erase can't be undone, and nothing is saved between runs.
- In a terminal that's too small, the game waits, and only Ctrl-C works.
