# Erase by the Block

A terminal puzzle about placing writes in a tiny drive. Pages are written one at a time, but only
whole blocks can be erased, and each erase wears a block down. Group files that will go stale
together, and take more writes than two automatic players who get the same ones.

    ╭ 1 ♥♥♥ ────╮╭ 2 ♥♥♥ ────╮╭ 3 ♥♥♥ ────╮╭ 4 ♥♥♥ ────╮╭ 5 ♥♥♥ ────╮╭ 6 ♥♥♥ ────╮
    │gps.db    -││░░░░░░░░░░░││temp.log  1││           ││           ││           │
    │░░░░░░░░░░░││rain.log  0││wind.log  2││           ││           ││           │
    │░░░░░░░░░░░││cert.pem  -││           ││           ││           ││           │
    │░░░░░░░░░░░││98.zip    -││           ││           ││           ││           │
    ╰───────────╯╰───────────╯╰───────────╯╰───────────╯╰───────────╯╰───────────╯
    Write 11  rain.log ··■·■···■···■···■···■······■  hot, about every 4 writes
    Write it to which block?

Hearts are the erases that a block has left, and ░ is a stale page. The number beside a file is a
guess, from its history, of how many more writes that copy will live.

A drive takes at most 96 writes: six blocks of four pages, each filled four times. A rival sometimes
takes all 96, so a few puzzles can at best be tied.

On two of the machines, Print shop and Film studio, a write can arrive with deletes of other files.
Their pages go stale at once, and the history marks them with ×. Files whose names start alike are
deleted together, so they belong together. Of puzzles 1 to 100, these two ways of playing win:

| Way of playing | Print shop | Film studio |
|-|-:|-:|
| As Sorter does, but parking cold files in every worn block | 0 | 2 |
| Keeping each job's files together, going by their names | 92 | 72 |

## Running it
It needs a terminal of at least 78 columns and 24 rows.

    stet build
    tmp/main
    tmp/main --puzzle 4     # the same number always gives the same writes

| Key | What it does |
|-|-|
| 1 to 6 | In the menu, choose a machine. Each has its own files and habits |
| 1 to 6 | Write the incoming file to that block |
| e, then 1 to 6 | Erase that block, after you've chosen a block for each page that's alive in it |
| Esc | Cancel an unfinished erase |
| u | Take back your latest write or erase, up to three times in a game |
| a | After a game, try the same writes again |
| n | After a game or in the menu, go to the next puzzle |
| ? | Show the rules and some tips |
| q | Go back to the menu, or quit from it |

After u, all three drives, the history and the incoming write are as they were just before that move.
It never goes back two moves in a row, and each new game has three take-backs. During an erase or a
warning, it does just what Esc does, and uses none. A drive that's out never changes, so a write that
put one out, yours or a rival's, can't be taken back.

## What's proved
These hold for every machine, every puzzle and any choices that you make.

- **Files.** Each of the three drives has exactly one current copy of every file that it has taken
  and not since seen deleted, and none of any other. A write goes to the block that you chose, and
  moves no other file. Erasing never loses a file or brings one back: each survivor lands in the
  block that was chosen for it, and the rest stay put.
- **Deletes.** Every drive that's still playing gets the puzzle's deletes as their write arrives,
  and no sooner. A delete moves no other file, frees no page, adds no wear and scores nothing, and a
  drive with no copy is unchanged.
- **Wear.** Each erase adds exactly one unit of wear to its block, and none to any other. Writing,
  moving pages and canceling an erase add none. A rival's turn adds one unit for each erase that
  it makes, and takes none away.
- **The same writes.** The incoming writes are the puzzle's, in order and with none dropped, and the
  history is the puzzle's latest writes, up to the incoming one. All three drives start empty and
  alike, and nobody who's still playing skips a write, swaps it for another or takes an extra one.
- **The rivals.** A rival's move follows from its own drive and the writes and deletes in that
  history, so it doesn't depend on how you play. It always finishes its turn, with moves that the
  drive accepts.
- **Your moves.** A write is refused only if its block is full. An erase is refused only if its
  block is worn out or empty, or the others have no room for its survivors. A survivor can go to any
  other block that has room, and the erase can always be finished. A refused choice changes no
  drive, score or history.
- **Take-backs.** A take-back restores the whole game to just before your latest write or erase. If
  you make that move again, the game goes on as it would have, with one take-back fewer. A game
  starts with three, and never gains any. During an erase or a warning, asking for one only cancels
  that, and uses none.
- **Refused take-backs.** At any other time, a take-back is refused exactly when none is left, you
  haven't moved since the start or the last take-back, or your latest move put any drive out. A
  refusal changes only the message.
- **The end.** A drive is out exactly when it can neither write nor erase, even after the incoming
  write's deletes. From then on it never changes. The game ends when all three are out. Whoever took
  more writes than both others wins, and otherwise all who share the best score tie. The margin is
  between you and the best rival.
- **The best score.** No drive ever takes more than 96 writes. The verdict ends with "one more write
  would win" exactly when it reports your tie for first at less than 96, and with "no drive can do
  better" exactly when it reports one at 96. That doesn't show that the puzzle allows one more write.
- **The warning.** A write has to be chosen twice exactly when you could still erase a block that
  has a stale page, and could never erase any block after it if nothing more were deleted.
- **Heat.** Whether a file is hot, warm or cold, and its beat, follow from the history as NOTES.md
  says.

The compiler also checks that the rivals' code can't import the code that makes the writes, or reach
outside the program. A rival moves pages only by erasing, and never deletes a file.

### Where the proofs stop
- They start at the choice of a block or a take-back, and end at the state of the game and those two
  endings of the verdict. Reading the keys and drawing the screen, which includes handing the game's
  result to the verdict, are only tested.
- The puzzle's writes and deletes are whatever its generator, the workload, makes when it's run
  alone. It's only tested that the workload doesn't panic, and that its writes suit the machine.
- The sizes, such as 6 blocks, 3 erases and 28 writes of history, are constants that the claims
  share with the code. Their values are only tested.
- Nothing can stop someone from typing knowledge of a machine, such as a file's name, into a rival.

## What's only tested
- That each key makes its own move, and that the screen shows the drives, the scores, the files just
  deleted and all of the history that the rivals get. That's checked after each key of some whole
  games on every machine.
- The verdict's other words, its color and that it fits, for every order of finishing, and the words
  of the warning and the guess.
- The messages that u gives, the number left on the screen, and that u does nothing once you're out.
  Also that a, n and the menu each start a new game with three.
- The writes and deletes that each machine makes, and the guess of how long a page will live.
- Each rival's habits, that careful play can beat both on the first four machines, and the counts
  above for the other two. No puzzle is promised to be winnable.
- The menu, the help, the dialogs and putting the terminal back.

## What's checked at run time
Any index or sum that isn't proved safe, as in the workload and the screen, that the workload has a
job to run, and that no write comes with a delete of its own file. A failed check is a panic. A
rival's turn is proved never to panic.
