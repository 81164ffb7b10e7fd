# Erase by the Block

Erase by the Block is a puzzle game for the terminal. You run a tiny imaginary drive, and choose
where each incoming file is written. Pages are written one at a time, but only whole blocks can be
erased, and every erase wears a block down. The trick is to group files that will go stale together.

Two automatic rivals get the same writes on drives of their own. **Greedy** fills one block at a
time, and **Sorter** keeps files that change often apart from those that don't. You win if your
drive takes more writes than both of theirs.

## A first game
You need Stet, and a terminal of at least 78 columns and 24 rows. Run these commands in this folder:

    stet build
    tmp/main --puzzle 1

Press `1` in the menu to choose Weather station. Then type `2112122133`, with no Enter. Each digit
writes the incoming file to that block, and the ten of them lead to this screen:

    ERASE BY THE BLOCK                                   Weather station, puzzle 1
    ╭ 1 ♥♥♥ ────╮╭ 2 ♥♥♥ ────╮╭ 3 ♥♥♥ ────╮╭ 4 ♥♥♥ ────╮╭ 5 ♥♥♥ ────╮╭ 6 ♥♥♥ ────╮
    │gps.db    -││░░░░░░░░░░░││temp.log  1││           ││           ││           │
    │░░░░░░░░░░░││rain.log  0││wind.log  2││           ││           ││           │
    │░░░░░░░░░░░││cert.pem  -││           ││           ││           ││           │
    │░░░░░░░░░░░││98.zip    -││           ││           ││           ││           │
    ╰───────────╯╰───────────╯╰───────────╯╰───────────╯╰───────────╯╰───────────╯
    Write 11  rain.log ··■·■···■···■···■···■······■  hot, about every 4 writes
    Write it to which block?

    The last 28 writes, with the newest at the right
    wind.log ■··■··■··■■··■·■···■····■·■·    98.zip   ·······················■····
    temp.log ·■···■·■···■··■··■···■···■··    99.zip   ····························
    rain.log ··■·■···■···■···■···■······■    ui.ttf   ····························
    boot.img ····························    mast.cfg ····························
    site.map ····························    gps.db   ··················■·········
    logo.png ····························
    help.txt ····························
    cert.pem ······················■·····

    You    10 written  0 moved  ■░░░♥3  ░■■■♥3  ■■··♥3  ····♥3  ····♥3  ····♥3
    Greedy 10 written  0 moved  ░■░■♥3  ░■■░♥3  ■■··♥3  ····♥3  ····♥3  ····♥3
    Sorter 10 written  0 moved  ░░■░♥3  ■■■·♥3  ░■■·♥3  ····♥3  ····♥3  ····♥3
    1-6 write there   e erase a block   u take back (3)   ? help   q menu

- Your drive is at the top. A block's hearts are the erases that it has left, and ░ is a stale page.
- The number beside a file is a guess at how many more writes that copy will live. A 0 means that
  the incoming write replaces it, and a dash means that there is no guess.
- The incoming file, rain.log, comes next, and below it is the history, where each ■ is a write.
  A file is red if it's hot (short-lived), yellow if it's warm, and cyan if it's cold.
- The three rows near the bottom show each player's score and drive.

Now type `e14` to erase block 1 and move gps.db, its one live page, to block 4. Block 1 is then
empty, and has two hearts. To stop, press `q`, `y` and `q`.

## How to play
A drive has six blocks of four pages, and a file takes one page. When a file is written again, its
old copy goes stale, and stays in the way until you erase its whole block.

Before a block is erased, you move its live pages, the survivors, to free pages in other blocks. So
keep some pages free: the game warns you before a write that would give up your last chance to win
back a stale page. An erase doesn't use up your turn, but it costs the block one of its three
hearts. A block with none left is worn out. You can fill it once more, but never erase it again.

Your drive dies, and you are out, when you can neither write nor erase. The rivals then play on
until they are out too. Your score is the number of incoming writes that you took, so moved pages
don't count. A tie isn't a win.

| Key | What it does |
|-|-|
| 1 to 6 | In the menu, choose a machine. In a game, write the incoming file to that block |
| e, then 1 to 6 | Erase that block, after you've chosen a block for each survivor |
| Esc | Cancel an unfinished erase |
| u | Take back your latest write or erase |
| a | After a game, try the same writes again |
| n | After a game or in the menu, go to the next puzzle |
| ? | Show the rules and some tips |
| q | Go back to the menu, or quit from it |

Each new game has three take-backs. After u, all three drives, the history and the incoming write
are as they were just before your latest move. You can't go back two moves in a row, or take back a
write that put any drive out. During an erase or a warning, u does just what Esc does, and uses
none.

### Machines and puzzles
Each of the six machines has its own files and habits. On a given machine, the same puzzle number
always gives the same writes. If you leave out `--puzzle`, the game picks a number at random.

On Print shop and Film studio, a write can arrive with deletes of other files. Their pages go stale
at once, and the history marks them with ×. Files whose names start alike are deleted together, so
they belong together.

### How well you can do
A drive takes at most 96 writes, which is six blocks of four pages, each filled four times. A rival
sometimes takes all 96, so a few puzzles can at best be tied. No puzzle is promised to be winnable.

Careful play is to sort files as Sorter does, and to move cold files into every block that wears
out. It can win on each of the first four machines, but it seldom wins on the two with deletes. This
table shows how many of puzzles 1 to 100 each way of playing wins there.

| Way of playing | Print shop | Film studio |
|-|-:|-:|
| Careful play | 0 | 2 |
| Keeping each job's files together, going by their names | 92 | 72 |

## What's proved
In short, the rules of the game are proved, while the keys, the screen and the making of the puzzles
are only tested. `stet prove` checks the proofs, and `stet test --scripts` runs the tests. What
follows holds for every machine, every puzzle and any choices that you make.

**No file is lost.**
- Each of the three drives has exactly one current copy of every file that it has taken and not
  since seen deleted, and none of any other.
- A write goes to the block that you chose, and moves no other file.
- An erase never loses a file or brings one back. Each survivor lands in the block that was chosen
  for it, and the other files stay put.
- A delete moves no other file, frees no page, adds no wear and scores nothing. A drive with no copy
  of the file is unchanged.

**Only erasing wears a block.**
- Each erase adds exactly one unit of wear to its block, which is one heart, and none to any other.
- Writing, moving pages and canceling an erase add none.
- A rival's turn adds one unit for each erase that it makes, and takes none away.

**The contest is fair.**
- All three drives start empty and alike.
- The incoming writes are the puzzle's, in order and with none dropped. Nobody who's still playing
  skips a write, swaps it for another or takes an extra one.
- Every drive that's still playing gets the puzzle's deletes as their write arrives, and no sooner.
- The history is the puzzle's latest writes, up to the incoming one. Whether a file is hot, warm or
  cold, and how long its copies usually live, follow from the history as NOTES.md says.
- A rival's move follows from its own drive and that history, so it doesn't depend on how you play.
- A rival always finishes its turn, with moves that the drive accepts, and never panics. It moves
  pages only by erasing, and never deletes a file.
- The compiler checks that the rivals' code can't import the code that makes the writes, or reach
  outside the program.

**You can make any move that the rules allow.**
- A write is refused only if its block is full.
- An erase is refused only if its block is worn out or empty, or the others have no room for its
  survivors. A survivor can go to any other block that has room, and the erase can always be
  finished.
- A refused choice changes no drive, score or history.
- The warning makes you choose a write twice. That happens exactly when you could still erase a
  block that has a stale page, and after the write could never erase any block if nothing more were
  deleted.

**A take-back undoes exactly one move.**
- It restores the whole game to just before your latest write or erase. If you make that move again,
  the game goes on as it would have, with one take-back fewer.
- A game starts with three, and never gains any.
- During an erase or a warning, asking for one only cancels that, and uses none.
- At any other time, it's refused exactly when none is left, you haven't moved since the start or
  the last take-back, or your latest move put any drive out. A refusal changes only the message.

**The game ends as it should.**
- A drive is out exactly when it can neither write nor erase, even after the incoming write's
  deletes. From then on it never changes. The game ends when all three are out.
- Whoever took more writes than both others wins, and otherwise all who share the best score tie.
  The margin is between you and the best rival.
- No drive ever takes more than 96 writes.
- The verdict, which is the sentence that gives the result, ends with "no drive can do better"
  exactly when it reports your tie for first at 96. It ends with "one more write would win" exactly
  when it reports one at less than 96, though that doesn't show that the puzzle allows one more
  write.

### Where the proofs stop
- They start at the choice of a block or a take-back, and end at the state of the game and those two
  endings of the verdict. Reading the keys and drawing the screen are only tested, and so is handing
  the game's result to the verdict.
- A puzzle's writes and deletes are whatever its generator, the workload, makes when it's run alone.
  It's only tested that the workload doesn't panic, and that its writes suit the machine.
- The sizes, such as 6 blocks, 3 erases and 28 writes of history, are constants that the claims
  share with the code. Their values are only tested.
- Nothing can stop someone from typing knowledge of a machine, such as a file's name, into a rival.

## What's only tested
- Each key makes its own move, and the screen shows the drives, the scores, the files just deleted
  and all of the history that the rivals get. The tests look after each key of some whole games on
  every machine, and compare one game on each with a recording of its screens and colors.
- The verdict has the right names, numbers and color, and fits, for every order of finishing.
- The warning and the guess have the right words, and the guess has the right number.
- The key u gives the right messages, and does nothing once you're out. The screen shows the number
  of take-backs left, and a, n and the menu each start a new game with three.
- Each machine makes the writes and deletes that it should, and 101 of its puzzles match a
  recording.
- Each rival keeps to its habits. Careful play can beat both on the first four machines, and the
  table above is right for the other two.
- The menu, the help and the dialogs work, and the terminal is put back when the game ends.

## What's checked at run time
The program checks any index or sum that isn't proved safe, as in the workload and the screen. It
also checks that the workload has a job to run, and that no write comes with a delete of its own
file. A failed check is a panic.
