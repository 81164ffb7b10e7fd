# Erase by the Block

A terminal puzzle about placing writes in a tiny drive. Pages are written one at a time, but only
whole blocks can be erased, and each erase wears a block down. Group files that will go stale
together, and take more writes than two automatic players who get the same ones.

    ╭ 1 ♥♥♥ ────╮╭ 2 ♥♥♥ ────╮╭ 3 ♥♥♥ ────╮╭ 4 ♥♥♥ ────╮╭ 5 ♥♥♥ ────╮╭ 6 ♥♥♥ ────╮
    │gps.db    -││░░░░░░░░░░░││temp.log  1││           ││           ││           │
    │░░░░░░░░░░░││rain.log  0││wind.log  2││           ││           ││           │
    │░░░░░░░░░░░││cert.pem  -││           ││           ││           ││           │
    │░░░░░░░░░░░││98.zip    -││           ││           ││           ││           │
    ╰───────────╯╰───────────╯╰───────────╯╰───────────╯╰───────────╯╰───────────╯
    Write 11  rain.log ··■·■···■···■···■···■······■  hot, about every 4 writes
    Write it to which block?

Hearts are the erases that a block has left, and ░ is a stale page. The number beside a file is a
guess, from its history, of how many more writes that copy will live.

## Running it
It needs a terminal of at least 78 columns and 24 rows.

    stet build
    tmp/main
    tmp/main --puzzle 4     # the same number always gives the same writes

| Key | What it does |
|-|-|
| 1 to 4 | In the menu, choose a machine. Each has its own files and habits |
| 1 to 6 | Write the incoming file to that block |
| e, then 1 to 6 | Erase that block, after you've chosen a block for each page that's alive in it |
| Esc | Take back an unfinished erase |
| a | After a game, try the same writes again |
| n | After a game or in the menu, go to the next puzzle |
| ? | Show the rules and some tips |
| q | Go back to the menu, or quit from it |

## What's proved
- A drive never has two current copies of a file. A write makes the new page the current copy, and
  loses no other file.
- Erasing never loses a file, on your drive or a rival's.
- Each erase adds exactly one unit of wear to its block, and none to any other. Writing and moving
  pages add none.
- A write or an erase that's refused leaves the drive as it was. A write is refused only if its
  block is full.
- A drive that's called dead has no write or erase left that it would accept.
- A rival's move follows from the rivals' own drives and the history that you were given, and from
  nothing else. Nobody who's still playing skips a write or takes an extra one.

## What's only tested
- That an erase which should be allowed can be carried out, and the warning before a write that
  would end all erasing.
- That the rivals always finish their turns with legal moves. The drive checks each of their moves
  as they make it, as it does yours.
- The writes that each level makes, the forecasts, and that careful play can beat both rivals on
  every level.
- The screen and the keys, including that you're shown all of the history that the rivals get.
