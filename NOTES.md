# Notes

## Open questions
- The spec doesn't say how big a write is. Here every file is one page.
- It doesn't say who moves the pages that are still alive in a reclaimed block. Here the player
  does, into free pages of other blocks, so a drive that's too full can't reclaim anything.
- It doesn't say what a worn-out block can still do. Here it can be filled one last time, and
  keeps its pages, but can never be erased again.

## Rules that must always hold
1. Every file that I've written has exactly one current copy on my drive.
2. Erasing never loses a file.
3. Each erase adds exactly one unit of wear, to that block alone, and nothing else adds any.
4. The automatic players see no more of the future than I do.
5. All three of us get the same writes, on the same drive, under the same rules.
6. A move that's refused changes nothing, and my game ends only when I have no move left.
