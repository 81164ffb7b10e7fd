// Lemmas about a drive. Other modules cite the pub ones, and the rest are steps for drive.stet.
part of drive

// No drive does better than to fill six blocks of four pages, four times each.
pub proof fn takes_at_most_96_writes(drive: Drive) { claim drive.score <= 96 }

// An erase that's allowed can be finished, wherever its first survivors were sent.
pub proof fn next_survivor_has_a_place(drive: Drive, from: BlockId, destinations: [BlockId]) {
  require drive.can_erase(from), drive.can_move(from, destinations)
  require destinations.size < drive.survivors(from)

  claim any to: BlockId { drive.can_move(from, destinations + [to]) }

  six_blocks(drive, block => pages_per_block - block.pages.size)
  six_destinations(destinations)
  prove every to: BlockId {
    if to != from and destinations.count_of(to) < drive.room(to) {
      drive.can_move(from, destinations + [to])
    }
  }
}

proof fn six_blocks(drive: Drive, f: fn(Block) -> Int) {
  claim drive.blocks.sum(f)
    == f(drive.blocks[0])
      + f(drive.blocks[1])
      + f(drive.blocks[2])
      + f(drive.blocks[3])
      + f(drive.blocks[4])
      + f(drive.blocks[5])
}

proof fn six_destinations(ids: [BlockId]) {
  claim ids.size
    == ids.count_of(0)
      + ids.count_of(1)
      + ids.count_of(2)
      + ids.count_of(3)
      + ids.count_of(4)
      + ids.count_of(5)
}

proof fn live_files_after_marking(earlier: [Page], now: [Page], file: Str) {
  require now.size == earlier.size,
    every at, page in earlier {
      now[at].file == page.file and now[at].is_live == (page.is_live and page.file != file)
    }

  claim now.filter(page => page.is_live).map(page => page.file)
    == earlier.filter(page => page.is_live).map(page => page.file).filter(name => name != file)

  if now.size > 0 {
    live_files_after_marking(earlier[..now.size - 1], now[..now.size - 1], file)
  }
}

proof fn only_the_first_leaves(block: Block, file: Str) {
  require block.copies(file) == 1, block.live_files().first() is some(first) and first == file

  claim block.live_files().filter(name => name != file) == block.live_files()[1..]
}
