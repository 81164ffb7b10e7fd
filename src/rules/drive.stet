// The drive and its rules. A file takes one page, and is known by its name.
// The terms that its claims use are in specs/drive.stet.
pub module

part specs/drive, proofs/drive

pub const block_count = 6
pub const pages_per_block = 4

// A block with this much wear is worn out. It can be filled once more, but not erased again.
pub const max_wear = 3

// The best score that there can be. It spends every page of every filling on an incoming write.
pub const max_writes = block_count * pages_per_block * (max_wear + 1)

pub type BlockId = Int where 0 <= it < block_count
pub type Wear = Int where 0 <= it <= max_wear

pub const block_ids: List<BlockId> = [0, 1, 2, 3, 4, 5]

// A page that has been written. It goes stale when its file is written again, or deleted.
pub data Page { file: Text, is_live: Bool }

// A block fills in order, so its free pages are the ones that `pages` hasn't reached.
pub data Block { pages: List<Page> = [], wear: Wear = 0 } where pages.size <= pages_per_block

pub fn Block.free_pages(self) -> Int { pages_per_block - @pages.size }

pub fn Block.live_pages(self) -> Int { @pages.count(page => page.is_live) }

pub fn Block.stale_pages(self) -> Int { @pages.count(page => not page.is_live) }

// The erases that it has left. Wear counts up as these count down.
pub fn Block.hearts(self) -> Int { max_wear - @wear }

pub fn Block.is_worn_out(self) -> Bool { @wear == max_wear }

// The file that has to move next before the block can be erased.
pub fn Block.first_survivor(self) -> Text? {
  claim result == @live_files().first()

  @pages.first_where(page => page.is_live)?.file
}

// Its claims are steps toward those of `store` and `delete`.
fn Block.mark_stale(edit self, file: Str) {
  claim @live_files() == (old self).live_files().filter(name => name != file)
  claim @pages.size == old @pages.size and @wear == old @wear
  claim if old @copies(file) == 0 { self == old self }
  claim @pages.count(page => page.is_live)
    == (old @pages).count(page => page.is_live) - old @copies(file)
  claim every other: Text {
    @copies(other) == if other == file { 0 } else { old @copies(other) }
  }

  spec earlier = self
  for edit page in @pages {
    if page.file == file { page.is_live = false }
  }

  proof live_files_after_marking(earlier.pages, @pages, file)
}

pub type Drive {
  pub readonly blocks: List<Block>,
  // The number of incoming writes that it has taken.
  pub readonly score: Size = 0,
  // The number of pages that it has spent on moving files out of the way of an erase.
  pub readonly moves: Size = 0,
} where blocks.size == block_count
  claim every file: Text { @copies(file) <= 1 }

  // No page comes back for free: past the pages that it came with, each block's worth that a drive
  // has written has cost a unit of wear.
  claim @score + @moves + @total_room() <= pages_per_block * (block_count + @total_wear())

pub type Refusal =
  | full(BlockId)
  | worn_out(BlockId)
  | empty(BlockId)
  // The other blocks don't have enough free pages for this one's survivors.
  | no_room(BlockId)
  // A survivor was sent to the block that it's leaving.
  | being_erased(BlockId)
  // There wasn't exactly one destination for each survivor.
  | wrong_count

pub fn Drive.new() -> Drive {
  claim every file: Text { result.copies(file) == 0 }
  claim every block in result.blocks { block.wear == 0 }

  Drive { blocks: List.filled(block_count, Block {}) }
}

pub fn Drive.free_pages(self) -> Int { @blocks.sum(block => block.free_pages()) }

// Writes an incoming file to the next free page of a block. Its old copy goes stale.
pub fn Drive.write(edit self, file: Str, to: BlockId) {
  claim succeeds == (old @blocks[to].pages.size < pages_per_block)
  claim if fails { self == old self }
  claim if succeeds {
    @blocks[to].pages.last() == some(Page { file, is_live: true })
  }

  claim if succeeds { @copies(file) == 1 and @score == old @score + 1 }
  claim every id: BlockId, other: Text {
    other == file or @blocks[id].copies(other) == old @blocks[id].copies(other)
  }

  claim has_same_wear(self, old self)
  claim if succeeds {
    @total_room() == old @total_room() - 1 and @moves == old @moves
  }

  claim if old @is_past_erasing() { @is_past_erasing() }

  // The claims on each block cover these. They're steps for the proofs that add up a whole drive.
  claim every other: Text { other == file or @copies(other) == old @copies(other) }
  claim @total_wear() == old @total_wear()

  prove every id: BlockId { @blocks[id].copies(file) <= 1 } by {
    six_blocks(self, block => block.copies(file))
  }

  @store(file, to)
  prove @total_room() == old @total_room() - 1
  prove every id: BlockId {
    @survivors(id) + @room(id) >= old @survivors(id) + old @room(id) - 1
  }

  @score += 1
}

// Returns the drive as it would be after a write.
pub fn Drive.after_write(self, file: Str, to: BlockId) -> Drive {
  var drive = self
  drive.write(file, to)
  drive
}

// Puts a file's one copy in a block. Its claims are steps toward those of `write` and `erase`.
fn Drive.store(edit self, file: Str, to: BlockId) {
  claim succeeds == (old @blocks[to].pages.size < pages_per_block)
  claim if fails { self == old self }
  claim if succeeds {
    @blocks[to].pages.last() == some(Page { file, is_live: true })
  }

  claim if succeeds { @copies(file) == 1 }
  claim every other: Text { other == file or @copies(other) == old @copies(other) }
  claim if succeeds {
    every id: BlockId, other: Text {
      @blocks[id].copies(other)
        == if other == file { Int(id == to) } else { old @blocks[id].copies(other) }
    }
  }

  claim if succeeds {
    every id: BlockId {
      id == to
        or @blocks[id].live_files() == (old @blocks[id]).live_files().filter(name => name != file)
    }
  }

  claim has_same_wear(self, old self) and @score == old @score
  claim if succeeds {
    every id: BlockId {
      @room(id) == old @room(id) - Int(id == to)
        and @survivors(id) == old @survivors(id) - old @blocks[id].copies(file) + Int(id == to)
    }
  }

  if @blocks[to].free_pages() == 0 { fail Refusal.full(to) }
  for edit block in @blocks { block.mark_stale(file) }
  prove every id: BlockId {
    @survivors(id) == old @survivors(id) - old @blocks[id].copies(file)
  }

  @blocks[to].pages.push(Page { file, is_live: true })
}

// Deletes files. The page of any that the drive has goes stale.
pub fn Drive.delete(edit self, files: [Text]) {
  claim has_deleted(self, old self, files)
  claim if every file in files { old @copies(file) == 0 } { self == old self }

  // `has_deleted` covers this. It's a step for the proofs that add up a whole drive.
  claim every file: Text {
    @copies(file) == if files.has(file) { 0 } else { old @copies(file) }
  }

  for file in files {
    invariant if every name in files { old @copies(name) == 0 } { self == old self }

    for edit block in @blocks { block.mark_stale(file) }
  }
}

// Returns the drive as it would be after some deletes.
pub fn Drive.after_deletes(self, files: [Text]) -> Drive {
  var drive = self
  drive.delete(files)
  drive
}

// Says why a block can't be erased, or returns none if it can. `can_erase` is its spec.
pub fn Drive.erase_refusal(self, id: BlockId) -> Refusal? {
  claim (result is none) == @can_erase(id)

  block = @blocks[id]
  if block.is_worn_out() { return :worn_out(id) }
  if block.pages.is_empty() { return :empty(id) }
  if block.live_pages() > @free_pages() - block.free_pages() { return :no_room(id) }
  none
}

// Returns the drive as it would be partway through an erase, when the first survivors of block
// `from` have moved, each to its destination.
pub fn Drive.after_moves(self, from: BlockId, destinations: [BlockId]) -> Drive {
  claim if succeeds { has_same_files(result, self) and has_same_wear(result, self) }
  claim if succeeds {
    result.score == @score and result.moves == @moves + destinations.size
  }

  claim succeeds == @can_move(from, destinations)
  claim if succeeds { has_moved(result, self, from, destinations) }
  claim if succeeds {
    result.blocks[from].live_files() == @blocks[from].live_files()[destinations.size..]
  }

  claim if succeeds {
    result.survivors(from) == @survivors(from) - destinations.size
  }

  claim if succeeds {
    every id: BlockId { result.room(id) == @room(id) - destinations.count_of(id) }
  }

  var drive = self
  for at, to in destinations {
    invariant has_same_files(drive, self) and has_same_wear(drive, self)
    invariant drive.survivors(from) == @survivors(from) - at
    invariant has_moved(drive, self, from, destinations[..at])
    invariant drive.blocks[from].live_files() == @blocks[from].live_files()[at..]

    drive.move_survivor(from, to)
  }

  drive
}

// Its claims are steps toward those of `after_moves`.
fn Drive.move_survivor(edit self, from: BlockId, to: BlockId) {
  claim succeeds == (to != from and old @survivors(from) > 0 and old @room(to) > 0)
  claim has_same_files(self, old self) and has_same_wear(self, old self) and @score == old @score
  claim if succeeds {
    @moves == old @moves + 1 and @survivors(from) == old @survivors(from) - 1
  }

  claim if succeeds {
    every id: BlockId { @room(id) == old @room(id) - Int(id == to) }
  }

  claim if succeeds { has_moved(self, old self, from, [to]) }
  claim if succeeds {
    @blocks[from].live_files() == (old @blocks[from]).live_files()[1..]
  }

  if to == from { fail Refusal.being_erased(from) }
  survivor = @blocks[from].first_survivor() else fail Refusal.wrong_count
  prove @blocks[from].copies(survivor) >= 1
  prove @copies(survivor) == 1
      and every id: BlockId { @blocks[id].copies(survivor) == Int(id == from) } by {
    six_blocks(self, block => block.copies(survivor))
  }

  proof only_the_first_leaves(@blocks[from], survivor)
  @store(survivor, to)
  @moves += 1
}

// Moves each survivor of a block to its destination, and then erases the block.
pub fn Drive.erase(edit self, id: BlockId, destinations: [BlockId]) {
  claim succeeds == (old self).can_erase_with(id, destinations)
  claim if succeeds { is_erased(self, old self, id, destinations) }
  claim if fails { self == old self }
  claim if succeeds { @moves == old @moves + old @survivors(id) }

  // This doesn't go through `can_erase_with`, so it would catch a slip there.
  claim if (old self).is_out() or old @is_past_erasing() { fails }

  // `is_erased` covers this. It's a step for the proof of a rival's turn.
  claim if succeeds {
    @blocks[id].pages.is_empty() and @total_wear() == old @total_wear() + 1
  }

  if @erase_refusal(id) is some(refusal) { fail refusal }
  var drive = @after_moves(id, destinations)
  if drive.blocks[id].live_pages() > 0 { fail Refusal.wrong_count }
  prove every file: Text { drive.blocks[id].copies(file) == 0 }
  drive.blocks[id] = Block { wear: drive.blocks[id].wear + 1 }
  self = drive
}

// A drive is out when it has no free page, and no way to get one. The screen says that it died.
pub fn Drive.is_out(self) -> Bool {
  claim result == not @has_move()

  @free_pages() == 0 and @blocks.all(block => block.is_worn_out() or block.live_pages() > 0)
}

// The blocks that can be erased now, and have a stale page to win back.
pub fn Drive.worth_erasing(self) -> List<BlockId> {
  claim every id: BlockId {
    result.has(id) == (@can_erase(id) and @survivors(id) < @blocks[id].pages.size)
  }

  claim result.is_empty() == not @can_win_back()

  block_ids.filter(id => @erase_refusal(id) is none and @blocks[id].stale_pages() > 0)
}

// Returns true if a write would give up the last chance to win back a page. Unless a file is
// deleted, that's for good, since each later write takes a free page and makes at most one survivor
// stale. A dead end isn't the same as being out: the drive can still fill the pages that are free.
pub fn Drive.is_dead_end(self, file: Str, to: BlockId) -> Bool {
  claim succeeds == (@room(to) > 0)
  claim if succeeds {
    result == (@can_win_back() and @after_write(file, to).is_past_erasing())
  }

  // The chance to win back a page is never lost to any other write.
  claim if succeeds and not result and @can_win_back() { @after_write(file, to).can_win_back() }

  @after_write(file, to).worth_erasing().is_empty() and not @worth_erasing().is_empty()
}
