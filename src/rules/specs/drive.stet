// The terms that claims about a drive use. None of this is built into the program.
part of drive

pub spec fn Block.copies(self, file: Str) -> Int {
  @pages.count(page => page.is_live and page.file == file)
}

// The files that are alive in it, in the order in which an erase moves them.
pub spec fn Block.live_files(self) -> [Text] {
  @pages.filter(page => page.is_live).map(page => page.file)
}

// The number of current copies of a file.
pub spec fn Drive.copies(self, file: Str) -> Int { @blocks.sum(block => block.copies(file)) }

pub spec fn Drive.total_wear(self) -> Int { @blocks.sum(block => block.wear) }

pub spec fn has_same_files(a: Drive, b: Drive) -> Bool {
  every file: Text { a.copies(file) == b.copies(file) }
}

pub spec fn has_same_wear(a: Drive, b: Drive) -> Bool {
  every id in 0..block_count { a.blocks[id].wear == b.blocks[id].wear }
}

// The moves that the rules allow. These share no helper with the code, so that a slip in one can't
// change both.

pub spec fn Drive.room(self, id: BlockId) -> Int { pages_per_block - @blocks[id].pages.size }

pub spec fn Drive.total_room(self) -> Int {
  @blocks.sum(block => pages_per_block - block.pages.size)
}

pub spec fn Drive.survivors(self, id: BlockId) -> Int {
  @blocks[id].pages.count(page => page.is_live)
}

pub spec fn Drive.can_erase(self, id: BlockId) -> Bool {
  @blocks[id].wear < max_wear
    and @blocks[id].pages.size > 0
    and @survivors(id) <= @total_room() - @room(id)
}

// The first survivors of a block can go to these other blocks, one to each.
pub spec fn Drive.can_move(self, from: BlockId, destinations: [BlockId]) -> Bool {
  destinations.size <= @survivors(from)
    and destinations.count_of(from) == 0
    and every to: BlockId { destinations.count_of(to) <= @room(to) }
}

// The block can be erased, and these are places for all of its survivors.
pub spec fn Drive.can_erase_with(self, id: BlockId, destinations: [BlockId]) -> Bool {
  @can_erase(id) and @can_move(id, destinations) and destinations.size == @survivors(id)
}

// The first survivors of a block are each in their own destination, and no file has left any other
// block.
pub spec fn has_moved(now: Drive, earlier: Drive, from: BlockId, destinations: [BlockId]) -> Bool {
  survivors = earlier.blocks[from].live_files()
  destinations.size <= survivors.size
    and (every at, to in destinations { now.blocks[to].copies(survivors[at]) == 1 })
    and every id: BlockId, file: Text {
      id == from or now.blocks[id].copies(file) >= earlier.blocks[id].copies(file)
    }
}

// What one erase does. The block is empty and has one more unit of wear, the others have the same
// wear and the pages that they were sent, and every file has as many current copies as it had.
pub spec fn is_erased(now: Drive, earlier: Drive, id: BlockId, destinations: [BlockId]) -> Bool {
  has_same_files(now, earlier)
    and has_moved(now, earlier, id, destinations)
    and now.score == earlier.score
    and now.blocks[id].pages.is_empty()
    and every other: BlockId {
      now.blocks[other].wear == earlier.blocks[other].wear + Int(other == id)
        and (other == id or now.room(other) == earlier.room(other) - destinations.count_of(other))
    }
}

// What deletes do. These files have no copy, and every other is where it was. No page is freed, and
// nothing is worn or scored.
pub spec fn has_deleted(now: Drive, earlier: Drive, files: [Text]) -> Bool {
  has_same_wear(now, earlier)
    and now.score == earlier.score
    and now.moves == earlier.moves
    and (every id: BlockId { now.room(id) == earlier.room(id) })
    and every id: BlockId, file: Text {
      now.blocks[id].copies(file)
        == if files.has(file) { 0 } else { earlier.blocks[id].copies(file) }
    }
}

// A drive is out when this is false.
pub spec fn Drive.has_move(self) -> Bool {
  any id: BlockId { @room(id) > 0 or @can_erase(id) }
}

// Some block that has a stale page can be erased.
pub spec fn Drive.can_win_back(self) -> Bool {
  any id: BlockId { @can_erase(id) and @survivors(id) < @blocks[id].pages.size }
}

// No block that has a heart left has room for its survivors. From here on, `erase` claims to refuse
// every erase, and `write` claims not to change that. Only a delete can.
pub spec fn Drive.is_past_erasing(self) -> Bool {
  every id: BlockId {
    @blocks[id].wear == max_wear or @survivors(id) > @total_room() - @room(id)
  }
}
