// The automatic players. They decide from their own drive and the history, and nothing else:
// package.stet keeps this folder from importing the machines or the workload.
pub module

import ./drive {
  Block, BlockId, Drive, block_count, block_ids, max_wear, next_survivor_has_a_place,
  pages_per_block,
}
import ./history { Heat, History }

pub table Rival | title: Str | habit: Str {
  greedy        | "Greedy"   | "fills one block at a time"
  sorter        | "Sorter"   | "keeps hot, warm and cold files apart"
}

// Returns the rival's drive after it has dealt with the incoming write. A drive that's out stays as
// it is.
pub fn Rival.play(self, start: Drive, history: History) -> Drive uses nothing {
  claim if start.is_out() { result == start } else { result.score == start.score + 1 }
  claim start.is_out() or result.copies(history.incoming()) == 1
  claim every file: Text {
    file == history.incoming() or result.copies(file) == start.copies(file)
  }

  // It can't rewrite some other file that would suit it better, which the counts above wouldn't
  // show.
  claim before Drive.write(_, file, _) { file == history.incoming() }

  // Its wear is one unit for each erase that it makes, and it moves pages only to make those.
  claim result.total_wear() == start.total_wear() + Drive.erase.calls.size
  claim every id: BlockId { result.blocks[id].wear >= start.blocks[id].wear }
  claim result.moves <= start.moves + pages_per_block * (result.total_wear() - start.total_wear())

  // It can't keep the moves of an erase that it only tried out, or swap its drive for a new one.
  claim never uses Drive.after_moves except [Drive.erase, Rival.destinations]
  claim never uses Drive.new

  // Nor can it delete the incoming file's old copy, to save moving it.
  claim never uses Drive.delete

  // It always finds a legal move.
  claim never panics
  claim terminates

  if start.is_out() { return start }

  var drive = start
  {
    while @block_to_erase(drive, history) is some(id) {
      // The erases change no file, so only the write below does.
      invariant every file: Text { drive.copies(file) == start.copies(file) }
      invariant drive.total_wear() == start.total_wear() + Drive.erase.calls.size
      invariant drive.moves <= start.moves + pages_per_block * Drive.erase.calls.size
      decreases block_count * max_wear - drive.total_wear()

      drive.erase(id, @destinations(drive, id, history))
      if self is :sorter and drive.blocks.count(block => block.is_worn_out()) == 1 {
        park_cold_files(edit drive, id, history)
      }
    }

    drive.write(history.incoming(), @block_for(history.incoming(), drive, history))
  } catch _ {
    panic("a rival only makes legal moves")
  }

  drive
}

// Both rivals put off moving pages for as long as they safely can, since more may go stale.
fn Rival.block_to_erase(self, drive: Drive, history: History) -> BlockId? {
  proved require not drive.is_out()

  claim never panics
  claim succeeds and if result is some(id) { drive.can_erase(id) } else { drive.total_room() > 0 }

  best =
    try drive.worth_erasing().min_by(id => (-drive.blocks[id].stale_pages(), drive.blocks[id].wear))

  if drive.blocks[best].live_pages() == 0 and drive.blocks[best].free_pages() == 0 { return best }
  file = history.incoming()
  if drive.is_dead_end(file, @block_for(file, drive, history)) { best } else { none }
}

// If a block has just worn out, moves a whole block of cold files into it. That frees a block with
// hearts left. Sorter does it only for its first worn-out block, so that it can be beaten.
fn park_cold_files(edit drive: Drive, erased: BlockId, history: History) {
  proved require drive.blocks[erased].pages.is_empty()

  claim never panics
  claim succeeds and drive.total_room() > 0

  if not drive.blocks[erased].is_worn_out() { return }
  from = block_ids
      .filter(id => is_all_cold(drive.blocks[id], history) and drive.blocks[id].wear < max_wear - 1)
      .min_by(id => drive.blocks[id].wear)
    else return

  drive.erase(from, List.filled(pages_per_block, erased))
}

fn is_all_cold(block: Block, history: History) -> Bool {
  block.pages.count(page => page.is_live and history.heat(page.file) is :cold) == pages_per_block
}

fn Rival.destinations(self, drive: Drive, from: BlockId, history: History) -> List<BlockId> {
  proved require drive.can_erase(from)

  claim never panics
  claim terminates
  claim succeeds and drive.can_move(from, result) and result.size == drive.survivors(from)

  var destinations = List<BlockId>()
  loop {
    invariant drive.can_move(from, destinations)
    decreases drive.survivors(from) - destinations.size

    proof if destinations.size < drive.survivors(from) {
      next_survivor_has_a_place(drive, from, destinations)
    }

    moved = drive.after_moves(from, destinations)
    survivor = moved.blocks[from].first_survivor() else return destinations
    destinations.push(@block_for(survivor, moved, history, leaving: from))
  }
}

fn Rival.block_for(
  self,
  file: Str,
  drive: Drive,
  history: History,
  leaving: BlockId? = none,
) -> BlockId {
  proved require any id: BlockId { leaving != id and drive.room(id) > 0 }

  claim never panics
  claim leaving != result and drive.room(result) > 0

  open = block_ids.filter(id => leaving != id and drive.blocks[id].free_pages() > 0)
  open.min_by(id => @dislike(file, drive.blocks[id], history)) else panic("a page is free")
}

// A rival writes a file to the block for which this is lowest.
fn Rival.dislike(self, file: Str, block: Block, history: History) -> (Int, Int, Int) {
  match self {
    :greedy => (0, block.free_pages(), block.wear)
    :sorter => {
      heat = history.heat(file)

      // Cold files ask little of a block, so they get the tired ones.
      wear = if heat is :cold { -block.wear } else { block.wear }
      (mismatch(heat, block, coldest_other(block, file, history)), block.free_pages(), wear)
    }
  }
}

// The heat of the file that's likely to keep a block alive for longest.
fn coldest_other(block: Block, file: Str, history: History) -> Heat? {
  block.pages
    .filter(page => page.is_live and page.file != file)
    .map(page => history.heat(page.file))
    .max_by(heat => Int(heat))
}

// How badly a file suits a block. It's better to start an empty block than to mix cold files with
// others.
fn mismatch(heat: Heat, block: Block, company: Heat?) -> Int {
  if block.is_worn_out() and heat is :cold { return 0 }
  if block.pages.is_empty() { return 3 }

  // A block with nothing else alive is about to be free, as a block of hot files is.
  match (heat, company else :hot) {
    (:hot, :hot) | (:warm, :warm) | (:cold, :cold) => 1
    (:hot, :warm) | (:warm, :hot) => 2
    (:warm, :cold) | (:cold, :warm) => 4
    (:hot, :cold) | (:cold, :hot) => 5
  }
}
