// The ways in which the tests play. Each goes by the player's drive and the history, which are both
// on the screen. Being in this folder, none can look at a machine or a workload.
import ./drive { Block, BlockId, Drive, block_count, block_ids }
import ./history { History }
import ./rival { copy_turn }

pub type Strategy =
  | as_greedy
  | as_sorter
  // As Sorter does, but parking cold files in every block that wears out, as the help advises.
  | careful
  // Keeping each job's files together, going by their names. It's for the machines with deletes.
  | by_job

// Deals with the incoming write, and returns the keys that a person would press to do the same.
pub fn Strategy.take_turn(self, edit drive: Drive, history: History) -> Text {
  match self {
    :as_greedy => copy_turn(:greedy, edit drive, history, parks: 0)
    :as_sorter => copy_turn(:sorter, edit drive, history, parks: 1)
    :careful => copy_turn(:sorter, edit drive, history, parks: block_count)
    :by_job => turn_by_job(edit drive, history.incoming())
  }
}

fn turn_by_job(edit drive: Drive, file: Str) -> Text {
  var keys = ""
  while block_to_erase(drive, file) is some(id) {
    var destinations = List<BlockId>()
    loop {
      moved = drive.after_moves(id, destinations)
      survivor = moved.blocks[id].first_survivor() else break
      destinations.push(block_for(survivor, moved, leaving: id))
    }

    keys.add("e{id + 1}" + destinations.map(to => "{to + 1}").join(""))
    drive.erase(id, destinations)
  }

  to = block_for(file, drive)
  drive.write(file, to)
  keys + "{to + 1}"
}

// It erases when the rivals would, so any lead comes from where it puts the files.
fn block_to_erase(drive: Drive, file: Str) -> BlockId? {
  best =
    try drive.worth_erasing().min_by(id => (-drive.blocks[id].stale_pages(), drive.blocks[id].wear))

  if drive.blocks[best].stale_pages() == 4 { return best }
  if drive.is_dead_end(file, block_for(file, drive)) { best } else { none }
}

fn block_for(file: Str, drive: Drive, leaving: BlockId? = none) -> BlockId {
  open = block_ids.filter(id => leaving != id and drive.blocks[id].free_pages() > 0)
  open.min_by(id => {
    block = drive.blocks[id]
    (mismatch(file, block), block.free_pages(), block.wear)
  }) else panic("a page is free")
}

// A job's file joins the rest of its job, or else starts a block. A log fills in where it can.
fn mismatch(file: Str, block: Block) -> Int {
  company = block.pages.filter(page => page.is_live and page.file != file and not is_log(page.file))
  has_own = company.any(page => job_of(page.file) == job_of(file))
  has_other = company.any(page => job_of(page.file) != job_of(file))
  if has_own {
    return if has_other { 1 } else { 0 }
  }

  if block.pages.is_empty() { return 2 }
  if has_other { return 4 }
  if is_log(file) { 0 } else { 3 }
}

fn job_of(file: Str) -> Str { file.cut('.').0 }

fn is_log(file: Str) -> Bool { file.ends_with(".log") }
