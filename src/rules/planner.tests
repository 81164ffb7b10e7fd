// A way of playing the machines that delete files: keep each job's files together. It goes by the
// player's drive and the name of the incoming file, which are both on the screen. Being in this
// folder, it can't look at a level or a workload.
import ./drive { Block, BlockId, Drive, block_ids }

// Returns the keys that a person would press to take this turn.
pub fn turn_keys(take drive: Drive, file: Str) -> Text {
  var keys = ""
  while block_to_erase(drive, file) is some(id) {
    var destinations = List<BlockId>()
    loop {
      moved = drive.after_moves(id, destinations)
      survivor = moved.blocks[id].first_survivor() else break
      destinations.push(block_for(survivor, moved, leaving: id))
    }

    keys.add("e{id + 1}" + destinations.map(to => "{to + 1}").join(""))
    drive.reclaim(id, destinations)
  }

  keys + "{block_for(file, drive) + 1}"
}

// It erases when the rivals would, so any lead comes from where it puts the files.
fn block_to_erase(drive: Drive, file: Str) -> BlockId? {
  best = try drive.worth_reclaiming()
    .min_by(id => (-drive.blocks[id].stale_pages(), drive.blocks[id].wear))

  if drive.blocks[best].stale_pages() == 4 { return best }
  if drive.is_dead_end(file, block_for(file, drive)) { best } else { none }
}

fn block_for(file: Str, drive: Drive, leaving: BlockId? = none) -> BlockId {
  open = block_ids.filter(id => leaving != id and drive.blocks[id].free_pages() > 0)
  open.min_by(id => {
    block = drive.blocks[id]
    (mismatch(file, block), block.free_pages(), block.wear)
  }) else panic("a page is free")
}

// A job's file joins the rest of its job, or else starts a block. A log fills in where it can.
fn mismatch(file: Str, block: Block) -> Int {
  company = block.pages.filter(page => page.is_live and page.file != file and not is_log(page.file))
  has_own = company.any(page => job_of(page.file) == job_of(file))
  has_other = company.any(page => job_of(page.file) != job_of(file))
  if has_own {
    return if has_other { 1 } else { 0 }
  }

  if block.pages.is_empty() { return 2 }
  if has_other { return 4 }
  if is_log(file) { 0 } else { 3 }
}

fn job_of(file: Str) -> Str { file.cut('.').0 }

fn is_log(file: Str) -> Bool { file.ends_with(".log") }
