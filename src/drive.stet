// The drive and its rules. A file takes one page, and is known by its name.

pub const block_count = 6
pub const pages_per_block = 4

pub type BlockId = Int where 0 <= it < block_count

// A page that has been written. It goes stale when its file is written somewhere else.
pub data Page { file: Text, is_live: Bool }

// A block fills in order, so its free pages are the ones that `pages` hasn't reached.
pub data Block { pages: List<Page> = [] } where pages.size <= pages_per_block

pub fn Block.free_pages(self) -> Int { pages_per_block - @pages.size }

pub spec fn Block.copies(self, file: Str) -> Int {
  @pages.count(page => page.is_live and page.file == file)
}

fn Block.mark_stale(edit self, file: Str) {
  claim @pages.size == old @pages.size
  claim every other: Text {
    @copies(other) == if other == file { 0 } else { old @copies(other) }
  }

  for edit page in @pages {
    if page.file == file { page.is_live = false }
  }
}

pub type Drive {
  pub readonly blocks: List<Block>,
  // The number of incoming writes that it has taken, which is its player's score.
  pub readonly writes: Size = 0,
} where blocks.size == block_count
  claim every file: Text { @copies(file) <= 1 }

// The number of current copies of a file.
pub spec fn Drive.copies(self, file: Str) -> Int { @blocks.sum(block => block.copies(file)) }

pub type Refusal = full(BlockId)

pub fn Drive.new() -> Drive {
  claim every file: Text { result.copies(file) == 0 }

  Drive { blocks: List.filled(block_count, Block {}) }
}

// Writes an incoming file to the next free page of a block. Its old copy goes stale.
pub fn Drive.write(edit self, file: Str, to: BlockId) {
  claim succeeds == (old @blocks[to].pages.size < pages_per_block)
  claim if fails { self == old self }
  claim if succeeds {
    @blocks[to].pages.last() == some(Page { file, is_live: true })
  }

  claim if succeeds { @copies(file) == 1 and @writes == old @writes + 1 }
  claim every other: Text { other == file or @copies(other) == old @copies(other) }

  if @blocks[to].free_pages() == 0 { fail Refusal.full(to) }
  for edit block in @blocks { block.mark_stale(file) }
  @blocks[to].pages.push(Page { file, is_live: true })
  @writes += 1
}
